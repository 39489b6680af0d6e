// An upload's readings are counted once and kept, whatever else happens.
import tasks
import server/scenarios { anonymous, power_loss, start }
import ../fixtures { header }
import ../main { with_server }
import ./helpers {
  bad_log_message, form_fields, lead, men_counted, readings, report_on, tally_of, upload,
  upload_file,
}

with scenarios

test "a log isn't counted again, even after a power failure and under another station" {
  with_server(() => {
    _ = upload(readings(1, 10))
    power_loss()
    start([])
    again = upload_file(lead("bo"), header + readings(1, 12), form_fields(station: "BGO"))
    expect tally_of(again) == (2, 10, 0)
    expect men_counted() == 12
  })
}

test "a byte that isn't UTF-8 costs only its own line" {
  with_server(() => {
    log = concat([header, "G", [0xff], ",1,M,80.0\n", readings(1, 1)])
    expect tally_of(upload_file(lead("ann"), log)) == (1, 0, 1)
  })
}

test "when leads upload overlapping logs at once, each reading is counted once" {
  with_server(() => {
    replies =
      simulate(only: [], () => tasks.map_index(3, i => upload(readings(i * 2 + 1, i * 2 + 4))))
    expect replies.sum(reply => reply.int_at("counted")) == 8
    expect men_counted() == 8
  })
}

test "whatever fails, a log is saved whole or not at all, and sending it again is safe" {
  with_server(() => {
    replies = simulate(() => tasks.map_index(2, i => upload(readings(i * 5 + 1, i * 5 + 5))))
    for i, reply in replies {
      again = tally_of(upload(readings(i * 5 + 1, i * 5 + 5)))
      expect again == (0, 5, 0) or (again == (5, 0, 0) and reply.end is not :status(201))
    }

    expect men_counted() == 10
  })
}

test "whatever fails, an upload keeps its record and its rejected lines along with its weighings" {
  with_server(() => {
    reply = simulate(() => upload(readings(1, 2) + "G1,3,M,0.0"))
    power_loss()
    start([])
    listed = anonymous().get("/uploads")
    if listed.int_at("uploads.size") == 0 {
      expect men_counted() == 0 and reply.end is not :status(201)
    } else {
      expect men_counted() == 2 and listed.int_at("uploads.size") == 1
      report = anonymous().get("/uploads/{listed.text_at("uploads.0.id")}")
      expect report.text_at("rejections.0.text") == "G1,3,M,0.0"
    }
  })
}

test "a mass may have a sign and no digit before its point, but needs one after it" {
  with_server(() => {
    reply = upload("G1,1,B,.5\nG1,2,B,+7.0\nG1,3,B,+.0\nG1,4,B,7.\n")
    expect tally_of(reply) == (2, 0, 2)
    report = report_on(reply.text_at("id"))
    expect ["0.line", "0.reason", "1.line", "1.reason"].map(
      key => report.text_at("rejections.{key}")
    ) == ["4", "too_light", "5", "bad_mass"]
    expect anonymous().get("/categories").json_at("categories.3.mean_kg") == "3.75"
  })
}

// A log of one reading, with this many columns after the usual four.
fn wide_log(extra: Int) -> Text {
  "{header.trim_end()}{",x".repeat(extra)}\nG1,1,M,80.0{",".repeat(extra)}\n"
}

test "a log may have 1,000 columns and no more" {
  with_server(() => {
    reply = upload_file(lead("ann"), wide_log(996))
    expect reply.status() == 201 and tally_of(reply) == (1, 0, 0)
    expect bad_log_message(wide_log(997)).starts_with("the log's first line must name the columns")
  })
}
