// An upload's readings are counted once and kept, whatever else happens.
import tasks
import server/scenarios { anonymous, power_loss, start }
import ../main { with_server }
import ./helpers { form_fields, header, lead, men_counted, readings, tally_of, upload, upload_file }

with scenarios

test "a log isn't counted again, even after a power failure and under another station" {
  with_server(() => {
    _ = upload(readings(1, 10))
    power_loss()
    start([])
    again = upload_file(lead("bo"), header + readings(1, 12), form_fields(station: "BGO"))
    expect tally_of(again) == (2, 10, 0)
    expect men_counted() == 12
  })
}

test "a byte that isn't UTF-8 costs only its own line" {
  with_server(() => {
    log = concat([header, "G", [0xff], ",1,M,80.0\n", readings(1, 1)])
    expect tally_of(upload_file(lead("ann"), log)) == (1, 0, 1)
  })
}

test "when leads upload overlapping logs at once, each reading is counted once" {
  with_server(() => {
    replies =
      simulate(only: [], () => tasks.map_index(3, i => upload(readings(i * 2 + 1, i * 2 + 4))))
    expect replies.sum(reply => reply.int_at("counted")) == 8
    expect men_counted() == 8
  })
}

test "whatever fails, a log is saved whole or not at all, and sending it again is safe" {
  with_server(() => {
    replies = simulate(() => tasks.map_index(2, i => upload(readings(i * 5 + 1, i * 5 + 5))))
    for i, reply in replies {
      again = tally_of(upload(readings(i * 5 + 1, i * 5 + 5)))
      expect again == (0, 5, 0) or (again == (5, 0, 0) and reply.end is not :status(201))
    }

    expect men_counted() == 10
  })
}

test "whatever fails, an upload keeps its record and its rejected lines along with its weighings" {
  with_server(() => {
    reply = simulate(() => upload(readings(1, 2) + "G1,3,M,0.0"))
    power_loss()
    start([])
    listed = anonymous().get("/uploads")
    if listed.int_at("uploads.size") == 0 {
      expect men_counted() == 0 and reply.end is not :status(201)
    } else {
      expect men_counted() == 2 and listed.int_at("uploads.size") == 1
      report = anonymous().get("/uploads/{listed.text_at("uploads.0.id")}")
      expect report.text_at("rejections.0.text") == "G1,3,M,0.0"
    }
  })
}
