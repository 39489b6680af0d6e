// Withdrawing an upload.
import tasks
import server/scenarios { anonymous, kill, power_loss, start }
import ../fixtures { header }
import ../main { with_server }
import ./helpers {
  changes_of, form_fields, lead, men_counted, men_figures, readings, report_on, row_on, tally_now,
  tally_of, upload, upload_file, upload_id, uploads_recorded, withdraw, withdraw_as,
}

with scenarios

test "a withdrawn upload leaves the figures, and stays on record through a kill" {
  with_server(() => {
    first = upload(readings(1, 30, "M", ["80.0"]))
    (a, b) = (first.text_at("id"), upload_id(readings(1, 2, "M", ["176.0"], scale: "G2")))
    expect first.json_at("withdrawn") == "null"
    expect men_figures() is ["32", "86.00", _, "null"]
    subtotals = report_on(b).json_at("categories")
    expect subtotals
      == `[{"category":"adult_male","count":2,"mean_kg":176.00},`
        + `{"category":"adult_female","count":0,"mean_kg":null},`
        + `{"category":"child","count":0,"mean_kg":null},`
        + `{"category":"carry_on_bag","count":0,"mean_kg":null}]`

    live = anonymous().stream("/events")
    expect live.next(2s).contains("changed")
    scenarios.wait(1h)
    _ = live.read_for(1s)
    reply = withdraw_as(lead("bo"), b, " Scale set to pounds ")
    expect changes_of(reply) == (2, 0, 0) and live.next(2s).contains("changed")
    expect reply.text_at("upload.withdrawn.by") == "bo" and reply.int_at("upload.counted") == 2
    expect reply.text_at("upload.withdrawn.at").starts_with("2027-03-01T10:00")
    expect reply.text_at("upload.withdrawn.reason") == "Scale set to pounds"

    for _ in 0..2 {
      expect men_figures() == ["30", "80.00", "0", "80"]
      expect anonymous().get("/categories.csv").body.lines()[1] == "adult_male,30,80.00,30,0,80"
      expect row_on("/", "Adult male").contains(">80 kg<")
      expect anonymous().get("/uploads").json_at("uploads.0") == reply.json_at("upload")
      expect report_on(b).json_at("upload") == reply.json_at("upload")
      expect report_on(b).json_at("categories") == subtotals
      expect report_on(a).json_at("upload.withdrawn") == "null"
      kill()
      start([])
    }
  })
}

test "a weighing that another upload repeats is kept, until that one is withdrawn too" {
  with_server(() => {
    (a, b) = (upload_id(readings(1, 30, "M", ["80.0"])), upload_id(readings(21, 40, "M", ["80.0"])))
    expect tally_now(b) == (10, 10, 0)
    expect withdraw(a) == (20, 10, 0)
    expect tally_now(b) == (20, 0, 0) and report_on(b).int_at("categories.0.count") == 20
    expect men_figures() == ["20", "80.00", "10", "null"]
    expect withdraw(b) == (20, 0, 0)
    expect men_figures() == ["0", "null", "30", "null"]
    expect tally_now(a) == (30, 0, 0)
  })
}

test "a withdrawal can have a rejected line counted, and a repeat rejected" {
  with_server(() => {
    [a, b, c] =
      ["176.0", "80.0", "176.0"].map(mass => upload_id("G1,1,M,{mass}\n")) else panic("three")
    expect tally_now(b) == (0, 0, 1) and tally_now(c) == (0, 1, 0)
    expect withdraw(a) == (1, 0, 1)
    expect men_figures() == ["1", "80.00", "29", "null"]
    expect tally_now(b) == (1, 0, 0) and report_on(b).int_at("rejections.size") == 0
    expect tally_now(c) == (0, 0, 1)
    expect ["size", "0.line", "0.text", "0.reason"].map(
      key => report_on(c).text_at("rejections.{key}")
    ) == ["1", "2", "G1,1,M,176.0", "number_taken"]
  })
}

test "after a counter is reset, the clashing upload is withdrawn and its log sent under a new name" {
  with_server(() => {
    (a, b) =
      (upload_id(readings(1, 100, "M", ["80.0"])), upload_id(readings(1, 150, "M", ["90.0"])))
    expect tally_now(b) == (50, 0, 100)
    expect report_on(b)
      .text_at("rejections.0.explanation")
      .contains("withdraw this upload, even if it counted nothing")
    expect withdraw(b) == (50, 0, 0)
    expect tally_of(upload(readings(1, 150, "M", ["90.0"], scale: "G1B"))) == (150, 0, 0)
    expect men_figures() == ["250", "86.00", "0", "86"]
    expect withdraw(a) == (100, 0, 0)
    expect men_figures() == ["150", "90.00", "0", "90"]
    expect tally_now(b) == (50, 0, 100) and report_on(b).int_at("rejections.size") == 100
  })
}

test "a withdrawn log that's sent again makes a new upload" {
  with_server(() => {
    log = header + readings(1, 30, "M", ["80.0"])
    a = upload_file(lead("ann"), log, form_fields(season: "summer")).text_at("id")
    expect withdraw(a) == (30, 0, 0)
    expect tally_of(upload_file(lead("ann"), log, form_fields(season: "winter"))) == (30, 0, 0)
    expect men_counted() == 30 and report_on(a).text_at("upload.withdrawn.by") == "ann"
  })
}

test "a withdrawal needs a lead, a reason and a standing upload, and a refusal changes nothing" {
  with_server(() => {
    (ann, a) = (lead("ann"), upload_id(readings(1, 2)))
    standing = report_on(a).body
    for client in [anonymous(), lead("eve")] { expect withdraw_as(client, a).status() == 401 }
    for body in ["", "\{}", `{"reason":null}`, `{"reason":7}`] {
      expect ann.post("/uploads/{a}/withdrawal", body).status() == 400
    }

    for reason in ["", "   ", "\t\n\u{a0}", "x".repeat(501), "é".repeat(501)] {
      expect withdraw_as(ann, a, reason).status() == 400
    }

    expect withdraw_as(ann, "nothing").status() == 404
    expect report_on(a).body == standing and men_counted() == 2

    reason = each("x", "é".repeat(500))
    expect withdraw_as(ann, a, " {reason} ").text_at("upload.withdrawn.reason") == reason
    withdrawn = report_on(a).body
    scenarios.wait(1h)
    again = withdraw_as(lead("bo"), a)
    expect again.status() == 409 and again.text_at("error") == "already_withdrawn"
    expect report_on(a).body == withdrawn
  })
}

test "a bad reason is refused first, even if the upload is unknown or already withdrawn" {
  with_server(() => {
    ann = lead("ann")
    expect withdraw_as(ann, "nothing", " ").status() == 400
    expect withdraw_as(ann, "nothing").status() == 404

    id = upload_id(readings(1, 1))
    expect withdraw(id) == (1, 0, 0)
    expect withdraw_as(ann, id, " ").status() == 400
    again = withdraw_as(ann, id)
    expect again.status() == 409 and again.text_at("error") == "already_withdrawn"
  })
}

test "both pages mark a withdrawn upload with who, when and why, as text" {
  with_server(() => {
    (a, b) = (upload_id(readings(1, 1)), upload_id("G2,1,M,176.0\nG2,2,M,800.0\n"))
    scenarios.wait(25h)
    _ = withdraw_as(lead("bo"), b, "<img src=x> pounds")
    for path in ["/", "/reports/{b}"] {
      expect row_on(path, b)
        .contains("Withdrawn</strong> by bo on 2027-03-02 at 10:00 UTC: &lt;img src=x&gt; pounds")
    }

    page = anonymous().get("/reports/{b}")
    expect page.contains("no longer counts") and page.contains("G2,2,M,800.0")
    expect row_on("/reports/{b}", "Adult male").contains(">176.00 kg<")
    expect not page.contains("<form")
    expect not row_on("/", a).contains("Withdrawn")
    expect not anonymous().get("/reports/{a}").contains("no longer counts")
  })
}

test "when leads withdraw and upload at once, each upload is withdrawn once and the rest stand" {
  with_server(() => {
    (a, b) = (upload_id(readings(1, 4)), upload_id(readings(3, 6)))
    replies = simulate(only: [], () => tasks.map_index(4, i => match i {
      0 => withdraw_as(lead("ann"), a)
      1 => withdraw_as(lead("bo"), a)
      2 => withdraw_as(lead("bo"), b)
      else => upload(readings(2, 3) + readings(6, 7))
    }))

    statuses = replies.map(reply => reply.status())
    expect statuses == [200, 409, 200, 201] or statuses == [409, 200, 200, 201]
    expect report_on(a).text_at("upload.withdrawn.by")
      == if statuses[0] == 200 { "ann" } else { "bo" }
    expect men_counted() == 4 and tally_now(replies[3].text_at("id")) == (4, 0, 0)
  })
}

test "whatever fails, a withdrawal is saved whole or not at all" {
  with_server(() => {
    a = upload_id(readings(1, 2, "M", ["176.0"]))
    (b, c) = (upload_id("G1,1,M,80.0\n"), upload_id("G1,1,M,176.0\n"))
    reply = simulate(() => withdraw_as(lead("ann"), a))
    power_loss()
    start([])

    seen = (men_figures()[1], tally_now(b), tally_now(c), report_on(c).int_at("rejections.size"))
    if report_on(a).json_at("upload.withdrawn") == "null" {
      expect seen == ("176.00", (0, 0, 1), (0, 1, 0), 0) and reply.end is not :status(200)
      expect withdraw(a) == (2, 0, 1)
    } else {
      expect seen == ("80.00", (1, 0, 0), (0, 0, 1), 1)
    }

    expect men_counted() == 1 and tally_now(a) == (2, 0, 0)
  })
}

// Computing takes no time here, so a slow disk stands in for a long withdrawal. slow/withdrawals.py
// has real ones.
test "however long withdrawals take, none is refused, and an upload waits or saves nothing" {
  with_server(() => {
    ids = List.filled_by(3, at => upload_id(readings(at, at)))
    scenarios.set_disk_fault(:slow(each(5s, 25s, 2m)))
    patient = lead("ann").with_timeout(1h)
    (replies, _) = tasks.all(
      () => tasks.map_index(6, i => {
        scenarios.wait(1s * i)
        if i % 2 == 0 { return withdraw_as(patient, ids[i / 2]) }
        upload_file(patient, header + readings(10 + i, 10 + i))
      }),
      () => {
        scenarios.wait(10m)
        scenarios.set_disk_fault(:ok)
      },
    )

    power_loss()
    start([])
    for i, reply in replies {
      if i % 2 == 0 {
        expect changes_of(reply) == (1, 0, 0)
      } else {
        expect reply.status() is 201 | 503
      }
    }

    saved = replies.count(reply => reply.status() == 201)
    expect men_counted() == saved and uploads_recorded() == 3 + saved
  })
}

// The program wrote these before it had withdrawals. They hold three uploads of men on scale G1:
// readings 1 to 30 at 80.0, then 21 to 40 at 80.0, and then reading 1 at 90.0.
const older_data = embed "../../test/older/"

test "an older upload can be withdrawn, and its repeats and rejected lines aren't judged again" {
  with_server(older_data, () => {
    listed = anonymous().get("/uploads")
    (a, b, c) = (
      listed.text_at("uploads.2.id"),
      listed.text_at("uploads.1.id"),
      listed.text_at("uploads.0.id"),
    )
    expect men_figures() == ["40", "80.00", "0", "80"]
    expect report_on(b).json_at("categories.0")
      == `{"category":"adult_male","count":10,"mean_kg":80.00}`
    clashing = report_on(c).body

    expect withdraw(a) == (30, 0, 0)
    expect tally_now(b) == (10, 10, 0) and men_counted() == 10
    expect tally_now(c) == (0, 0, 1) and report_on(c).body == clashing

    again = upload_id(readings(21, 40, "M", ["80.0"]))
    expect tally_now(again) == (10, 10, 0) and men_counted() == 20

    // The new upload's repeats were kept, so they take the place of the older one's weighings.
    expect withdraw(b) == (0, 10, 0)
    kill()
    start([])
    expect tally_now(again) == (20, 0, 0) and men_counted() == 20
    expect report_on(a).json_at("categories.0")
      == `{"category":"adult_male","count":30,"mean_kg":80.00}`
  })
}
