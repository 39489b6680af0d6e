// Who may upload, and what the form has to hold.
import multipart
import server/scenarios { anonymous }
import ../fixtures { header }
import ../main { with_server }
import ./helpers {
  bad_log_message, form_fields, lead, log_file, men_counted, post_form, readings, tally_of, upload,
  upload_file,
}

with scenarios

test "an upload is recorded with its lead, station, season and route type" {
  with_server(() => {
    fields = form_fields(" egll ", "summer", "charter")
    reply = upload_file(lead("bo"), "{header}G1,1,M,80.0\nG1,2,M,8.0", fields)
    expect reply.status() == 201 and tally_of(reply) == (1, 0, 1)
    expect ["uploaded_by", "station", "season", "route_type", "file_name"].map(
      name => reply.text_at(name)
    ) == ["bo", "EGLL", "summer", "charter", "gate.csv"]
  })
}

test "only a survey lead may upload" {
  with_server(() => {
    for client in [anonymous(), lead("eve")] {
      expect upload_file(client, header + readings(1, 1)).status() == 401
    }

    expect men_counted() == 0
  })
}

test "a bad form or a file that isn't a log is refused, and nothing is counted" {
  with_server(() => {
    (ann, log) = (lead("ann"), header + readings(1, 1))
    for station in ["", "OS", "GARDERMOEN", "O L"] {
      expect upload_file(ann, log, form_fields(station)).status() == 400
    }

    expect upload_file(ann, log, form_fields(season: "spring")).status() == 400
    expect upload_file(ann, log, form_fields(route_type: "")).status() == 400
    expect upload_file(ann, readings(1, 2)).text_at("error") == "bad_log"
    expect upload("x\n".repeat(20_001)).text_at("error") == "too_many_readings"
    expect ann.post("/uploads", log, :text).status() == 415

    fields = form_fields()
    expect post_form(ann, fields).status() == 400
    two_files: List<multipart.Part> = [log_file(log), :file("other", "b.csv", "text/csv", log)]
    expect post_form(ann, fields + two_files).status() == 400
    for at in 0..fields.size {
      expect post_form(ann, fields[..at] + fields[at + 1..] + two_files[..1]).status() == 400
    }

    for size in [4 << 20, 5 << 20] {
      expect upload(readings(1, 1) + "\n".repeat(size)).status() == 413
    }

    expect men_counted() == 0 and anonymous().get("/uploads").int_at("uploads.size") == 0
  })
}

// A log of one reading, which spaces bring to this many bytes.
fn log_of_size(size: Int) -> Text { (header + readings(1, 1)).pad_end(size) }

test "a log may have 4 MiB and no more, whatever the rest of its form takes" {
  with_server(() => {
    (size, status) = each(((4 << 20) - 1, 201), (4 << 20, 201), ((4 << 20) + 1, 413))
    file = log_file(log_of_size(size), file_name: "g".repeat(each(1, 4_096)))
    reply = post_form(lead("ann"), form_fields("EGLL", "winter", "intercontinental") + [file])
    expect reply.status() == status and men_counted() == Int(status == 201)
  })
}

// `curl -F 'log=<b.csv'` sends a log as a text field, as does a client that gives it no file name.
test "a second log that's sent as text isn't acknowledged and then ignored" {
  with_server(() => {
    second = multipart.Part.field(each("log", "log2"), header + readings(2, 2))
    reply = post_form(lead("ann"), form_fields() + [log_file(header + readings(1, 1)), second])
    expect reply.status() == 400 and men_counted() == 0
  })
}

test "an upload with several faults is told of the first" {
  with_server(() => {
    expect upload_file(lead("eve"), "no header", form_fields("x", "spring", "no")).status() == 401
    for (fields, message) in [
      (form_fields("x", "spring", "no"), "station must be an airport's code of 3 or 4 characters"),
      (form_fields("OSL", "spring", "no"), "season must be summer or winter"),
      (
        form_fields("OSL", "winter", "no"),
        "route_type must be domestic, regional, intercontinental or charter",
      ),
    ] {
      refusal = upload_file(lead("ann"), "no header", fields)
      expect refusal.status() == 400 and refusal.text_at("message") == message
    }

    expect bad_log_message("no header")
      == "the log's first line must name the columns scale, reading, category and mass_kg, once each"

    // This log has a look-alike too.
    expect upload("007,1,M,80.0\n").status() == 201
    expect bad_log_message("{header}7,1,M,80.0\nmass_kg\n")
      == "line 3 seems to hold another log's header, so send each log by itself"
  })
}
