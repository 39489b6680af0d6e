// Logs that were joined into one file.
import server/scenarios
import ../fixtures { header }
import ../main { with_server }
import ./helpers {
  bad_log_message, lead, men_counted, men_figures, readings, tally_of, upload, upload_file,
  uploads_recorded,
}

with scenarios

fn expect_header_on(line: Int, log: Str) {
  expect bad_log_message(log)
    == "line {line} seems to hold another log's header, so send each log by itself"
}

test "two logs that were counted aren't counted again when they're joined into one file" {
  with_server(() => {
    first = "{header}7,101,M,80.0\n"
    second = "reading,scale,category,mass_kg\n101,8,M,90.0\n102,8,M,91.0\n"
    for log in [first, second] { expect upload_file(lead("ann"), log).status() == 201 }
    expect_header_on(3, first + second)
    expect men_counted() == 3
  })
}

test "a quoted header that runs on from the log above it refuses the file" {
  with_server(() => {
    first = `"scale","reading","category","mass_kg"` + "\n7,1,\"M\",80.0\n7,2,\"M\",80.0"
    second = `"reading","scale","category","mass_kg"`
      + "\n1,8,\"M\",90.0\n2,8,\"M\",90.0\n3,8,\"M\",90.0\n"
    for log in [first, second] { expect upload_file(lead("ann"), log).status() == 201 }
    expect_header_on(3, first + second)
    expect men_figures() is ["5", "86.00", _, _] and uploads_recorded() == 2

    expect_header_on(2, """
      "scale","reading","category","mass_kg","with_bag_kg"
      "G1",1,"M",80.0,88.0"scale","reading","category","with_bag_kg","mass_kg"
      "G2",1,"M",88.0,80.0

      """)
  })
}

test "a log whose lines end in CR alone isn't hidden in one rejected line" {
  with_server(() => {
    expect_header_on(3, "{header}A,1,M,80.0\n" + (header + readings(1, 1_000)).replace("\n", "\r"))
  })
}

test "logs with the same header may be joined, if each ends with a line break" {
  with_server(() => {
    expect_header_on(2, "{header}A,1,M,80.0{header}B,1,M,80.0\n")
    expect tally_of(upload("A,1,M,80.0\n{header}B,1,M,80.0\n")) == (2, 0, 1)
  })
}

test "a valid reading may mention mass_kg" {
  with_server(() => {
    log = "scale,reading,category,mass_kg,note\nG1,1,M,80.0,mass_kg checked\n"
    expect tally_of(upload_file(lead("ann"), log)) == (1, 0, 0)
  })
}

test "a header is the same whatever its capitals, its quotes and its other columns' names" {
  with_server(() => {
    first = "scale,reading,category,mass_kg,note\nA,1,M,80.0,\n"
    second = `"SCALE","READING","CATEGORY","MASS_KG","flight"` + "\nB,1,M,80.0,SK1\n"
    reply = upload_file(lead("ann"), first + second)
    expect reply.status() == 201 and tally_of(reply) == (2, 0, 1)
  })
}

test "a later header is one of the 20,000 lines that a log may have" {
  set_time_limit(120s)
  with_server(() => {
    first = readings(1, 10_000, scale: "C")
    refusal = upload(first + header + readings(1, 10_000, scale: "D"))
    expect refusal.status() == 413 and refusal.text_at("error") == "too_many_readings"
    reply = upload(first + header + readings(1, 9_999, scale: "D"))
    expect reply.status() == 201 and tally_of(reply) == (19_999, 0, 1)
  })
}
