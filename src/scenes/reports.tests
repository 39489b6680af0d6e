// The list of uploads, and the report on each one.
import server/scenarios { anonymous }
import ../fixtures { header }
import ../main { with_server }
import ./helpers { form_fields, lead, log_file, post_form, readings, report_on, row_on, upload }

with scenarios

test "uploads are listed newest first, a page at a time" {
  with_server(() => {
    ids = List.filled_by(51, i => upload(readings(i, i)).text_at("id"))
    first = anonymous().get("/uploads")
    expect first.int_at("uploads.size") == 50 and first.text_at("uploads.0.id") == ids[50]
    expect anonymous().get("/uploads?from={first.text_at("next")}").text_at("uploads.0.id")
      == ids[0]

    older = "/?from={first.text_at("next")}"
    expect anonymous().get("/").body.contains(older)
    expect anonymous().get(older).body.count("gate.csv") == 1
  })
}

test "an upload has the count and mean of what's counted under it, in each category" {
  with_server(() => {
    first = upload("G1,1,M,80.0\nG1,2,F,60.0").text_at("id")
    id = upload("G1,1,M,80.0\nG1,2,F,61.0\nG1,3,B,7.0\nG1,4,B,7.1\nG1,5,B,7.1\nG1,6,M,176.0")
      .text_at("id")
    report = anonymous().get("/uploads/{id}")
    expect List.filled_by(report.int_at("categories.size"), at => report.json_at("categories.{at}"))
      == [
        `{"category":"adult_male","count":1,"mean_kg":176.00}`,
        `{"category":"adult_female","count":0,"mean_kg":null}`,
        `{"category":"child","count":0,"mean_kg":null}`,
        `{"category":"carry_on_bag","count":3,"mean_kg":7.07}`,
      ]

    for (title, count, mean) in [
      ("Adult male", ">1<", ">176.00 kg<"),
      ("Adult female", ">0<", ">–<"),
      ("Child", ">0<", ">–<"),
      ("Carry-on bag", ">3<", ">7.07 kg<"),
    ] {
      row = row_on("/reports/{id}", title)
      expect row.contains(count) and row.contains(mean)
    }

    // The first has no rejected lines, and is linked to all the same.
    expect anonymous().get("/").body.contains("href=\"/reports/{first}\"")
  })
}

test "rejected readings are listed under their own upload, and move no mean" {
  with_server(() => {
    id = upload("G1,1,M,80.0\nG1,2,M,800.0\n\nG1,3,C,0.0\nG1,1,M,81.0").text_at("id")
    _ = upload("G2,1,M,oops")
    report = anonymous().get("/uploads/{id}")
    expect report.int_at("upload.rejected") == 3 and report.int_at("rejections.size") == 3
    for at, (line, text, reason) in [
      (3, "G1,2,M,800.0", "too_heavy"),
      (5, "G1,3,C,0.0", "too_light"),
      (6, "G1,1,M,81.0", "number_taken"),
    ] {
      expect report.int_at("rejections.{at}.line") == line
      expect report.text_at("rejections.{at}.text") == text
      expect report.text_at("rejections.{at}.reason") == reason
    }

    expect anonymous().get("/categories").json_at("categories.0.mean_kg") == "80.00"
    expect anonymous().get("/uploads/nothing").status() == 404
  })
}

test "a long list of rejections goes on to a second page" {
  with_server(() => {
    id = upload("x\n".repeat(501)).text_at("id")
    first = anonymous().get("/uploads/{id}")
    expect first.int_at("rejections.size") == 500
    second = anonymous().get("/uploads/{id}?from={first.text_at("next")}")
    expect second.int_at("rejections.0.line") == 502 and second.json_at("next") == "null"
  })
}

test "a long file name and a long rejected line are cut, but never inside a character" {
  with_server(() => {
    file = log_file("{header}x{"é".repeat(300)}\n", file_name: "é".repeat(200))
    reply = post_form(lead("ann"), form_fields() + [file])
    expect reply.status() == 201
    report = report_on(reply.text_at("id"))
    expect report.text_at("upload.file_name") == "é".repeat(127)
    expect report.text_at("rejections.0.reason") == "malformed_line"
    expect report.text_at("rejections.0.text") == "x" + "é".repeat(249)
  })
}
