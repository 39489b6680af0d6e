// The dashboard and each upload's page. test/dashboard.mjs runs their script.
import server/scenarios { anonymous }
import ../fixtures { header }
import ../main { with_server }
import ./helpers {
  form_fields, lead, log_file, post_form, readings, upload, upload_file, upload_id,
}

with scenarios

test "the dashboard shows each category's count, mean, progress and verdict" {
  with_server(() => {
    _ = upload(readings(1, 602) + "G2,1,B,7.0")
    rows = anonymous().get("/").body.split_text("<tr>").list()
    for (title, expected) in [
      ("Adult male", [">602<", "80.10 kg", `value="602" max="600"`, ">81 kg<"]),
      ("Child", [">0<", "–", "0 of 30", "Refused: 30 more needed"]),
      ("Carry-on bag", [">1<", "7.00 kg", "1 of 30", "Refused: 29 more needed"]),
    ] {
      row = rows.first_where(text => text.contains(title)) else panic("{title} has no row")
      for text in expected { expect row.contains(text) }
    }
  })
}

test "the dashboard links to an upload's rejected lines, which are shown as text" {
  with_server(() => {
    id = upload("G1,1,M,800.0\n<script>\n" + "x\n".repeat(499)).text_at("id")
    expect anonymous().get("/").body.contains("/reports/{id}")
    report = anonymous().get("/reports/{id}")
    expect report.contains("G1,1,M,800.0")
      and report.contains("above the category's plausible range")
    expect report.body.contains("&lt;script&gt;") and not report.body.contains("<script>")

    next = anonymous().get("/uploads/{id}").text_at("next")
    expect report.body.contains("/reports/{id}?from={next}")
    expect anonymous().get("/reports/{id}?from={next}").body.contains(">502<")
  })
}

test "a file's name is shown as text" {
  with_server(() => {
    file = log_file(header, file_name: "<img src=x>.csv")
    id = post_form(lead("ann"), form_fields() + [file]).text_at("id")
    for path in ["/", "/reports/{id}"] {
      body = anonymous().get(path).body
      expect body.contains("&lt;img src=x&gt;.csv") and not body.contains("<img")
    }
  })
}

test "an open dashboard is told of each upload, and is otherwise left alone" {
  with_server(() => {
    expect anonymous().get("/").body.contains(`src="/dashboard.js"`)
    expect anonymous().get("/dashboard.js").body.contains(`get("/events", signal)`)
    live = anonymous().stream("/events")
    expect live.next(2s).contains("changed")

    // The second counts nothing, but its rejected line still has to show.
    for lines in [readings(1, 2), "G1,3,M,0.0"] {
      expect live.read_for(5s).is_empty()
      _ = upload(lines)
      expect live.next(2s).contains("changed")
    }
  })
}

// test/dashboard.sh runs the script, but only where Node is installed.
test "each element that a script looks up is on its page, once" {
  with_server(() => {
    (page_path, script_path, own_part) =
      each(("/", "/dashboard.js", 1), ("/reports/{upload_id("")}", "/report.js", 2))
    page = anonymous().get(page_path).body

    // The script has a part that both pages use, and then one for each.
    parts = anonymous().get(script_path).body.split_text("\n// --- ").list()
    expect parts.size == 3
    for part in [parts[0], parts[own_part]] {
      lookups = part.split_text(`getElementById("`).list()
      expect lookups.size > 1 and lookups.size == part.count("getElementById") + 1
      for lookup in lookups[1..] { expect page.count(" id=\"{lookup.cut('"').0}\"") == 1 }
    }
  })
}

test "the dashboard's form has the fields and choices that an upload takes" {
  with_server(() => {
    body = anonymous().get("/").body
    for name in ["log", "station", "season", "route_type"] {
      expect body.contains("name=\"{name}\"")
    }

    for season in ["summer", "winter"] {
      for route_type in ["domestic", "regional", "intercontinental", "charter"] {
        expect body.contains("<option>{season}<") and body.contains("<option>{route_type}<")
        expect upload_file(lead("ann"), header, form_fields("OSL", season, route_type)).status()
          == 201
      }
    }
  })
}
