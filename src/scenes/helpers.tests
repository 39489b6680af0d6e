// What the scenes share: ways to call the server, and to read the survey back.
import json
import multipart
import server/scenarios { Reply, TestClient, anonymous, as_user }
import ../fixtures { header }
import ../main { token_of }

pub fn lead(name: Str) -> TestClient {
  as_user(name).with_header("authorization", "Bearer {token_of(name)}")
}

// A log's lines for the numbers from `first` to `last`, which take these masses in turn.
pub fn readings(
  first: Int,
  last: Int,
  category: Str = "M",
  masses: [Str] = ["70.1", "90.1"],
  scale: Str = "G1",
) -> Text {
  var lines = ""
  for number in first..=last {
    lines.add("{scale},{number},{category},{masses[number % masses.size]}\n")
  }

  lines
}

// All of the upload form but its file.
pub fn form_fields(
  station: Str = "osl",
  season: Str = "winter",
  route_type: Str = "domestic",
) -> List<multipart.Part> {
  [:field("station", station), :field("season", season), :field("route_type", route_type)]
}

pub fn log_file(log: [u8], file_name: Str = "gate.csv") -> multipart.Part {
  :file("log", file_name, "text/csv", log)
}

pub fn post_form(client: TestClient, parts: [multipart.Part]) -> Reply {
  form = multipart.encode(parts) catch e { panic("{e}") }
  client.with_header("content-type", form.content_type)
    .call_with_bytes("POST", "/uploads", form.body)
}

// Sends the file between two fields, as the order of a form's parts mustn't matter.
pub fn upload_file(
  client: TestClient,
  log: [u8],
  fields: [multipart.Part] = form_fields(),
) -> Reply {
  post_form(client, fields[..1] + [log_file(log)] + fields[1..])
}

// Sends these lines below the usual header.
pub fn upload(lines: Str) -> Reply { upload_file(lead("ann"), "{header}{lines}") }

pub fn upload_id(lines: Str) -> Text { upload(lines).text_at("id") }

pub fn tally_of(reply: Reply) -> (Int, Int, Int) {
  (reply.int_at("counted"), reply.int_at("repeated"), reply.int_at("rejected"))
}

pub fn withdraw_as(client: TestClient, id: Str, reason: Str = "Faulty scale") -> Reply {
  client.post("/uploads/{id}/withdrawal", json.object().put("reason", reason).finish())
}

pub fn changes_of(reply: Reply) -> (Int, Int, Int) {
  expect reply.status() == 200
  (reply.int_at("removed"), reply.int_at("kept"), reply.int_at("added"))
}

pub fn withdraw(id: Str) -> (Int, Int, Int) { changes_of(withdraw_as(lead("ann"), id)) }

pub fn uploads_recorded() -> Int { anonymous().get("/uploads").int_at("uploads.size") }

pub fn report_on(id: Str) -> Reply { anonymous().get("/uploads/{id}") }

pub fn tally_now(id: Str) -> (Int, Int, Int) {
  report = report_on(id)
  (
    report.int_at("upload.counted"),
    report.int_at("upload.repeated"),
    report.int_at("upload.rejected"),
  )
}

pub fn men_counted() -> Int { anonymous().get("/categories").int_at("categories.0.count") }

// The men's count, mean, number still needed and standard mass.
pub fn men_figures() -> List<Text> {
  list = anonymous().get("/categories")
  ["count", "mean_kg", "still_needed", "standard_mass_kg"].map(
    key => list.json_at("categories.0.{key}")
  )
}

// The text of the first row on a page that contains `title`.
pub fn row_on(path: Str, title: Str) -> Text {
  rows = anonymous().get(path).body.split_text("<tr").list()
  row = rows[1..].first_where(text => text.contains(title)) else panic("{title} has no row")
  row.cut_text("</tr>").0
}

// Returns the refusal's message.
pub fn bad_log_message(log: Str) -> Text {
  before = (uploads_recorded(), anonymous().get("/categories").body)
  refusal = upload_file(lead("ann"), log)
  expect refusal.status() == 400 and refusal.text_at("error") == "bad_log"
  expect (uploads_recorded(), anonymous().get("/categories").body) == before
  refusal.text_at("message")
}

pub fn adult_mass_at(male_percent: Int) -> Reply {
  anonymous().get("/adult-mass?male_percent={male_percent}")
}

// The dashboard only has rows for the two usual mixes.
fn expect_on_dashboard(male_percent: Int, mean: Str, verdict: Str) {
  if male_percent is not 80 | 50 { return }
  row = row_on("/", ">All adults, {male_percent}% men<")
  expect row.count("<td") == 2 and row.contains(">{mean}<") and row.contains(">{verdict}<")
}

pub fn expect_adults(male_percent: Int, mean: Str, kg: Int) {
  reply = adult_mass_at(male_percent)
  expect reply.status() == 200
  expect reply.body
    == "\{\"male_percent\":{male_percent},\"mean_kg\":{mean},\"standard_mass_kg\":{kg}}"
  expect_on_dashboard(male_percent, "{mean} kg", "{kg} kg")
}

pub fn expect_adults_refused(male_percent: Int, mean: Str, still_needed: Int) {
  reply = adult_mass_at(male_percent)
  expect reply.status() == 409 and not reply.body.contains("standard_mass_kg")
  expect ["error", "male_percent", "mean_kg", "still_needed"].map(key => reply.json_at(key))
    == [`"sample_too_small"`, "{male_percent}", mean, "{still_needed}"]
  shown_mean = if mean == "null" { "–" } else { "{mean} kg" }
  expect_on_dashboard(male_percent, shown_mean, "Refused: {still_needed.with_commas()} more needed")
}
