// These tests run the real server on a simulated network, disk and clock.
import server/scenarios { Reply, anonymous, power_loss, start }
import ./scenes/helpers {
  adult_mass_at, expect_adults, expect_adults_refused, form_fields, header, lead, log_file,
  post_form, readings, report_on, tally_now, tally_of, upload, upload_file, upload_id, withdraw,
}

with scenarios

pub fn with_server(files: [(Str, [u8])] = [], scene: fn()) {
  leads = "LEAD_TOKENS=ann:{token_of("ann")},bo:{token_of("bo")}"
  scenarios.run(main, settings: [leads], files: files, scene)
}

pub fn token_of(name: Str) -> Text { "a-long-token-for-{name}" }

test "a new survey has every category, and no weighings" {
  with_server(() => {
    reply = anonymous().get("/categories")
    for at, name in ["adult_male", "adult_female", "child", "carry_on_bag"] {
      expect reply.text_at("categories.{at}.category") == name
      expect reply.int_at("categories.{at}.count") == 0
      expect reply.json_at("categories.{at}.mean_kg") == "null"
    }
  })
}

test "a category with no weighings is refused a standard mass" {
  with_server(() => {
    refusal = anonymous().get("/categories/child/standard-mass")
    expect refusal.status() == 409 and refusal.text_at("error") == "sample_too_small"
    expect refusal.int_at("still_needed") == 30
    expect anonymous().get("/categories").json_at("categories.2.standard_mass_kg") == "null"
    expect anonymous().get("/categories/pilot/standard-mass").status() == 404
  })
}

test "a mass is refused until enough weighings are uploaded, and is then rounded up" {
  with_server(() => {
    expect tally_of(upload(readings(1, 598))) == (598, 0, 0)
    refusal = anonymous().get("/categories/adult_male/standard-mass")
    expect refusal.status() == 409 and refusal.int_at("still_needed") == 2

    expect tally_of(upload(readings(599, 600) + "G1,601,F,65.0")) == (3, 0, 0)
    expect anonymous().get("/categories/adult_male/standard-mass").int_at("standard_mass_kg") == 81
    figures = anonymous().get("/categories")
    expect figures.json_at("categories.0")
      == `{"category":"adult_male","count":600,"mean_kg":80.10,"required":600,"still_needed":0,"standard_mass_kg":81}`
    expect figures.json_at("categories.1")
      == `{"category":"adult_female","count":1,"mean_kg":65.00,"required":30,"still_needed":29,"standard_mass_kg":null}`
  })
}

test "each category's standard mass is its own, and agrees with the list" {
  with_server(() => {
    masses = [
      ("adult_male", "88.1", 89),
      ("adult_female", "70.0", 70),
      ("child", "34.9", 35),
      ("carry_on_bag", "6.5", 7),
    ]
    for at, (name, mass, kg) in masses {
      path = "/categories/{name}/standard-mass"
      _ = upload(readings(0, 28, name, [mass], scale: "G{at}"))
      refusal = anonymous().get(path)
      expect refusal.status() == 409
      expect refusal.body
        == `{"error":"sample_too_small","message":"The sample is too small. It needs 1 more weighing.","still_needed":1}`

      _ = upload("G{at},29,{name},{mass}")
      published = anonymous().get(path)
      expect published.status() == 200
      expect published.body == "\{\"category\":\"{name}\",\"standard_mass_kg\":{kg}}"
      expect anonymous().get("/categories").int_at("categories.{at}.standard_mass_kg") == kg
    }
  })
}

test "the sheet has each category's figures, and no mass for one that's refused" {
  with_server(() => {
    _ = upload(readings(1, 600) + "G2,1,B,7.0\nG2,2,B,7.1")
    sheet = anonymous().get("/categories.csv")
    expect sheet.header("content-type") == "text/csv; charset=utf-8"
    expect sheet.body.lines() == [
      "category,count,mean_kg,required,still_needed,standard_mass_kg",
      "adult_male,600,80.10,600,0,81",
      "adult_female,0,,30,30,",
      "child,0,,30,30,",
      "carry_on_bag,2,7.05,30,28,",
    ]
  })
}

test "the dashboard shows each category's count, mean, progress and verdict" {
  with_server(() => {
    _ = upload(readings(1, 602) + "G2,1,B,7.0")
    rows = anonymous().get("/").body.split_text("<tr>").list()
    for (title, expected) in [
      ("Adult male", [">602<", "80.10 kg", `value="602" max="600"`, ">81 kg<"]),
      ("Child", [">0<", "–", "0 of 30", "Refused: 30 more needed"]),
      ("Carry-on bag", [">1<", "7.00 kg", "1 of 30", "Refused: 29 more needed"]),
    ] {
      row = rows.first_where(text => text.contains(title)) else panic("{title} has no row")
      for text in expected { expect row.contains(text) }
    }
  })
}

test "the dashboard links to an upload's rejected lines, which are shown as text" {
  with_server(() => {
    id = upload("G1,1,M,800.0\n<script>\n" + "x\n".repeat(499)).text_at("id")
    expect anonymous().get("/").body.contains("/reports/{id}")
    report = anonymous().get("/reports/{id}")
    expect report.contains("G1,1,M,800.0")
      and report.contains("above the category's plausible range")
    expect report.body.contains("&lt;script&gt;") and not report.body.contains("<script>")

    next = anonymous().get("/uploads/{id}").text_at("next")
    expect report.body.contains("/reports/{id}?from={next}")
    expect anonymous().get("/reports/{id}?from={next}").body.contains(">502<")
  })
}

test "a file's name is shown as text" {
  with_server(() => {
    file = log_file(header, file_name: "<img src=x>.csv")
    id = post_form(lead("ann"), form_fields() + [file]).text_at("id")
    for path in ["/", "/reports/{id}"] {
      body = anonymous().get(path).body
      expect body.contains("&lt;img src=x&gt;.csv") and not body.contains("<img")
    }
  })
}

test "an open dashboard is told of each upload, and is otherwise left alone" {
  with_server(() => {
    expect anonymous().get("/").body.contains(`src="/dashboard.js"`)
    expect anonymous().get("/dashboard.js").body.contains(`get("/events", signal)`)
    live = anonymous().stream("/events")
    expect live.next(2s).contains("changed")

    // The second counts nothing, but its rejected line still has to show.
    for lines in [readings(1, 2), "G1,3,M,0.0"] {
      expect live.read_for(5s).is_empty()
      _ = upload(lines)
      expect live.next(2s).contains("changed")
    }
  })
}

// test/dashboard.sh runs the scripts, but only where Node is installed.
test "each element that a script looks up is on its page, once" {
  with_server(() => {
    paths = each(("/", "/dashboard.js"), ("/reports/{upload_id("")}", "/report.js"))
    page = anonymous().get(paths.0).body
    script = anonymous().get(paths.1).body
    lookups = script.split_text(`getElementById("`).list()
    expect lookups.size > 1 and lookups.size == script.count("getElementById") + 1
    for lookup in lookups[1..] { expect page.count(" id=\"{lookup.cut('"').0}\"") == 1 }
  })
}

test "the dashboard's form has the fields and choices that an upload takes" {
  with_server(() => {
    body = anonymous().get("/").body
    for name in ["log", "station", "season", "route_type"] {
      expect body.contains("name=\"{name}\"")
    }

    for season in ["summer", "winter"] {
      for route_type in ["domestic", "regional", "intercontinental", "charter"] {
        expect body.contains("<option>{season}<") and body.contains("<option>{route_type}<")
        expect upload_file(lead("ann"), header, form_fields("OSL", season, route_type)).status()
          == 201
      }
    }
  })
}

// The proofs stop at the figures, so this follows them into the JSON and the sheet. A run is 15
// readings of one mass under consecutive numbers, so that a few runs repeat, clash or publish.
type Few = Int where 0 <= it <= 3
type Kind = man | woman | bag
data Run { block: Few, kind: Kind, mass: Few }
type Runs = List<Run> where it.size <= 4
type Action = send(Runs) | withdraw(Few) | lose_power
type Actions = List<Action> where it.size <= 7

// The last mass of each kind is just outside its plausible range.
fn Run.tenths(self) -> Int {
  match @kind {
    :man => [800, 801, 950, 299][@mass]
    :woman => [700, 701, 850, 299][@mass]
    :bag => [70, 71, 95, 301][@mass]
  }
}

fn Run.lines(self) -> Text {
  mass = "{@tenths() / 10}.{@tenths() % 10}"
  readings(@block * 15, @block * 15 + 14, ["M", "F", "B"][Int(@kind)], [mass])
}

// A category's count, mean, required size, number still needed and mass, by the textbook.
fn textbook_figures(runs: [Run]) -> List<Text> {
  if runs.is_empty() { return ["0", "null", "30", "30", "null"] }
  (count, sum) = (15 * runs.size, runs.sum(run => run.tenths()))
  mean = F64(sum) / F64(runs.size)
  variance = 15.0 * runs.sum(run => (F64(run.tenths()) - mean).powi(2)) / F64(count - 1)
  required = max(((1.96 / (0.01 * mean)).powi(2) * variance).ceil().to_int_clamped(0, 1 << 30), 30)
  mass = if count >= required { "{(mean / 10.0).ceil()}" } else { "null" }
  shown_mean = ((mean * 10.0).round() / 100.0).to_fixed(2)
  ["{count}", shown_mean, "{required}", "{max(required - count, 0)}", mass]
}

fn expect_figures(firsts: [Run]) {
  (list, sheet) = (anonymous().get("/categories"), anonymous().get("/categories.csv"))
  for (at, name, kind) in [
    (0, "adult_male", Kind.man),
    (1, "adult_female", Kind.woman),
    (3, "carry_on_bag", Kind.bag),
  ] {
    figures = textbook_figures(firsts.filter(run => run.kind == kind))
    expect ["count", "mean_kg", "required", "still_needed", "standard_mass_kg"].map(
      key => list.json_at("categories.{at}.{key}")
    ) == figures
    expect sheet.body.lines()[at + 1] == "{name},{figures.join(",").replace("null", "")}"

    reply = anonymous().get("/categories/{name}/standard-mass")
    if figures[4] == "null" {
      expect reply.status() == 409 and reply.json_at("still_needed") == figures[3]
    } else {
      expect reply.status() == 200 and reply.json_at("standard_mass_kg") == figures[4]
    }
  }
}

// A category has up to four runs, so its mean is a whole number of 120ths of a kilogram.
fn expect_mix(firsts: [Run], male_percent: Int) {
  var exact: Int? = 0, still_needed = 0  // The mean is in 12,000ths of a kilogram.
  for (kind, percent) in [(Kind.man, male_percent), (Kind.woman, 100 - male_percent)] {
    if percent == 0 { continue }
    runs = firsts.filter(run => run.kind == kind)
    still_needed += textbook_figures(runs)[3].to_int() else panic("it's a number")
    exact = if exact is some(so_far) and not runs.is_empty() {
      some(so_far + percent * 12 * runs.sum(run => run.tenths()) / runs.size)
    } else {
      none
    }
  }

  mean = exact else return expect_adults_refused(male_percent, "null", still_needed)
  shown = (F64((mean + 60) / 120) / 100.0).to_fixed(2)
  if still_needed > 0 {
    return expect_adults_refused(male_percent, shown, still_needed)
  }

  expect_adults(male_percent, shown, mean.ceil_div(12_000))
}

// Adds a log's first readings to the list, and returns the tally that it should get.
fn add_firsts(edit firsts: List<Run>, runs: [Run]) -> (Int, Int, Int) {
  var counted = 0, repeated = 0, rejected = 0
  for run in runs {
    if firsts.has(run) {
      repeated += 15
    } else if run.mass == 3 or firsts.any(first => first.block == run.block) {
      rejected += 15
    } else {
      firsts.push(run)
      counted += 15
    }
  }

  (counted, repeated, rejected)
}

test "every route agrees with a plain list of the standing logs' first readings" (
  actions: Actions,
) {
  with_server(() => {
    var standing = List<(Text, Runs)>(), withdrawn = List<(Text, Reply)>(), firsts = List<Run>()
    for action in actions {
      match action {
        :send(runs) => {
          reply = upload(runs.map(run => run.lines()).join(""))
          expect tally_of(reply) == add_firsts(edit firsts, runs)
          standing.push((reply.text_at("id"), runs))
        }
        :withdraw(pick) => {
          if standing.is_empty() { continue }
          (id, _) = standing.remove(pick % standing.size)
          withdrawn.push((id, report_on(id)))
          earlier = replace(edit firsts, [])
          for (_, runs) in standing { _ = add_firsts(edit firsts, runs) }

          removed = 15 * earlier.count(run => not firsts.has(run))
          added = 15 * firsts.count(run => not earlier.has(run))
          kept = tally_now(id).0 - removed
          expect withdraw(id) == (removed, kept, added)
        }
        :lose_power => {
          power_loss()
          start([])
        }
      }

      expect_figures(firsts)
      for male_percent in [0, 50, 80, 100] { expect_mix(firsts, male_percent) }
    }

    var replayed = List<Run>()
    for (id, runs) in standing {
      tally = add_firsts(edit replayed, runs)
      expect tally_now(id) == tally and report_on(id).int_at("rejections.size") == tally.2
    }

    for (id, before) in withdrawn {
      now = report_on(id)
      for key in [
        "upload.counted", "upload.repeated", "upload.rejected", "categories", "rejections",
      ] {
        expect now.json_at(key) == before.json_at(key)
      }
    }
  })
}

test "the all-adult mass is for 80% men unless another mix is asked for, and isn't a category" {
  with_server(() => {
    _ = upload(readings(1, 30, "M", ["88.1"]) + readings(31, 60, "F", ["70.1"]))
    expect anonymous().get("/adult-mass").body
      == `{"male_percent":80,"mean_kg":84.50,"standard_mass_kg":85}`
    expect_adults(80, "84.50", 85)
    expect_adults(50, "79.10", 80)

    list = anonymous().get("/categories")
    expect list.int_at("categories.size") == 4
    expect [0, 1].map(at => list.int_at("categories.{at}.standard_mass_kg")) == [89, 71]
    expect anonymous().get("/categories.csv").body.lines()[1..] == [
      "adult_male,30,88.10,30,0,89",
      "adult_female,30,70.10,30,0,71",
      "child,0,,30,30,",
      "carry_on_bag,0,,30,30,",
    ]
  })
}

test "the mix is the one that's asked for, whoever was weighed" {
  with_server(() => {
    _ = upload(readings(1, 30, "M", ["90.0"]) + readings(31, 330, "F", ["70.0"]))
    _ = upload(readings(331, 360, "C", ["30.0"]) + readings(361, 390, "B", ["7.0"]))
    expect_adults(80, "86.00", 86)
    expect_adults(81, "86.20", 87)
    expect_adults(50, "80.00", 80)
    expect_adults(0, "70.00", 70)
    expect_adults(100, "90.00", 90)
  })
}

test "the all-adult mass comes from the exact mean, and not from the one that's shown" {
  with_server(() => {
    _ = upload(
      readings(1, 29, "M", ["80.0"])
        + readings(30, 30, "M", ["80.1"])
        + readings(31, 60, "F", ["70.0"])
    )
    expect_adults(80, "78.00", 79)
  })
}

test "a mix's mean that's a tie is shown rounded up" {
  with_server(() => {
    _ = upload(readings(1, 30, "M", ["80.1"]) + readings(31, 60, "F", ["70.0"]))
    expect_adults(25, "72.53", 73)
  })
}

test "the all-adult figures follow a withdrawal" {
  with_server(() => {
    _ = upload(readings(1, 30, "M", ["90.0"]) + readings(31, 60, "F", ["70.0"]))
    b = upload_id(readings(61, 90, "F", ["71.0"]))
    expect_adults(80, "86.10", 87)
    expect_adults(50, "80.25", 81)
    _ = withdraw(b)
    expect_adults(80, "86.00", 86)
    expect_adults(50, "80.00", 80)
  })
}

test "a male_percent that isn't a whole number from 0 to 100 is refused" {
  with_server(() => {
    _ = upload(readings(1, 30, "M", ["88.1"]) + readings(31, 60, "F", ["70.1"]))
    for value in [
      "101", "-1", "80.5", "half", "", "%20", "80%25", "0x50", "NaN", "18446744073709551696",
    ] {
      expect anonymous().get("/adult-mass?male_percent={value}").status() == 400
    }

    expect anonymous().get("/adult-mass?male_percent").status() == 400
  })
}

test "the all-adult mass is refused while a category with a share in the mix is" {
  with_server(() => {
    expect_adults_refused(80, "null", 60)
    _ = upload(readings(1, 30, "M", ["90.0"]))
    expect_adults(100, "90.00", 90)
    for percent in [0, 50, 80, 99] { expect_adults_refused(percent, "null", 30) }

    _ = upload(readings(31, 59, "F", ["70.0"]))
    expect_adults_refused(80, "86.00", 1)
    expect adult_mass_at(80).text_at("message")
      == "The sample is too small. It needs 1 more weighing."

    last_woman = upload_id("G1,60,F,70.0\n")
    expect_adults(80, "86.00", 86)
    _ = withdraw(last_woman)
    expect_adults_refused(80, "86.00", 1)
    expect_adults_refused(50, "80.00", 1)
  })
}

// Returns the refusal's message.
fn query_refusal(target: Str) -> Text {
  refusal = anonymous().get(target)
  expect refusal.status() == 400
  refusal.text_at("message")
}

test "a figure isn't given for a query that it doesn't answer" {
  with_server(() => {
    _ = upload(readings(1, 30, "M", ["88.1"]) + readings(31, 60, "F", ["70.1"]))
    for (target, name) in [
      ("/adult-mass?male-percent=50", "male-percent"),
      ("/adult-mass?female_percent=50", "female_percent"),
      ("/adult-mass?male_percent=50&season=summer", "season"),
      ("/categories/adult_male/standard-mass?season=summer", "season"),
      ("/categories?route_type=charter", "route_type"),
      ("/categories.csv?male_percent=50", "male_percent"),
    ] {
      expect query_refusal(target) == "{name}: isn't a parameter of this route"
    }

    expect adult_mass_at(50).int_at("standard_mass_kg") == 80
    expect anonymous().get("/adult-mass").int_at("standard_mass_kg") == 85
    expect anonymous().get("/?season=summer").body == anonymous().get("/").body
    expect anonymous().get("/uploads?season=summer").int_at("uploads.size") == 1
  })
}

// A parameter's name is made of two pieces, which are often just male_percent.
type Piece = Int where 0 <= it <= 5
data Parameter { start: Piece, end: Piece, has_value: Bool }

fn Parameter.name(self) -> Text {
  ["male_", "male%5F", "Male_", "male-", "+male_", "%C3%A5;"][@start]
    + ["percent", "perc%65nt", "percent%20", "percent[]", "percents", ""][@end]
}

fn Parameter.text(self) -> Text {
  if @has_value { "{@name()}=50" } else { @name() }
}

test "whatever the query, a figure is given only if all of it was understood" (
  queries: [(Parameter, Parameter?); 8],
) {
  with_server(() => {
    _ = upload(readings(1, 30, "M", ["88.1"]) + readings(31, 60, "F", ["70.1"]))
    for (first, second) in queries {
      query = "{first.text()}&{second.map(it => it.text()) else ""}"
      name = first.name().replace("+", " ").percent_decode() else panic("its escapes are valid")
      for path in ["/categories", "/categories.csv", "/categories/adult_male/standard-mass"] {
        expect query_refusal("{path}?{query}").bytes.starts_with(name)
      }

      reply = anonymous().get("/adult-mass?{query}")
      if name == "male_percent".bytes and first.has_value and second is none {
        expect reply.body == adult_mass_at(50).body
      } else {
        expect reply.status() == 400
      }
    }
  })
}
