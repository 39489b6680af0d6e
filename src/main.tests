// These tests run the real server on a simulated network, disk and clock.
import server/scenarios { Reply, anonymous, power_loss, start }
import ./scenes/helpers {
  expect_adults, expect_adults_refused, form_fields, header, lead, log_file, post_form, readings,
  report_on, tally_now, tally_of, upload, upload_file, upload_id, withdraw,
}

with scenarios

pub fn with_server(files: [(Str, [u8])] = [], scene: fn()) {
  leads = "LEAD_TOKENS=ann:{token_of("ann")},bo:{token_of("bo")}"
  scenarios.run(main, settings: [leads], files: files, scene)
}

pub fn token_of(name: Str) -> Text { "a-long-token-for-{name}" }

test "the dashboard shows each category's count, mean, progress and verdict" {
  with_server(() => {
    _ = upload(readings(1, 602) + "G2,1,B,7.0")
    rows = anonymous().get("/").body.split_text("<tr>").list()
    for (title, expected) in [
      ("Adult male", [">602<", "80.10 kg", `value="602" max="600"`, ">81 kg<"]),
      ("Child", [">0<", "–", "0 of 30", "Refused: 30 more needed"]),
      ("Carry-on bag", [">1<", "7.00 kg", "1 of 30", "Refused: 29 more needed"]),
    ] {
      row = rows.first_where(text => text.contains(title)) else panic("{title} has no row")
      for text in expected { expect row.contains(text) }
    }
  })
}

test "the dashboard links to an upload's rejected lines, which are shown as text" {
  with_server(() => {
    id = upload("G1,1,M,800.0\n<script>\n" + "x\n".repeat(499)).text_at("id")
    expect anonymous().get("/").body.contains("/reports/{id}")
    report = anonymous().get("/reports/{id}")
    expect report.contains("G1,1,M,800.0")
      and report.contains("above the category's plausible range")
    expect report.body.contains("&lt;script&gt;") and not report.body.contains("<script>")

    next = anonymous().get("/uploads/{id}").text_at("next")
    expect report.body.contains("/reports/{id}?from={next}")
    expect anonymous().get("/reports/{id}?from={next}").body.contains(">502<")
  })
}

test "a file's name is shown as text" {
  with_server(() => {
    file = log_file(header, file_name: "<img src=x>.csv")
    id = post_form(lead("ann"), form_fields() + [file]).text_at("id")
    for path in ["/", "/reports/{id}"] {
      body = anonymous().get(path).body
      expect body.contains("&lt;img src=x&gt;.csv") and not body.contains("<img")
    }
  })
}

test "an open dashboard is told of each upload, and is otherwise left alone" {
  with_server(() => {
    expect anonymous().get("/").body.contains(`src="/dashboard.js"`)
    expect anonymous().get("/dashboard.js").body.contains(`get("/events", signal)`)
    live = anonymous().stream("/events")
    expect live.next(2s).contains("changed")

    // The second counts nothing, but its rejected line still has to show.
    for lines in [readings(1, 2), "G1,3,M,0.0"] {
      expect live.read_for(5s).is_empty()
      _ = upload(lines)
      expect live.next(2s).contains("changed")
    }
  })
}

// test/dashboard.sh runs the scripts, but only where Node is installed.
test "each element that a script looks up is on its page, once" {
  with_server(() => {
    paths = each(("/", "/dashboard.js"), ("/reports/{upload_id("")}", "/report.js"))
    page = anonymous().get(paths.0).body
    script = anonymous().get(paths.1).body
    lookups = script.split_text(`getElementById("`).list()
    expect lookups.size > 1 and lookups.size == script.count("getElementById") + 1
    for lookup in lookups[1..] { expect page.count(" id=\"{lookup.cut('"').0}\"") == 1 }
  })
}

test "the dashboard's form has the fields and choices that an upload takes" {
  with_server(() => {
    body = anonymous().get("/").body
    for name in ["log", "station", "season", "route_type"] {
      expect body.contains("name=\"{name}\"")
    }

    for season in ["summer", "winter"] {
      for route_type in ["domestic", "regional", "intercontinental", "charter"] {
        expect body.contains("<option>{season}<") and body.contains("<option>{route_type}<")
        expect upload_file(lead("ann"), header, form_fields("OSL", season, route_type)).status()
          == 201
      }
    }
  })
}

// The proofs stop at the figures, so this follows them into the JSON and the sheet. A run is 15
// readings of one mass under consecutive numbers, so that a few runs repeat, clash or publish.
type Few = Int where 0 <= it <= 3
type Kind = man | woman | bag
data Run { block: Few, kind: Kind, mass: Few }
type Runs = List<Run> where it.size <= 4
type Action = send(Runs) | withdraw(Few) | lose_power
type Actions = List<Action> where it.size <= 7

// The last mass of each kind is just outside its plausible range.
fn Run.tenths(self) -> Int {
  match @kind {
    :man => [800, 801, 950, 299][@mass]
    :woman => [700, 701, 850, 299][@mass]
    :bag => [70, 71, 95, 301][@mass]
  }
}

fn Run.lines(self) -> Text {
  mass = "{@tenths() / 10}.{@tenths() % 10}"
  readings(@block * 15, @block * 15 + 14, ["M", "F", "B"][Int(@kind)], [mass])
}

// A category's count, mean, required size, number still needed and mass, by the textbook.
fn textbook_figures(runs: [Run]) -> List<Text> {
  if runs.is_empty() { return ["0", "null", "30", "30", "null"] }
  (count, sum) = (15 * runs.size, runs.sum(run => run.tenths()))
  mean = F64(sum) / F64(runs.size)
  variance = 15.0 * runs.sum(run => (F64(run.tenths()) - mean).powi(2)) / F64(count - 1)
  required = max(((1.96 / (0.01 * mean)).powi(2) * variance).ceil().to_int_clamped(0, 1 << 30), 30)
  mass = if count >= required { "{(mean / 10.0).ceil()}" } else { "null" }
  shown_mean = ((mean * 10.0).round() / 100.0).to_fixed(2)
  ["{count}", shown_mean, "{required}", "{max(required - count, 0)}", mass]
}

fn expect_figures(firsts: [Run]) {
  (list, sheet) = (anonymous().get("/categories"), anonymous().get("/categories.csv"))
  for (at, name, kind) in [
    (0, "adult_male", Kind.man),
    (1, "adult_female", Kind.woman),
    (3, "carry_on_bag", Kind.bag),
  ] {
    figures = textbook_figures(firsts.filter(run => run.kind == kind))
    expect ["count", "mean_kg", "required", "still_needed", "standard_mass_kg"].map(
      key => list.json_at("categories.{at}.{key}")
    ) == figures
    expect sheet.body.lines()[at + 1] == "{name},{figures.join(",").replace("null", "")}"

    reply = anonymous().get("/categories/{name}/standard-mass")
    if figures[4] == "null" {
      expect reply.status() == 409 and reply.json_at("still_needed") == figures[3]
    } else {
      expect reply.status() == 200 and reply.json_at("standard_mass_kg") == figures[4]
    }
  }
}

// A category has up to four runs, so its mean is a whole number of 120ths of a kilogram.
fn expect_mix(firsts: [Run], male_percent: Int) {
  var exact: Int? = 0, still_needed = 0  // The mean is in 12,000ths of a kilogram.
  for (kind, percent) in [(Kind.man, male_percent), (Kind.woman, 100 - male_percent)] {
    if percent == 0 { continue }
    runs = firsts.filter(run => run.kind == kind)
    still_needed += textbook_figures(runs)[3].to_int() else panic("it's a number")
    exact = if exact is some(so_far) and not runs.is_empty() {
      some(so_far + percent * 12 * runs.sum(run => run.tenths()) / runs.size)
    } else {
      none
    }
  }

  mean = exact else return expect_adults_refused(male_percent, "null", still_needed)
  shown = (F64((mean + 60) / 120) / 100.0).to_fixed(2)
  if still_needed > 0 {
    return expect_adults_refused(male_percent, shown, still_needed)
  }

  expect_adults(male_percent, shown, mean.ceil_div(12_000))
}

// Adds a log's first readings to the list, and returns the tally that it should get.
fn add_firsts(edit firsts: List<Run>, runs: [Run]) -> (Int, Int, Int) {
  var counted = 0, repeated = 0, rejected = 0
  for run in runs {
    if firsts.has(run) {
      repeated += 15
    } else if run.mass == 3 or firsts.any(first => first.block == run.block) {
      rejected += 15
    } else {
      firsts.push(run)
      counted += 15
    }
  }

  (counted, repeated, rejected)
}

test "every route agrees with a plain list of the standing logs' first readings" (
  actions: Actions,
) {
  with_server(() => {
    var standing = List<(Text, Runs)>(), withdrawn = List<(Text, Reply)>(), firsts = List<Run>()
    for action in actions {
      match action {
        :send(runs) => {
          reply = upload(runs.map(run => run.lines()).join(""))
          expect tally_of(reply) == add_firsts(edit firsts, runs)
          standing.push((reply.text_at("id"), runs))
        }
        :withdraw(pick) => {
          if standing.is_empty() { continue }
          (id, _) = standing.remove(pick % standing.size)
          withdrawn.push((id, report_on(id)))
          earlier = replace(edit firsts, [])
          for (_, runs) in standing { _ = add_firsts(edit firsts, runs) }

          removed = 15 * earlier.count(run => not firsts.has(run))
          added = 15 * firsts.count(run => not earlier.has(run))
          kept = tally_now(id).0 - removed
          expect withdraw(id) == (removed, kept, added)
        }
        :lose_power => {
          power_loss()
          start([])
        }
      }

      expect_figures(firsts)
      for male_percent in [0, 50, 80, 100] { expect_mix(firsts, male_percent) }
    }

    var replayed = List<Run>()
    for (id, runs) in standing {
      tally = add_firsts(edit replayed, runs)
      expect tally_now(id) == tally and report_on(id).int_at("rejections.size") == tally.2
    }

    for (id, before) in withdrawn {
      now = report_on(id)
      for key in [
        "upload.counted", "upload.repeated", "upload.rejected", "categories", "rejections",
      ] {
        expect now.json_at(key) == before.json_at(key)
      }
    }
  })
}
