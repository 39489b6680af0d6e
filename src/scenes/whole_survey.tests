// Draws uploads, withdrawals and power failures, and compares every route with a plain model.
import server/scenarios { Reply, anonymous, power_loss, start }
import ../main { with_server }
import ./helpers {
  expect_adults, expect_adults_refused, readings, report_on, tally_now, tally_of, upload, withdraw,
}

with scenarios

// The proofs stop at the figures, so this follows them into the JSON and the sheet. A run is 15
// readings of one mass under consecutive numbers, so that a few runs repeat, clash or publish.
type Few = Int where 0 <= it <= 3
type Kind = man | woman | bag
data Run { block: Few, kind: Kind, mass: Few }
type Runs = List<Run> where it.size <= 4
type Action = send(Runs) | withdraw(Few) | lose_power
type Actions = List<Action> where it.size <= 7

// The last mass of each kind is just outside its plausible range.
fn Run.tenths(self) -> Int {
  match @kind {
    :man => [800, 801, 950, 299][@mass]
    :woman => [700, 701, 850, 299][@mass]
    :bag => [70, 71, 95, 301][@mass]
  }
}

fn Run.lines(self) -> Text {
  mass = "{@tenths() / 10}.{@tenths() % 10}"
  readings(@block * 15, @block * 15 + 14, ["M", "F", "B"][Int(@kind)], [mass])
}

// A category's count, mean, required size, number still needed and mass, by the textbook.
fn textbook_figures(runs: [Run]) -> List<Text> {
  if runs.is_empty() { return ["0", "null", "30", "30", "null"] }
  (count, sum) = (15 * runs.size, runs.sum(run => run.tenths()))
  mean = F64(sum) / F64(runs.size)
  variance = 15.0 * runs.sum(run => (F64(run.tenths()) - mean).powi(2)) / F64(count - 1)
  required = max(((1.96 / (0.01 * mean)).powi(2) * variance).ceil().to_int_clamped(0, 1 << 30), 30)
  mass = if count >= required { "{(mean / 10.0).ceil()}" } else { "null" }
  shown_mean = ((mean * 10.0).round() / 100.0).to_fixed(2)
  ["{count}", shown_mean, "{required}", "{max(required - count, 0)}", mass]
}

fn expect_figures(firsts: [Run]) {
  (list, sheet) = (anonymous().get("/categories"), anonymous().get("/categories.csv"))
  for (at, name, kind) in [
    (0, "adult_male", Kind.man),
    (1, "adult_female", Kind.woman),
    (3, "carry_on_bag", Kind.bag),
  ] {
    figures = textbook_figures(firsts.filter(run => run.kind == kind))
    expect ["count", "mean_kg", "required", "still_needed", "standard_mass_kg"].map(
      key => list.json_at("categories.{at}.{key}")
    ) == figures
    expect sheet.body.lines()[at + 1] == "{name},{figures.join(",").replace("null", "")}"

    reply = anonymous().get("/categories/{name}/standard-mass")
    if figures[4] == "null" {
      expect reply.status() == 409 and reply.json_at("still_needed") == figures[3]
    } else {
      expect reply.status() == 200 and reply.json_at("standard_mass_kg") == figures[4]
    }
  }
}

// A category has up to four runs, so its mean is a whole number of 120ths of a kilogram.
fn expect_mix(firsts: [Run], male_percent: Int) {
  var exact: Int? = 0, still_needed = 0  // The mean is in 12,000ths of a kilogram.
  for (kind, percent) in [(Kind.man, male_percent), (Kind.woman, 100 - male_percent)] {
    if percent == 0 { continue }
    runs = firsts.filter(run => run.kind == kind)
    still_needed += textbook_figures(runs)[3].to_int() else panic("it's a number")
    exact = if exact is some(so_far) and not runs.is_empty() {
      some(so_far + percent * 12 * runs.sum(run => run.tenths()) / runs.size)
    } else {
      none
    }
  }

  mean = exact else return expect_adults_refused(male_percent, "null", still_needed)
  shown = (F64((mean + 60) / 120) / 100.0).to_fixed(2)
  if still_needed > 0 {
    return expect_adults_refused(male_percent, shown, still_needed)
  }

  expect_adults(male_percent, shown, mean.ceil_div(12_000))
}

// Adds a log's first readings to the list, and returns the tally that it should get.
fn add_firsts(edit firsts: List<Run>, runs: [Run]) -> (Int, Int, Int) {
  var counted = 0, repeated = 0, rejected = 0
  for run in runs {
    if firsts.has(run) {
      repeated += 15
    } else if run.mass == 3 or firsts.any(first => first.block == run.block) {
      rejected += 15
    } else {
      firsts.push(run)
      counted += 15
    }
  }

  (counted, repeated, rejected)
}

test "every route agrees with a plain list of the standing logs' first readings" (
  actions: Actions,
) {
  with_server(() => {
    var standing = List<(Text, Runs)>(), withdrawn = List<(Text, Reply)>(), firsts = List<Run>()
    for action in actions {
      match action {
        :send(runs) => {
          reply = upload(runs.map(run => run.lines()).join(""))
          expect tally_of(reply) == add_firsts(edit firsts, runs)
          standing.push((reply.text_at("id"), runs))
        }
        :withdraw(pick) => {
          if standing.is_empty() { continue }
          (id, _) = standing.remove(pick % standing.size)
          withdrawn.push((id, report_on(id)))
          earlier = replace(edit firsts, [])
          for (_, runs) in standing { _ = add_firsts(edit firsts, runs) }

          removed = 15 * earlier.count(run => not firsts.has(run))
          added = 15 * firsts.count(run => not earlier.has(run))
          kept = tally_now(id).0 - removed
          expect withdraw(id) == (removed, kept, added)
        }
        :lose_power => {
          power_loss()
          start([])
        }
      }

      expect_figures(firsts)
      for male_percent in [0, 50, 80, 100] { expect_mix(firsts, male_percent) }
    }

    var replayed = List<Run>()
    for (id, runs) in standing {
      tally = add_firsts(edit replayed, runs)
      expect tally_now(id) == tally and report_on(id).int_at("rejections.size") == tally.2
    }

    for (id, before) in withdrawn {
      now = report_on(id)
      for key in [
        "upload.counted", "upload.repeated", "upload.rejected", "categories", "rejections",
      ] {
        expect now.json_at(key) == before.json_at(key)
      }
    }
  })
}
