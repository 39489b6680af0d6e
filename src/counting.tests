import ./fixtures { header }

fn count(edit state: State, upload_id: Str, readings: Str) -> Tally {
  count_lines(edit state, upload_id, scale_log.parse(header + readings))
}

test "a reading is counted once, whether it comes again in its own log or in another" {
  var state = State {}
  expect count(edit state, "a", "G1,1,M,80.0\ng1,01,M,80.0") == Tally { counted: 1, repeated: 1 }
  expect count(edit state, "b", "G1,1,M,80.0\nG1,2,M,90.0") == Tally { counted: 1, repeated: 1 }
  expect state.sample(:adult_male).count == 2 and state.sample(:adult_male).sum == 1_700
}

test "each scale has its own numbers" {
  var state = State {}
  expect count(edit state, "a", "G1,11,M,80.0\nG2,11,M,80.0\nG11,1,M,80.0") == Tally { counted: 3 }
}

test "a number that comes again with another mass or category is rejected, and the first stands" {
  var state = State {}
  expect count(edit state, "a", "G1,1,M,80.0\nG1,1,M,80.1\nG1,1,F,80.0")
    == Tally { counted: 1, rejected: 2 }
  expect state.rejections.get(("a", 3)) == Rejection { text: "G1,1,M,80.1", reason: :number_taken }
  expect state.sample(:adult_male).sum == 800 and state.sample(:adult_female).count == 0
}

test "a rejected reading can be corrected in a later log, and stays on the list" {
  var state = State {}
  expect count(edit state, "a", "G1,1,B,80.0") == Tally { rejected: 1 }
  expect count(edit state, "b", "G1,1,M,80.0") == Tally { counted: 1 }
  expect state.rejections.get(("a", 2))?.reason == :too_heavy
}

test "a repeat and a line whose number is taken are kept as they were written, and no other is" {
  var state = State {}
  _ = count(edit state, "a", "G1,1,M,80.0\ng1,01,M,80.0\nG1,1,M,800.0\nG1,2,M,80.0\nG1,2,F,60.0")
  expect state.contenders.all().keys() == [("a", 3), ("a", 6)]
  expect state.contenders.get(("a", 3))?.text == "g1,01,M,80.0"
  expect state.contenders.get(("a", 6))?.reading
    == Reading { scale: "G1", number: 2, category: :adult_female, mass: 600 }
}

// There are few scales, numbers and masses, so that readings often meet.
type Few = Int where 0 <= it <= 2
data Drawn { scale: Few, number: Few, category: Category, kg: Few }

test "any logs give the figures of a plain list of first readings" (logs: List<List<Drawn>>) {
  var state = State {}, firsts = List<Drawn>()
  for at, log in logs {
    var text = "", expected = Tally {}
    for drawn in log {
      kg = [10, 30, 150][drawn.kg]
      text.add("G{drawn.scale},{drawn.number},{drawn.category.code},{kg}.0\n")
      is_plausible = match drawn.category {
        :adult_male | :adult_female => kg != 10
        :child | :carry_on_bag => kg != 150
      }

      if firsts.has(drawn) {
        expected.repeated += 1
      } else if not is_plausible
          or firsts.any(first => first.scale == drawn.scale and first.number == drawn.number) {
        expected.rejected += 1
      } else {
        firsts.push(drawn)
        expected.counted += 1
      }
    }

    expect count(edit state, "{at}", text) == expected
    expect state.rejections.count_under("{at}") == expected.rejected
  }

  for kind in Category.all {
    masses =
      firsts.filter(first => first.category == kind).map(first => [100, 300, 1_500][first.kg])
    totals = state.sample(kind)
    expect totals.count == masses.size and totals.sum == masses.sum()
    expect totals.sum_of_squares == masses.sum(mass => mass * mass)
  }
}

// A log that's copied while its scale is writing may end anywhere. Reading 12 mustn't then be
// counted as reading 1 too, nor a "carry_on_bag" as a "c", which is a child.
test "a log that's cut short and then sent whole counts each weighing once, as it was taken" {
  var columns = [
    ("scale", "G12"),
    ("reading", "12"),
    ("category", "carry_on_bag"),
    ("mass_kg", "12.4"),
    ("note", "late"),
  ]
  columns.swap(each(0..5), 4)
  names = columns.map(column => column.0).join(",")
  line = columns.map(column => column.1).join(",")

  var state = State {}
  cut = line.first_bytes(each(1..=line.size))
  _ = count_lines(edit state, "cut", scale_log.parse("{names}\n{cut}"))
  _ = count_lines(edit state, "whole", scale_log.parse("{names}\n{line}\n"))
  expect Category.all.map(kind => state.sample(kind).sum) == [0, 0, 0, 124]
}
