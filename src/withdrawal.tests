import ./category { Category }
import ./fixtures { header, upload_of }
import ./state { Rejection, Tally }

fn send(edit state: State, id: Str, readings: Str) {
  tally = counting.count_lines(edit state, id, scale_log.parse(header + readings))
  state.uploads.insert(id, upload_of(tally))
}

fn take_back(edit state: State, id: Str) -> WeighingChanges {
  withdraw(edit state, id, "bo", Moment.epoch(), "Faulty scale")
}

test "an upload's own repeats and clashes don't take the place of its weighings" {
  var state = State {}
  send(edit state, "a", "G1,1,M,80.0\nG1,1,M,80.0\nG1,1,M,90.0")
  expect take_back(edit state, "a") == WeighingChanges { removed: 1 }
  expect state.sample(:adult_male).count == 0
  expect state.uploads.get("a")?.tally == Tally { counted: 1, repeated: 1, rejected: 1 }
}

test "the earliest line of the earliest upload takes a number, even past line 9" {
  var state = State {}
  send(edit state, "a", "G1,1,M,80.0")
  send(edit state, "b", "\n".repeat(7) + "G1,1,F,80.0\ng1,01,M,80.0\nG1,1,F,80.0")
  send(edit state, "c", "G1,1,M,80.0")
  expect take_back(edit state, "a") == WeighingChanges { removed: 1, added: 1 }
  expect state.sample(:adult_male).count == 0 and state.sample(:adult_female).count == 1
  expect state.uploads.get("b")?.tally == Tally { counted: 1, repeated: 1, rejected: 1 }
  expect state.rejections.all().keys() == [("b", 10), ("c", 2)]
  expect state.rejections.get(("b", 10))
    == Rejection { text: "g1,01,M,80.0", reason: :number_taken }
}

test "an unknown upload can't be withdrawn, and nor can one that already was" {
  var state = State {}
  send(edit state, "a", "")
  expect take_back(edit state, "b") fails :unknown_upload
  expect take_back(edit state, "a") == WeighingChanges {}
  expect take_back(edit state, "a") fails :already_withdrawn
}

// There are few scales, numbers and masses, so that readings often meet. The last mass is too
// heavy.
type Few = Int where 0 <= it <= 2
data Drawn { is_g2: Bool, number: Few, is_child: Bool, kg: Few }
type Step = send(List<Drawn>) | withdraw(u8)

fn Drawn.text(self) -> Text {
  "G{1 + Int(@is_g2)},{@number},{if @is_child { "C" } else { "M" }},{[40, 50, 400][@kg]}.0"
}

// All that a reader can see of an upload.
fn seen_of(state: State, id: Str) -> (Tally?, List<state.Subtotal>, List<(LineKey, Rejection)>) {
  (state.uploads.get(id)?.tally, state.subtotals(id), state.rejections.all().under(id).to_list())
}

fn counted_in(state: State) -> List<(ReadingKey, Category, Int)> {
  state.weighings.all().to_list().map(((key, weighing)) => (key, weighing.category, weighing.mass))
}

test "the survey is always what the standing uploads alone would have made it" (steps: List<Step>) {
  var state = State {}, standing = List<(Text, Text)>(), withdrawn = List<(Text, State)>()
  for at, step in steps {
    match step {
      :send(log) => {
        (id, readings) = (at.zero_pad(4), log.map(drawn => drawn.text()).join("\n"))
        send(edit state, id, readings)
        standing.push((id, readings))
      }
      :withdraw(pick) => {
        if standing.is_empty() { continue }
        (id, _) = standing.remove(Int(pick) % standing.size)
        before = copy state
        changes = take_back(edit state, id)
        (was, now) = (counted_in(before), counted_in(state))
        own = was.filter(counted => before.weighings.get(counted.0)?.upload_id == id)
        expect changes == WeighingChanges {
          removed: own.count(counted => not now.has(counted)),
          kept: own.count(counted => now.has(counted)),
          added: now.count(counted => not was.has(counted)),
        }

        withdrawn.push((id, before))
      }
    }

    var alone = State {}
    for (id, readings) in standing { send(edit alone, id, readings) }
    expect state.weighings.all().to_list() == alone.weighings.all().to_list()
    expect state.contenders.all().to_list() == alone.contenders.all().to_list()
    for kind in Category.all {
      (totals, expected) = (state.sample(kind), alone.sample(kind))
      expect totals.count == expected.count and totals.sum == expected.sum
      expect totals.sum_of_squares == expected.sum_of_squares
    }

    for (id, _) in standing { expect seen_of(state, id) == seen_of(alone, id) }
    for (id, before) in withdrawn { expect seen_of(state, id) == seen_of(before, id) }
  }
}
