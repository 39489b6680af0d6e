// These tests break each rule in `State.rules` on purpose. The routes never do, so nothing else
// would notice if a rule were weakened.

fn upload_of(tally: Tally) -> Upload {
  source = Source {
    lead: "ann",
    at: Moment.epoch(),
    station: "OSL",
    season: :winter,
    route_type: :domestic,
  }

  Upload { source, file_name: "g1.csv", tally }
}

// Adds an upload with one child of 30 kg and one rejected line.
fn add_upload(edit state: State, id: Str, number: Int) {
  state.uploads.insert(id, upload_of(Tally { counted: 1, rejected: 1 }))
  state.weighings.insert(("G1", number), Weighing { category: :child, mass: 300, upload_id: id })
  state.rejections.insert((id, 3), Rejection { text: "?", reason: :malformed_line })
  state.samples.put("child", state.sample(:child).adding(300))
}

// Returns the rule that's broken by a change which adds a second upload and then makes this edit.
fn rule_broken_by(make_edit: fn(edit State) fails sample.SampleFull) -> Text? {
  var before = State {}
  add_upload(edit before, "a", 1)
  var after = copy before, tx = saved_state.fake_tx("ann", Moment.epoch())
  add_upload(edit after, "b", 2)
  make_edit(edit after)
  saved_state.run_rules(before, after, edit tx)
  tx.broken_rule.map(broken => "{broken}")
}

test "an honest upload breaks no rule" {
  expect rule_broken_by(_ => {}) is none
}

test "what's recorded is never edited or removed" {
  rule = "what's recorded is never edited or removed"
  expect rule_broken_by(state => state.weighings.remove(("G1", 1))) == rule
  expect rule_broken_by(state => state.rejections.remove(("a", 3))) == rule
  expect rule_broken_by(state => state.uploads.put("a", upload_of(Tally {}))) == rule
}

test "each category's sample adds up its own weighings" {
  rule = "each category's sample adds up its own weighings"

  // The two weighings are 300 and 300. The second pair differs only in its squares.
  (first, second) = each((300, 301), (299, 301))
  wrong = Sample.empty().adding(first).adding(second)
  expect rule_broken_by(state => state.samples.put("child", wrong)) == rule
  expect rule_broken_by(state => state.samples.put("adult_male", state.sample(:child))) == rule
}

test "an upload's tally matches what was saved" {
  rule = "an upload's tally matches what was saved"
  expect rule_broken_by(state => state.rejections.remove(("b", 3))) == rule
  expect rule_broken_by(state => state.uploads.put("b", upload_of(Tally { rejected: 1 }))) == rule

  // A line that's listed under no upload would never be seen.
  stray = Rejection { text: "?", reason: :malformed_line }
  expect rule_broken_by(state => state.rejections.insert(("nobody", 2), stray)) == rule
}

test "an upload's rejected lines are listed under it" {
  expect rule_broken_by(state => {
    state.rejections.remove(("b", 3))
    state.rejections.insert(("a", 4), Rejection { text: "?", reason: :malformed_line })
  }) == "an upload's rejected lines are listed under it"
}
