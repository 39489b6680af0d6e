// These tests break each rule in `State.rules` on purpose. The routes never do, so nothing else
// would notice if a rule were weakened.
import ./fixtures { upload_of }

// Adds an upload with one child of 30 kg, one rejected line and one repeat.
fn add_upload(edit state: State, id: Str, number: Int, scale: scale_log.Scale = "G1") {
  state.uploads.insert(id, upload_of(Tally { counted: 1, repeated: 1, rejected: 1 }))
  reading = Reading { scale, number, category: :child, mass: 300 }
  state.contenders.insert((id, 4), Contender { text: "{scale},{number},C,30.0", reading })
  state.weighings.insert((scale, number), Weighing { category: :child, mass: 300, upload_id: id })
  state.rejections.insert((id, 3), Rejection { text: "?", reason: :malformed_line })
  state.samples.put("child", state.sample(:child).adding(300))
}

// Returns the rule that's broken by a change which adds a second upload and then makes this edit.
fn rule_broken_by(make_edit: fn(edit State) fails sample.SampleFull) -> Text? {
  var before = State {}
  add_upload(edit before, "a", 1)
  var after = copy before, tx = saved_state.fake_tx("ann", Moment.epoch())
  add_upload(edit after, "b", 2)
  make_edit(edit after)
  saved_state.run_rules(before, after, edit tx)
  tx.broken_rule.map(broken => "{broken}")
}

test "an honest upload breaks no rule" {
  expect rule_broken_by(_ => {}) is none
}

test "only a withdrawal edits or removes what's recorded" {
  rule = "only a withdrawal edits or removes what's recorded"
  expect rule_broken_by(state => state.contenders.remove(("a", 4))) == rule
  expect rule_broken_by(state => state.weighings.remove(("G1", 1))) == rule
  expect rule_broken_by(state => state.rejections.remove(("a", 3))) == rule
  expect rule_broken_by(state => state.uploads.put("a", upload_of(Tally {}))) == rule
}

test "each category's sample adds up its own weighings" {
  rule = "each category's sample adds up its own weighings"

  // The two weighings are 300 and 300. The second pair differs only in its squares.
  (first, second) = each((300, 301), (299, 301))
  wrong = Sample.empty().adding(first).adding(second)
  expect rule_broken_by(state => state.samples.put("child", wrong)) == rule
  expect rule_broken_by(state => state.samples.put("adult_male", state.sample(:child))) == rule
}

test "an upload's tally matches what was saved" {
  rule = "an upload's tally matches what was saved"
  expect rule_broken_by(state => state.rejections.remove(("b", 3))) == rule
  expect rule_broken_by(state => state.uploads.put("b", upload_of(Tally { rejected: 1 }))) == rule

  // A line that's listed under no upload would never be seen.
  stray = Rejection { text: "?", reason: :malformed_line }
  expect rule_broken_by(state => state.rejections.insert(("nobody", 2), stray)) == rule
}

test "an upload's rejected lines are listed under it" {
  expect rule_broken_by(state => {
    state.rejections.remove(("b", 3))
    state.rejections.insert(("a", 4), Rejection { text: "?", reason: :malformed_line })
  }) == "an upload's rejected lines are listed under it"
}

test "an upload's weighings are counted under it while it stands" {
  misplaced = Weighing { category: :child, mass: 300, upload_id: "a" }
  expect rule_broken_by(state => state.weighings.put(("G1", 2), misplaced))
    == "an upload's weighings are counted under it while it stands"
}

// Returns the rule that's broken by adding an upload from each of the `added` scales.
fn rule_broken_by_scales(known: [scale_log.Scale], added: [scale_log.Scale]) -> Text? {
  var before = State {}
  for scale in known { add_upload(edit before, "a{scale}", 1, scale) }
  var after = copy before, tx = saved_state.fake_tx("ann", Moment.epoch())
  for scale in added { add_upload(edit after, "b{scale}", 2, scale) }
  saved_state.run_rules(before, after, edit tx)
  tx.broken_rule.map(broken => "{broken}")
}

test "a new scale's name has no look-alike" {
  rule = "a new scale's name has no look-alike"
  expect rule_broken_by_scales(["007"], ["7"]) == rule
  expect rule_broken_by_scales([], ["0", "00"]) == rule
  expect rule_broken_by_scales(["007", "7"], ["07"]) == rule
  expect rule_broken_by_scales(["007", "7", "0G"], ["007", "7", "70", "G", "G7"]) is none
}

// Withdraws an upload that `add_upload` made.
fn withdraw(edit state: State, id: Str, number: Int) {
  withdrawal = Withdrawal {
    by: "bo",
    at: Moment.epoch(),
    reason: "Faulty",
    subtotals: state.subtotals(id),
  }

  expect state.uploads.update(id, upload => { upload.withdrawal = withdrawal })
  state.withdrawal_count += 1
  state.weighings.remove(("G1", number))
  state.contenders.remove((id, 4))
  state.samples.put("child", state.sample(:child).without(300))
}

// Upload a was withdrawn earlier, and c stands. The change withdraws b, and then makes this edit.
fn rule_broken_in_withdrawal(make_edit: fn(edit State)) -> Text? {
  var before = State {}
  for number, id in ["a", "b", "c"] { add_upload(edit before, id, number) }
  withdraw(edit before, "a", 0)
  var after = copy before, tx = saved_state.fake_tx("bo", Moment.epoch())
  withdraw(edit after, "b", 1)
  make_edit(edit after)
  saved_state.run_rules(before, after, edit tx)
  tx.broken_rule.map(broken => "{broken}")
}

test "an honest withdrawal breaks no rule" {
  expect rule_broken_in_withdrawal(_ => {}) is none
}

test "each withdrawal is counted" {
  rule = "each withdrawal is counted"
  expect rule_broken_by(state => state.withdrawal_count += 1) == rule
  expect rule_broken_in_withdrawal(state => state.withdrawal_count -= 1) == rule
}

test "a standing upload keeps its weighings" {
  expect rule_broken_in_withdrawal(state => state.weighings.remove(("G1", 2)))
    == "a standing upload keeps its weighings"
}

test "an upload and its withdrawal stay on record" {
  rule = "an upload and its withdrawal stay on record"
  expect rule_broken_in_withdrawal(state => state.uploads.remove("c")) == rule

  forgery = each(0..6)
  expect rule_broken_in_withdrawal(state => {
    _ = match forgery {
      0 => state.uploads.update("a", it => {
        it.withdrawal = it.withdrawal.map(was => Withdrawal { ..was, reason: "Other" })
      })
      1 => state.uploads.update("a", it => { it.tally = Tally { counted: 2, rejected: 1 } })
      2 => state.uploads.update("b", it => { it.tally = Tally { counted: 2, rejected: 1 } })
      3 => state.uploads.update("c", it => { it.tally.repeated = 0 })
      4 => state.uploads.update("c", it => { it.source.season = :summer })
      else => state.uploads.update("c", it => { it.file_name = "g2.csv" })
    }
  }) == rule
}

test "only a standing upload's contenders are relisted" {
  rule = "only a standing upload's contenders are relisted"
  clash = Rejection { text: "?", reason: :number_taken }
  for id in ["a", "b", "c"] {
    expect rule_broken_in_withdrawal(state => state.rejections.remove((id, 3))) == rule
  }

  for id in ["a", "b"] {
    expect rule_broken_in_withdrawal(state => state.rejections.insert((id, 4), clash)) == rule
  }
}
