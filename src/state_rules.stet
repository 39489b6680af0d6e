// The rules that every change to the stored data follows.
part of state

pub State is saved_state.Stored {
  // This runs after every change. If a rule is broken, nothing is saved.
  //
  // `guard_rule` and `keeps_rule` both check a rule as the server runs. `keeps_rule` also gives its
  // answer to a `proved require`, so that it's proved that no route can break that rule.
  fn rules(before: State, after: State, edit tx: Tx) {
    // A new table won't compile until it's listed here.
    State {
      uploads: _,
      weighings: _,
      contenders: _,
      rejections: _,
      samples: _,
      withdrawal_count: _,
    } = after

    // These five are proved just as they're written.
    counted = tx.keeps_rule("each withdrawal is counted", withdrawals_are_counted(before, after))
    proved require counted

    unedited = tx.keeps_rule(
      "only a withdrawal edits or removes what's recorded",
      only_withdrawals_edit(before, after),
    )
    proved require unedited

    kept = tx.keeps_rule("a standing upload keeps its weighings", weighings_stay(before, after))
    proved require kept

    on_record =
      tx.keeps_rule("an upload and its withdrawal stay on record", uploads_stay(before, after))
    proved require on_record

    still_listed = tx.keeps_rule(
      "only a standing upload's contenders are relisted",
      rejections_stay(before, after),
    )
    proved require still_listed

    // These two are proved in a second form, which a withdrawal's loops can carry as an invariant.
    tx.guard_rule("each category's sample adds up its own weighings", samples_match(before, after))
    tx.guard_rule("an upload's tally matches what was saved", tallies_match(before, after))
    if not tx.skips_proof {
      proved require samples_follow(before, after)
      proved require tallies_follow(before, after, 0)
    }

    // These three count the rows under a key. They aren't proved, and are only checked here.
    tx.guard_rule(
      "an upload's rejected lines are listed under it",
      rejections_are_listed(before, after),
    )
    tx.guard_rule(
      "an upload's weighings are counted under it while it stands",
      weighings_are_counted(before, after),
    )
    tx.guard_rule("a new scale's name has no look-alike", scales_are_distinct(before, after))
  }
}

// `withdrawal_count` moves by the number of uploads that were withdrawn.
fn withdrawals_are_counted(before: State, after: State) -> Bool {
  after.uploads.total_change(before.uploads, upload => Int(upload.is_withdrawn()))
    == i128(after.withdrawal_count) - i128(before.withdrawal_count)
}

// Any other change only adds rows, apart from moving the samples' totals.
fn only_withdrawals_edit(before: State, after: State) -> Bool {
  after.withdrawal_count > before.withdrawal_count
    or (after.weighings.all_old_rows(before.weighings, _ => false)
      and after.contenders.all_old_rows(before.contenders, _ => false)
      and after.rejections.all_old_rows(before.rejections, _ => false)
      and after.uploads.all_old_rows(before.uploads, _ => false))
}

// Only a withdrawn upload's weighings may change or go, since a weighing's row is what stops its
// number from being counted again.
fn weighings_stay(before: State, after: State) -> Bool {
  after.weighings.all_old_rows(before.weighings, it => after.is_withdrawn(it.upload_id))
}

// No upload is removed, and a withdrawn one never changes.
fn uploads_stay(before: State, after: State) -> Bool {
  after.uploads.all_changes(before.uploads, (_, was, now) => {
    earlier = was else return true
    now is some(later) and earlier.may_become(later)
  })
}

// Only a standing upload's contenders may leave its list of rejected lines, and a withdrawn
// upload's list never changes. An older upload has no contenders, so its lines stay.
fn rejections_stay(before: State, after: State) -> Bool {
  after.rejections.all_changes(before.rejections, (place, was, _) => {
    not after.is_withdrawn(place.0) and (was is none or before.contenders.has(place))
  })
}

// Each category's three totals move with its weighings.
fn samples_match(before: State, after: State) -> Bool {
  adds_up(before, after, _ => 1, totals => totals.count)
    and adds_up(before, after, weighing => weighing.mass, totals => totals.sum)
    and adds_up(before, after, it => it.mass * it.mass, totals => totals.sum_of_squares)
}

// Whether each category's `total` moved by as much as the `amount`s of its weighings did.
inline fn adds_up(
  before: State,
  after: State,
  amount: fn(Weighing) -> Int,
  total: fn(Sample) -> Int,
) -> Bool {
  after.weighings.totals_match(
    before.weighings,
    weighing => weighing.category.name,
    amount,
    after.samples,
    before.samples,
    total,
  )
}

// `samples_match` again, in its form for proofs.
pub spec fn samples_follow(before: State, after: State) -> Bool {
  every name: Text {
    (was, now) = (before.samples.row(name), after.samples.row(name))
    count = after.weighings.sum_change(before.weighings, it => part_in(name, it, 1))
    sum = after.weighings.sum_change(before.weighings, it => part_in(name, it, it.mass))
    squares =
      after.weighings.sum_change(before.weighings, it => part_in(name, it, it.mass * it.mass))
    count == (now?.count else 0) - (was?.count else 0)
      and sum == (now?.sum else 0) - (was?.sum else 0)
      and squares == (now?.sum_of_squares else 0) - (was?.sum_of_squares else 0)
  }
}

spec fn part_in(category_name: Str, weighing: Weighing, amount: Int) -> Int {
  if weighing.category.name == category_name { amount } else { 0 }
}

// Over all uploads, the counted and the rejected readings move with their rows.
fn tallies_match(before: State, after: State) -> Bool {
  after.uploads.total_change(before.uploads, upload => upload.counted_now())
      == after.weighings.total_change(before.weighings, _ => 1)
    and after.uploads.total_change(before.uploads, upload => upload.tally.rejected)
      == after.rejections.total_change(before.rejections, _ => 1)
}

// `tallies_match` again, in its form for proofs. A withdrawal stops counting its upload's tally
// before it removes the weighings, so a part of one may remove `removed` weighings with no change
// to a tally.
pub spec fn tallies_follow(before: State, after: State, removed: Int) -> Bool {
  after.weighings.sum_change(before.weighings, _ => 1) is some(weighings)
    and after.rejections.sum_change(before.rejections, _ => 1) is some(rejections)
    and after.uploads.sum_change(before.uploads, it => it.counted_now()) == weighings + removed
    and after.uploads.sum_change(before.uploads, it => it.tally.rejected) == rejections
}

// Each upload that changed has as many rejected lines under it as its tally says.
fn rejections_are_listed(before: State, after: State) -> Bool {
  after.uploads.all_changes(before.uploads, (id, _, upload) => {
    upload?.tally.rejected == after.rejections.count_under(id)
  })
}

// Likewise for its weighings, of which a withdrawn upload has none.
fn weighings_are_counted(before: State, after: State) -> Bool {
  after.uploads.all_changes(before.uploads, (id, _, upload) => {
    upload?.counted_now()
      == Category.all.sum(kind => { after.weighings.count_by(it => it.subtotal, (id, kind.name)) })
  })
}

// No scale gets its first weighing while a look-alike has one. Older data may have both already.
fn scales_are_distinct(before: State, after: State) -> Bool {
  // Counting is slow beside many edits, so a scale that has passed isn't counted again. One that
  // fails isn't noted, and so fails again when `all_changes` tries its row a second time.
  var passed = Set<Text>()
  after.weighings.all_changes(before.weighings, ((scale, _), _, _) => {
    if passed.has(scale) { return true }
    if is_new_look_alike(before, after, scale) { return false }
    passed.add(scale)
    true
  })
}

fn is_new_look_alike(before: State, after: State, scale: Str) -> Bool {
  digits = scale_log.bare_digits(scale) else return false
  before.weighings.count_under(scale) == 0
    and after.weighings.count_by(it => it.digits, digits) != after.weighings.count_under(scale)
}
