// The stored data, and the rules that every change to it follows.
import json { Json }
import server/saved_state { Tx }
import server/store
import ./category { Category, Tenths }
import ./sample { MeanKg, Sample }
import ./scale_log { Reading, RejectionReason }

pub type Season = summer | winter
pub type RouteType = domestic | regional | intercontinental | charter

// An airport's IATA or ICAO code.
pub type Station = Text where 3 <= it.size <= 4, it.bytes.all(byte => byte is 'A'..='Z' | '0'..='9')

// Who uploaded a log, and what they entered on the form.
pub data Source { lead: Text, at: Moment, station: Station, season: Season, route_type: RouteType }

// What became of a log's readings. A repeat is one that had already been counted.
pub data Tally { counted: Size = 0, repeated: Size = 0, rejected: Size = 0 }

fn Tally.lines(self) -> Int { @counted + @repeated + @rejected }

// The weighings that are counted under one upload, in one category.
pub data Subtotal { category: Category, count: Int, mean_kg: MeanKg? }
pub Subtotal is Json { writes_null = true }

// A lead's reason for withdrawing an upload.
pub type WithdrawalReason = Text where 1 <= it.char_count() <= 500

// `subtotals` are the upload's from just before, since its weighings are gone.
pub data Withdrawal { by: Text, at: Moment, reason: WithdrawalReason, subtotals: List<Subtotal> }
pub Withdrawal is store.Row { subtotals as "shares" }

// An upload is *standing* until it's withdrawn.
pub data Upload { source: Source, file_name: Text, tally: Tally, withdrawal: Withdrawal? = none }

pub fn Upload.is_withdrawn(self) -> Bool { @withdrawal is not none }

pub fn Upload.counted_now(self) -> Size {
  if @is_withdrawn() { 0 } else { @tally.counted }
}

// A standing upload may have its lines judged again, or be withdrawn as it is.
pub fn Upload.may_become(self, later: Upload) -> Bool {
  not @is_withdrawn()
    and later.source == @source
    and later.file_name == @file_name
    and later.tally.lines() == @tally.lines()
    and (later.tally == @tally or not later.is_withdrawn())
}

// A reading is known by its scale and its number.
pub type ReadingKey = (Text, Int)

// A line is known by its upload's id and its line number.
pub type LineKey = (Text, Int)

pub data Weighing { category: Category, mass: Tenths, upload_id: Text }
  where category.is_plausible(mass)

// `subtotal` is an upload's id and a category's name. `digits` brings look-alike scales together.
pub data WeighingIndexes { subtotal: store.Index<(Text, Text)>, digits: store.Index<Text> }

pub WeighingIndexes is store.Indexes<ReadingKey, Weighing> {
  fn add_keys(edit self, key: ReadingKey, weighing: Weighing) {
    @subtotal.add_amount((weighing.upload_id, weighing.category.name), weighing.mass)
    if scale_log.bare_digits(key.0) is some(digits) { @digits.add(digits) }
  }
}

// A valid line whose scale and number were already counted. It's either a repeat, or a *clash*,
// which was rejected as `number_taken`. It's kept whole, since it may take that weighing's place
// after a withdrawal. Older uploads have none.
pub data Contender { text: Text, reading: Reading }

pub data ContenderIndexes { reading: store.Index<ReadingKey> }

pub ContenderIndexes is store.Indexes<LineKey, Contender> {
  fn add_keys(edit self, _key: LineKey, contender: Contender) {
    @reading.add((contender.reading.scale, contender.reading.number))
  }
}

type Weighings = store.Table<ReadingKey, Weighing, store.InMemory, WeighingIndexes>
pub type Contenders = store.Table<LineKey, Contender, store.InMemory, ContenderIndexes>

pub data Rejection { text: Text, reason: RejectionReason }

pub type State {
  pub uploads: store.Table<Text, Upload> = store.Table(),  // by id, oldest first
  pub weighings: Weighings = store.Table(),
  pub contenders: Contenders = store.Table(),
  pub rejections: store.Table<LineKey, Rejection> = store.Table(),
  pub samples: store.Table<Text, Sample> = store.Table(),  // by the category's name
  pub withdrawal_count: Size = 0,
}

pub State is store.Tables { contenders as "duplicates" }

pub const database = saved_state.Database<State>.new()

pub fn State.sample(self, category: Category) -> Sample {
  claim if @samples.row(category.name) is some(saved) { result == saved } else { result.count == 0 }

  @samples.get(category.name) else Sample.empty()  // It has no row until its first weighing.
}

pub fn State.is_withdrawn(self, upload_id: Str) -> Bool {
  @uploads.get(upload_id)?.withdrawal is not none
}

// What's counted under an upload, in each category, or what was until it was withdrawn.
pub fn State.subtotals(self, upload_id: Str) -> List<Subtotal> {
  if @uploads.get(upload_id)?.withdrawal is some(withdrawal) { return withdrawal.subtotals }
  Category.all.map(kind => {
    count = @weighings.count_by(it => it.subtotal, (upload_id, kind.name))
    sum = @weighings.sum_by(it => it.subtotal, (upload_id, kind.name))
    Subtotal { category: kind, count, mean_kg: sample.mean_kg_of(count, sum) }
  })
}

// Whether each category's `total` moved by as much as the `amount`s of its weighings did.
inline fn adds_up(
  before: State,
  after: State,
  amount: fn(Weighing) -> Int,
  total: fn(Sample) -> Int,
) -> Bool {
  after.weighings.totals_match(
    before.weighings,
    weighing => weighing.category.name,
    amount,
    after.samples,
    before.samples,
    total,
  )
}

// The rule on tallies, for proofs. A withdrawal stops counting its upload's tally before it removes
// the weighings, so a part of one may remove `removed` weighings with no change to a tally.
pub spec fn tallies_follow(before: State, after: State, removed: Int) -> Bool {
  after.weighings.sum_change(before.weighings, _ => 1) is some(weighings)
    and after.rejections.sum_change(before.rejections, _ => 1) is some(rejections)
    and after.uploads.sum_change(before.uploads, it => it.counted_now()) == weighings + removed
    and after.uploads.sum_change(before.uploads, it => it.tally.rejected) == rejections
}

// The rule on samples, for proofs.
pub spec fn samples_follow(before: State, after: State) -> Bool {
  every name: Text {
    (was, now) = (before.samples.row(name), after.samples.row(name))
    count = after.weighings.sum_change(before.weighings, it => part_in(name, it, 1))
    sum = after.weighings.sum_change(before.weighings, it => part_in(name, it, it.mass))
    squares =
      after.weighings.sum_change(before.weighings, it => part_in(name, it, it.mass * it.mass))
    count == (now?.count else 0) - (was?.count else 0)
      and sum == (now?.sum else 0) - (was?.sum else 0)
      and squares == (now?.sum_of_squares else 0) - (was?.sum_of_squares else 0)
  }
}

spec fn part_in(category_name: Str, weighing: Weighing, amount: Int) -> Int {
  if weighing.category.name == category_name { amount } else { 0 }
}

pub State is saved_state.Stored {
  // This runs after every change. If a rule is broken, nothing is saved.
  fn rules(before: State, after: State, edit tx: Tx) {
    // A new table won't compile until it's listed here.
    State { uploads, weighings, contenders, rejections, samples: _, withdrawal_count } = after

    withdrawals_match = uploads.total_change(before.uploads, upload => Int(upload.is_withdrawn()))
      == i128(withdrawal_count) - i128(before.withdrawal_count)
    kept_withdrawals_match = tx.keeps_rule("each withdrawal is counted", withdrawals_match)
    proved require kept_withdrawals_match

    only_added_to = withdrawal_count > before.withdrawal_count
      or (weighings.all_old_rows(before.weighings, _ => false)
        and contenders.all_old_rows(before.contenders, _ => false)
        and rejections.all_old_rows(before.rejections, _ => false)
        and uploads.all_old_rows(before.uploads, _ => false))
    kept_only_added_to =
      tx.keeps_rule("only a withdrawal edits or removes what's recorded", only_added_to)
    proved require kept_only_added_to

    // A weighing's row is what stops its number from being counted again.
    weighings_stay =
      weighings.all_old_rows(before.weighings, it => after.is_withdrawn(it.upload_id))
    kept_weighings_stay = tx.keeps_rule("a standing upload keeps its weighings", weighings_stay)
    proved require kept_weighings_stay

    uploads_stay = uploads.all_changes(before.uploads, (_, was, now) => {
      earlier = was else return true
      now is some(later) and earlier.may_become(later)
    })

    kept_uploads_stay = tx.keeps_rule("an upload and its withdrawal stay on record", uploads_stay)
    proved require kept_uploads_stay

    // An older upload has no contenders, so its lines stay.
    lines_stay = rejections.all_changes(before.rejections, (place, was, _) => {
      not after.is_withdrawn(place.0) and (was is none or before.contenders.has(place))
    })

    kept_lines_stay = tx.keeps_rule("only a standing upload's contenders are relisted", lines_stay)
    proved require kept_lines_stay

    samples_match = adds_up(before, after, _ => 1, totals => totals.count)
      and adds_up(before, after, weighing => weighing.mass, totals => totals.sum)
      and adds_up(before, after, it => it.mass * it.mass, totals => totals.sum_of_squares)
    tx.guard_rule("each category's sample adds up its own weighings", samples_match)

    tallies_match = uploads.total_change(before.uploads, upload => upload.counted_now())
        == weighings.total_change(before.weighings, _ => 1)
      and uploads.total_change(before.uploads, upload => upload.tally.rejected)
        == rejections.total_change(before.rejections, _ => 1)
    tx.guard_rule("an upload's tally matches what was saved", tallies_match)

    // Those two are proved in a form that a withdrawal's loops can carry in their invariants.
    if not tx.skips_proof {
      proved require samples_follow(before, after)
      proved require tallies_follow(before, after, 0)
    }

    are_listed = uploads.all_changes(before.uploads, (id, _, upload) => {
      upload?.tally.rejected == rejections.count_under(id)
    })

    tx.guard_rule("an upload's rejected lines are listed under it", are_listed)

    are_counted = uploads.all_changes(before.uploads, (id, _, upload) => {
      upload?.counted_now()
        == Category.all.sum(kind => { weighings.count_by(it => it.subtotal, (id, kind.name)) })
    })

    tx.guard_rule("an upload's weighings are counted under it while it stands", are_counted)

    // Counting is slow beside many edits, so it's done once for each scale and not for each row.
    var scales = Set<Text>()
    _ = weighings.all_changes(before.weighings, ((scale, _), _, _) => {
      scales.add(scale)
      true
    })

    // Older data may have look-alikes, which stay.
    are_distinct = scales.all(scale => {
      digits = scale_log.bare_digits(scale) else return true
      before.weighings.count_under(scale) > 0
        or weighings.count_by(it => it.digits, digits) == weighings.count_under(scale)
    })

    tx.guard_rule("a new scale's name has no look-alike", are_distinct)
  }
}
