// The stored data. state_rules.stet has the rules that every change to it follows.
part state_rules

import json { Json }
import server/saved_state { Tx }
import server/store
import ./category { Category, Tenths }
import ./sample { MeanKg, Sample }
import ./scale_log { Reading, RejectionReason }

pub type Season = summer | winter
pub type RouteType = domestic | regional | intercontinental | charter

// An airport's IATA or ICAO code.
pub type Station = Text where 3 <= it.size <= 4, it.bytes.all(byte => byte is 'A'..='Z' | '0'..='9')

// Who uploaded a log, and what they entered on the form.
pub data Source { lead: Text, at: Moment, station: Station, season: Season, route_type: RouteType }

// What became of a log's readings. A repeat is one that had already been counted.
pub data Tally { counted: Size = 0, repeated: Size = 0, rejected: Size = 0 }

fn Tally.lines(self) -> Int { @counted + @repeated + @rejected }

// The weighings that are counted under one upload, in one category.
pub data Subtotal { category: Category, count: Int, mean_kg: MeanKg? }
pub Subtotal is Json { writes_null = true }

// A lead's reason for withdrawing an upload.
pub type WithdrawalReason = Text where 1 <= it.char_count() <= 500

// `subtotals` are the upload's from just before, since its weighings are gone.
pub data Withdrawal { by: Text, at: Moment, reason: WithdrawalReason, subtotals: List<Subtotal> }
pub Withdrawal is store.Row { subtotals as "shares" }

// An upload is *standing* until it's withdrawn.
pub data Upload { source: Source, file_name: Text, tally: Tally, withdrawal: Withdrawal? = none }

pub fn Upload.is_withdrawn(self) -> Bool { @withdrawal is not none }

pub fn Upload.counted_now(self) -> Size {
  if @is_withdrawn() { 0 } else { @tally.counted }
}

// A standing upload may have its lines judged again, or be withdrawn as it is.
pub fn Upload.may_become(self, later: Upload) -> Bool {
  not @is_withdrawn()
    and later.source == @source
    and later.file_name == @file_name
    and later.tally.lines() == @tally.lines()
    and (later.tally == @tally or not later.is_withdrawn())
}

// A reading is known by its scale and its number.
pub type ReadingKey = (Text, Int)

// A line is known by its upload's id and its line number.
pub type LineKey = (Text, Int)

pub data Weighing { category: Category, mass: Tenths, upload_id: Text }
  where category.is_plausible(mass)

// `subtotal` is an upload's id and a category's name. `digits` brings look-alike scales together.
pub data WeighingIndexes { subtotal: store.Index<(Text, Text)>, digits: store.Index<Text> }

pub WeighingIndexes is store.Indexes<ReadingKey, Weighing> {
  fn add_keys(edit self, key: ReadingKey, weighing: Weighing) {
    @subtotal.add_amount((weighing.upload_id, weighing.category.name), weighing.mass)
    if scale_log.bare_digits(key.0) is some(digits) { @digits.add(digits) }
  }
}

// A valid line whose scale and number were already counted. It's either a repeat, or a *clash*,
// which was rejected as `number_taken`. It's kept whole, since it may take that weighing's place
// after a withdrawal. Older uploads have none.
pub data Contender { text: Text, reading: Reading }

pub data ContenderIndexes { reading: store.Index<ReadingKey> }

pub ContenderIndexes is store.Indexes<LineKey, Contender> {
  fn add_keys(edit self, _key: LineKey, contender: Contender) {
    @reading.add((contender.reading.scale, contender.reading.number))
  }
}

type Weighings = store.Table<ReadingKey, Weighing, store.InMemory, WeighingIndexes>
pub type Contenders = store.Table<LineKey, Contender, store.InMemory, ContenderIndexes>

pub data Rejection { text: Text, reason: RejectionReason }

pub type State {
  pub uploads: store.Table<Text, Upload> = store.Table(),  // by id, oldest first
  pub weighings: Weighings = store.Table(),
  pub contenders: Contenders = store.Table(),
  pub rejections: store.Table<LineKey, Rejection> = store.Table(),
  pub samples: store.Table<Text, Sample> = store.Table(),  // by the category's name
  pub withdrawal_count: Size = 0,
}

pub State is store.Tables { contenders as "duplicates" }

pub const database = saved_state.Database<State>.new()

pub fn State.sample(self, category: Category) -> Sample {
  claim if @samples.row(category.name) is some(saved) { result == saved } else { result.count == 0 }

  @samples.get(category.name) else Sample.empty()  // It has no row until its first weighing.
}

pub fn State.is_withdrawn(self, upload_id: Str) -> Bool {
  @uploads.get(upload_id)?.withdrawal is not none
}

// What's counted under an upload, in each category, or what was until it was withdrawn.
pub fn State.subtotals(self, upload_id: Str) -> List<Subtotal> {
  if @uploads.get(upload_id)?.withdrawal is some(withdrawal) { return withdrawal.subtotals }
  Category.all.map(kind => {
    count = @weighings.count_by(it => it.subtotal, (upload_id, kind.name))
    sum = @weighings.sum_by(it => it.subtotal, (upload_id, kind.name))
    Subtotal { category: kind, count, mean_kg: sample.mean_kg_of(count, sum) }
  })
}
