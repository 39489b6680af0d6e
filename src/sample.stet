// The running totals of one category's weighings. They're whole numbers, so nothing that's derived
// from them depends on rounding, or on the order in which the logs arrived.
import server/store
import ./category { Tenths }

// This is far more than the store has room for. It's here so that the arithmetic can't overflow.
pub const max_count = 100_000_000

pub type Count = Int where 0 <= it <= max_count
pub type MeanKg = Decimal(2)

pub type Sample {
  pub readonly count: Count = 0,
  pub readonly sum: Int = 0,             // in tenths of a kilogram
  pub readonly sum_of_squares: Int = 0,  // of each mass, in tenths
} where count <= sum <= 3_000 * count, sum <= sum_of_squares <= 3_000 * sum

pub Sample is store.Row

pub fn Sample.empty() -> Sample { Sample {} }

pub data SampleFull {}

pub fn Sample.adding(self, mass: Tenths) -> Sample {
  claim fails == (@count == max_count)
  claim if succeeds {
    result.count == @count + 1
      and result.sum == @sum + mass
      and result.sum_of_squares == @sum_of_squares + mass * mass
  }

  if @count == max_count { fail SampleFull {} }
  Sample { count: @count + 1, sum: @sum + mass, sum_of_squares: @sum_of_squares + mass * mass }
}

// The totals without a weighing that was added earlier.
pub fn Sample.without(self, mass: Tenths) -> Sample {
  claim result.count == @count - 1
    and result.sum == @sum - mass
    and result.sum_of_squares == @sum_of_squares - mass * mass

  Sample { count: @count - 1, sum: @sum - mass, sum_of_squares: @sum_of_squares - mass * mass }
}

// The mean to the nearest 0.01 kg, which is only for showing. An empty sample has none.
pub fn Sample.mean_kg(self) -> MeanKg? {
  claim @has_mean(result)

  mean_kg_of(@count, @sum)
}

// The same for any `count` weighings whose masses add up to `sum` tenths.
pub fn mean_kg_of(count: Size, sum: Size) -> MeanKg? {
  if count == 0 { return none }
  MeanKg.units(sum * 10).div(count, :half_up)
}

// Whether `mean` is within half a hundredth of a kilogram of the exact one, with a tie going up.
// In hundredths, the exact mean is 10 * sum / count.
pub spec fn Sample.has_mean(self, mean: MeanKg?) -> Bool {
  kg = mean else return @count == 0
  (2 * kg.units - 1) * @count <= 20 * @sum < (2 * kg.units + 1) * @count
}
