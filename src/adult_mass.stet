// One standard mass for all adults, at an agreed mix of men and women.
import ./sample { MeanKg, Sample }
import ./standard_mass { Verdict }

pub type Percent = Int where 0 <= it <= 100

pub data Mix { male_percent: Percent, men: Sample, women: Sample }

// A mean in tenths of a kilogram, which is exactly `tenths` ÷ `divisor`.
data Fraction { tenths: i128, divisor: i128 }

// The part of the mix's mean that comes from one sample. A sample with no share may be empty.
fn share_of_mean(sample: Sample, percent: Percent) -> Fraction? {
  if percent == 0 { return Fraction { tenths: 0, divisor: 1 } }
  if sample.count == 0 { return none }
  Fraction { tenths: i128(percent) * sample.sum, divisor: i128(100) * sample.count }
}

fn Mix.exact_mean(self) -> Fraction? {
  men = try share_of_mean(@men, @male_percent)
  women = try share_of_mean(@women, 100 - @male_percent)
  Fraction {
    tenths: men.tenths * women.divisor + women.tenths * men.divisor,
    divisor: men.divisor * women.divisor,
  }
}

// The mean to the nearest 0.01 kg, with a tie going up, which is only for showing.
pub fn Mix.mean_kg(self) -> MeanKg? {
  claim never panics
  claim (result is none)
    == ((@male_percent > 0 and @men.count == 0) or (@male_percent < 100 and @women.count == 0))
  claim if result is some(kg) {
    @excess_over(10 * kg.units - 5) >= 0 and @excess_over(10 * kg.units + 5) < 0
  }

  Fraction { tenths, divisor } = try @exact_mean()
  MeanKg.units(Int((20 * tenths + divisor) / (2 * divisor)))
}

fn still_needed(sample: Sample, percent: Percent) -> Int {
  if percent > 0 and standard_mass.verdict(sample) is :refused(more) { more } else { 0 }
}

// A mix is refused while any category with a share in it is, or it would publish that one's mean.
pub fn Mix.verdict(self) -> Verdict {
  spec men_needed = shortfall(@men, @male_percent > 0)
  spec women_needed = shortfall(@women, @male_percent < 100)
  claim never panics
  claim match result {
    :published(kg) => men_needed == 0
      and women_needed == 0
      and @excess_over(1_000 * kg) <= 0
      and @excess_over(1_000 * (kg - 1)) > 0
    :refused(more) => more >= 1 and more == men_needed + women_needed
  }

  more = still_needed(@men, @male_percent) + still_needed(@women, 100 - @male_percent)
  if more > 0 { return :refused(more) }
  Fraction { tenths, divisor } = @exact_mean() else panic("a large enough sample has a mean")
  :published(Int((tenths + 10 * divisor - 1) / (10 * divisor)))
}

spec fn shortfall(sample: Sample, has_share: Bool) -> Int {
  if has_share { max(standard_mass.required_size(sample) - sample.count, 0) } else { 0 }
}

// This is positive if the mix's exact mean is above `grams`, and zero if they're equal. In grams,
//
//     mean = male_percent * men.sum / men.count + (100 - male_percent) * women.sum / women.count
//
// and the difference is multiplied here by the counts of the samples that have a share.
spec fn Mix.excess_over(self, grams: Int) -> Int {
  if @male_percent == 100 { return 100 * @men.sum - grams * @men.count }
  if @male_percent == 0 { return 100 * @women.sum - grams * @women.count }
  @male_percent * @men.sum * @women.count
    + (100 - @male_percent) * @women.sum * @men.count
    - grams * @men.count * @women.count
}

// The harm, without the formula: no mass ever rests on a category whose own mass is refused, and a
// load sheet never allows an adult less than the lighter category's mass, or more than the
// heavier's.
pub proof fn mass_lies_between_the_published_masses(mix: Mix) {
  claim if mix.verdict() is :published(kg) {
    match (standard_mass.verdict(mix.men), standard_mass.verdict(mix.women)) {
      (:published(men), :published(women)) => min(men, women) <= kg <= max(men, women)
      (:published(men), :refused(_)) => mix.male_percent == 100 and kg == men
      (:refused(_), :published(women)) => mix.male_percent == 0 and kg == women
      else => false
    }
  }

  if standard_mass.verdict(mix.men) is :published(men)
      and standard_mass.verdict(mix.women) is :published(women) {
    mean_is_between(mix, min(men, women) - 1, max(men, women))
  }
}

proof fn mean_is_between(mix: Mix, low_kg: Int, high_kg: Int) {
  require 10 * low_kg * mix.men.count < mix.men.sum <= 10 * high_kg * mix.men.count
  require 10 * low_kg * mix.women.count < mix.women.sum <= 10 * high_kg * mix.women.count
  claim mix.excess_over(1_000 * low_kg) > 0 and mix.excess_over(1_000 * high_kg) <= 0
}
