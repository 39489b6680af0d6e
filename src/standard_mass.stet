// Whether a category's sample is large enough, and the standard mass that it gives.
import ./sample { Sample }

// A few weighings that happen to agree show almost no deviation, and the formula would then ask for
// no more of them. See "When a sample is large enough" in README.md.
const least_sample = 30

// The normal distribution's 1.96 for 95% confidence, divided by the allowed error of 0.01.
const z_over_error = 196

pub type Verdict = published(kg: Int) | refused(still_needed: Int)

// Whether `size` weighings give 1% error at 95% confidence, at this sample's mean and deviation:
//
//     1.96 * deviation / sqrt(size) <= 0.01 * mean
//
// That's squared and multiplied out here, with mean = sum / n and
// deviation² = (n * sum_of_squares - sum²) / (n * (n - 1)).
spec fn is_precise_at(sample: Sample, size: Int) -> Bool {
  n = sample.count
  196 * 196 * (n * sample.sum_of_squares - sample.sum * sample.sum) * n
    <= size * ((n - 1) * sample.sum * sample.sum)
}

// The number of weighings that the category needs in all, going by those that it has.
pub fn required_size(sample: Sample) -> Int {
  claim result >= 30
  claim result <= 196 * 196 * 2 * 3_000  // so that two of these can be added without overflow
  claim if sample.count < 2 {
    result == 30
  } else {
    is_precise_at(sample, result) and (result == 30 or not is_precise_at(sample, result - 1))
  }

  if sample.count < 2 { return least_sample }  // It takes two to have a deviation.
  (n, sum) = (i128(sample.count), i128(sample.sum))
  spread = z_over_error * z_over_error * (n * sample.sum_of_squares - sum * sum) * n
  level = (n - 1) * sum * sum
  if spread <= least_sample * level { return least_sample }
  Int((spread + level - 1) / level)
}

pub fn verdict(sample: Sample) -> Verdict {
  claim (result is :published(_)) == (sample.count >= 30 and is_precise_at(sample, sample.count))
  claim if result is :refused(more) { more >= 1 and sample.count + more == required_size(sample) }

  // The sampled passengers never weigh more than a load sheet would allow for them, and a whole
  // kilogram less wouldn't have covered them.
  claim if result is :published(kg) {
    (kg - 1) * 10 * sample.count < sample.sum <= kg * 10 * sample.count
  }

  required = required_size(sample)
  if sample.count < required { return :refused(required - sample.count) }
  :published(sample.sum.ceil_div(10 * sample.count))
}

// The squares of each mass's distance from `center`, added up. Masses are multiplied by `scale`
// first, so that the center can be a fraction.
spec fn squared_distances(masses: [Int], scale: Int, center: Int) -> Int {
  masses.sum(mass => (scale * mass - center) * (scale * mass - center))
}

// The harm, in terms of the weighings themselves and not of the shortcut through their squares: a
// mass is never published while the margin of error is over 1% of the mean.
pub proof fn published_mass_is_within_one_percent(sample: Sample, masses: [Int]) {
  require sample.count == masses.size, sample.sum == masses.sum()
  require sample.sum_of_squares == masses.sum(mass => mass * mass)
  claim if verdict(sample) is :published(_) {
    196 * 196 * squared_distances(masses, masses.size, masses.sum())
      <= masses.size * (masses.size - 1) * masses.sum() * masses.sum()
  }

  expand_squares(masses, masses.size, masses.sum())
}

proof fn expand_squares(masses: [Int], scale: Int, center: Int) {
  claim squared_distances(masses, scale, center)
    == scale * scale * masses.sum(mass => mass * mass)
      - 2 * scale * center * masses.sum()
      + center * center * masses.size

  if masses.size > 0 { expand_squares(masses[..masses.size - 1], scale, center) }
}
