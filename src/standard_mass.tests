import ./category { Tenths }
import ./fixtures { sample_of }

test "a few weighings that agree don't set a standard mass" {
  expect verdict(sample_of([])) == :refused(30)
  expect verdict(sample_of([800])) == :refused(29)
  expect verdict(sample_of([800], 2)) == :refused(28)
  expect verdict(sample_of([800], 29)) == :refused(1)
  expect verdict(sample_of([800], 30)) == :published(80)
}

// These have a mean of 80 kg and a deviation of just over 10 kg. Worked by hand, 600 of them need
// (1.96 * 10.0083 / 0.8)² = 601.25, and 602 of them need 601.249.
test "a mass is published once the sample reaches the size that its deviation calls for" {
  expect verdict(sample_of([700, 900])) == :refused(1_199)
  expect verdict(sample_of([700, 900], 300)) == :refused(2)
  expect verdict(sample_of([700, 900], 301)) == :published(80)
}

test "a sample of just the required size is enough" {
  // The deviation of these 49 is exactly 3.5 kg, so they need (1.96 * 3.5 / 0.98)² = 49.
  exact = sample_of([945, 1_015], 24).adding(980)
  expect required_size(exact) == 49
  expect verdict(exact) == :published(98)
}

test "a mean that's the least bit over a whole kilogram is rounded up" {
  expect verdict(sample_of([800], 9_999).adding(801)) == :published(81)
  expect verdict(sample_of([800], 9_999).adding(799)) == :published(80)
  expect verdict(sample_of([1], 30)) == :published(1)
}

test "one far heavier weighing can take a published mass back" {
  expect verdict(sample_of([800], 30).adding(3_000)) is :refused(_)
}

// The textbook's formula, in floating point.
fn textbook_size(masses: [Tenths], times: Int) -> F64 {
  n = F64(masses.size * times)
  mean = F64(masses.sum() * times) / n
  squares = masses.sum(mass => (F64(mass) - mean).powi(2)) * F64(times)
  deviation = (squares / (n - 1.0)).sqrt()
  (1.96 * deviation / (0.01 * mean)).powi(2)
}

type Times = Int where 1 <= it <= 50

test "the required size is the textbook's, rounded up" (
  first: Tenths,
  second: Tenths,
  rest: List<Tenths>,
  times: Times,
) {
  masses = rest + [first, second]
  exact = max(textbook_size(masses, times), 30.0)
  required = F64(required_size(sample_of(masses, times)))
  expect exact - 1e-6 <= required < exact + 1.0 + 1e-6
}
