import ./fixtures { sample_of }

fn figures_at(male_percent: Percent, men: Sample, women: Sample) -> (MeanKg?, Verdict) {
  mix = Mix { male_percent, men, women }
  (mix.mean_kg(), mix.verdict())
}

test "the mass is rounded up once, from the exact means" {
  expect figures_at(80, sample_of([881], 30), sample_of([701], 30)) == (84.50, :published(85))
  expect figures_at(80, sample_of([800], 29).adding(801), sample_of([700], 30))
    == (78.00, :published(79))

  // These means are 80.0333… and 69.9666…, which mix to a whole kilogram.
  men = sample_of([800, 800, 801], 10)
  women = sample_of([700, 700, 699], 10)
  expect figures_at(50, men, women) == (75.00, :published(75))
}

test "a mean that's a tie goes up" {
  expect figures_at(25, sample_of([801], 30), sample_of([700], 30)) == (72.53, :published(73))
}

test "a mix is refused until each sample that has a share in it is large enough" {
  (enough, few, nobody) = (sample_of([800], 30), sample_of([800], 29), Sample.empty())
  percent = each(1, 50, 99)
  expect figures_at(percent, nobody, nobody) == (none, :refused(60))
  expect figures_at(percent, enough, nobody) == (none, :refused(30))
  expect figures_at(percent, nobody, few) == (none, :refused(31))
  expect figures_at(percent, enough, few) == (80.00, :refused(1))
  expect figures_at(percent, few, enough) == (80.00, :refused(1))

  // These 600 vary so much that it takes 602.
  varied = sample_of([700, 900], 300)
  expect figures_at(percent, varied, few) == (80.00, :refused(3))
}

test "a sample with no share in the mix plays no part" {
  (enough, other) = (sample_of([801], 30), sample_of([500], each(0, 1, 30)))
  expect figures_at(100, enough, other) == (80.10, :published(81))
  expect figures_at(0, other, enough) == (80.10, :published(81))
  expect figures_at(100, Sample.empty(), other) == (none, :refused(30))
  expect figures_at(0, other, Sample.empty()) == (none, :refused(30))
}
