import ./fixtures { sample_of }

test "the mean is shown to the nearest hundredth of a kilogram" {
  expect sample_of([]).mean_kg() is none
  expect sample_of([800, 800, 801]).mean_kg() == 80.03
  expect sample_of([800, 801, 801]).mean_kg() == 80.07
  expect sample_of([800, 800, 800, 801]).mean_kg() == 80.03  // 80.025 is a tie, which goes up.
}

test "a full sample takes no more" {
  full = Sample { count: max_count, sum: max_count, sum_of_squares: max_count }
  expect full.adding(1) fails SampleFull {}
}
