fn histogram_of(levels: [Level]) -> Histogram {
  var histogram = Histogram()
  for level in levels { histogram.add(level) }
  histogram
}

test "a percentile is the exact one, or up to 1/32 above" (levels: List<Level>, percent: Percent) {
  rank = (levels.size * percent).ceil_div(100)
  exact = if levels.is_empty() { 0 } else { levels.sorted()[rank - 1] }
  expect exact <= histogram_of(levels).percentile(percent) <= exact + exact / 32
}

test "whole counts have the same percentiles" (levels: List<Level>, percent: Percent) {
  var counts = Counts()
  for level in levels { counts.add(level) }
  expect counts.percentile(percent) == histogram_of(levels).percentile(percent)
}

test "scaled samples count for less" {
  var histogram = histogram_of([10])
  histogram.add_scaled(histogram_of([20, 20]), 0.25)
  expect histogram.total() == 1.5
  expect histogram.percentile(66) == 10
  expect histogram.percentile(67) == 20
}

test "a bucket that has faded away is dropped" {
  var histogram = histogram_of([10])
  histogram.add_scaled(histogram_of([20]), 1e-10)
  histogram.add_scaled(histogram_of([30]), 1e-3)
  histogram.drop_negligible()
  expect histogram.weights.keys() == [10, 30]
}
