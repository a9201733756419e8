// How often each level of usage was seen. Buckets are at most 1/32 of their level wide.
import bytes { Bytes }

// Usage, or what a killed instance is taken to have needed, which may be more than any Amount.
pub type Level = Int where 0 <= it <= 1 << 52

pub type Percent = Int where 1 <= it <= 100

// A bucket that has faded to less than this share of the whole is dropped.
const negligible_share = 1e-9

// Each key is the highest level in its bucket.
pub type Histogram { weights: Map<Level, F64> = Map() }

pub Histogram is Bytes

pub fn Histogram.new() -> Histogram { Histogram {} }

// Rounds up to six significant bits, so that a histogram never understates usage.
fn bucket_of(level: Level) -> Level { level.round_up(1 << max(level.bit_width() - 6, 0)) }

pub fn Histogram.add(edit self, level: Level) {
  @weights.get_or_insert(bucket_of(level), 0.0) += 1.0
}

pub fn Histogram.add_scaled(edit self, other: Histogram, factor: F64) {
  for level, weight in other.weights { @weights.get_or_insert(level, 0.0) += weight * factor }
}

pub fn Histogram.drop_negligible(edit self) {
  least = @total() * negligible_share
  @weights.retain((_, weight) => weight > least)
}

pub fn Histogram.total(self) -> F64 { @weights.values().sum() }

// Returns the lowest level that covers this much of the weight, or 0 if there's none.
pub fn Histogram.percentile(self, percent: Percent) -> Level {
  levels = @weights.keys().sorted()
  total = levels.sum(level => @weights[level])
  var covered = 0.0
  for level in levels {
    covered += @weights[level]
    if covered * 100.0 >= total * F64(percent) { return level }
  }

  0
}
