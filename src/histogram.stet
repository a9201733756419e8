// How often each level of usage was seen. Buckets are at most 1/32 of their level wide.
import bytes { Bytes }

// Usage, or what a killed instance is taken to have needed, which may be more than any Amount.
pub type Level = Int where 0 <= it <= 1 << 52

pub type Percent = Int where 1 <= it <= 100

// A bucket that has faded to less than this share of the whole is dropped.
const negligible_share = 1e-9

// Each key is the highest level in its bucket.
pub type Histogram { weights: Map<Level, F64> = Map() }

pub Histogram is Bytes

pub fn Histogram.new() -> Histogram { Histogram {} }

// Rounds up to six significant bits, so that a histogram never understates usage.
fn bucket_of(level: Level) -> Level { level.round_up(1 << max(level.bit_width() - 6, 0)) }

pub fn Histogram.add(edit self, level: Level) {
  @weights.get_or_insert(bucket_of(level), 0.0) += 1.0
}

pub fn Histogram.add_scaled(edit self, other: Histogram, factor: F64) {
  for level, weight in other.weights { @weights.get_or_insert(level, 0.0) += weight * factor }
}

pub fn Histogram.drop_negligible(edit self) {
  least = @total() * negligible_share
  @weights.retain((_, weight) => weight > least)
}

pub fn Histogram.total(self) -> F64 { @weights.values().sum() }

// Returns the lowest level that covers this much of the weight, or 0 if there's none.
pub fn Histogram.percentile(self, percent: Percent) -> Level {
  levels = @weights.keys().sorted()
  total = levels.sum(level => @weights[level])
  var covered = 0.0
  for level in levels {
    covered += @weights[level]
    if covered * 100.0 >= total * F64(percent) { return level }
  }

  0
}

// Buckets are numbered from 0. After the first 64, there are 32 for each power of two.
const last_bucket = 1536
type Bucket = Int where 0 <= it <= last_bucket

// Whole counts in the same buckets. Each instance has one for each open day, so it's kept as a
// plain list, which is quicker than a Histogram and is saved in about a byte for each bucket.
pub type Counts { first_bucket: Bucket = 0, counts: List<u32> = [] }
  claim @first_bucket + @counts.size <= last_bucket + 1

pub Counts is Bytes

pub fn Counts.new() -> Counts { Counts {} }

fn bucket_number(level: Level) -> Bucket {
  top = bucket_of(level)
  shift = max(top.bit_width() - 6, 0)
  shift * 32 + (top >> shift)
}

fn bucket_level(number: Bucket) -> Level {
  shift = max(number / 32 - 1, 0)
  (number - shift * 32) << shift
}

pub fn Counts.add(edit self, level: Level) {
  bucket = bucket_number(level)
  if @counts.is_empty() { @first_bucket = bucket }
  if bucket < @first_bucket {
    @counts = List.filled(@first_bucket - bucket, u32(0)) + @counts
    @first_bucket = bucket
  }

  @counts.grow_to(bucket - @first_bucket + 1, 0)
  @counts[bucket - @first_bucket] += 1
}

// Returns the lowest level that covers this much of the samples, or 0 if there are none.
pub fn Counts.percentile(self, percent: Percent) -> Level {
  claim never panics

  total = @counts.sum(count => Int(count))
  var covered = 0
  for at, count in @counts {
    covered += count
    if covered * 100 >= total * percent { return bucket_level(@first_bucket + at) }
  }

  0
}
