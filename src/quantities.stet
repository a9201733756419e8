// Amounts of memory and processor time, written as Kubernetes writes them.

// Bytes, or thousandths of a core. The limit is a pebibyte, which leaves room for arithmetic.
pub type Amount = Int where 0 <= it <= 1 << 50
pub type PositiveAmount = Amount where it >= 1

pub table Resource | after_amount: Str {
  memory           | "of memory"
  cpu              | "CPU"
}

// Each suffix stands for `times / per` bytes or thousandths of a core.
data Unit { suffix: Str, times: Int, per: Int = 1 }

const binary_units = [
  Unit { suffix: "Ti", times: 1 << 40 },
  Unit { suffix: "Gi", times: 1 << 30 },
  Unit { suffix: "Mi", times: 1 << 20 },
  Unit { suffix: "Ki", times: 1 << 10 },
]

const decimal_units = [
  Unit { suffix: "T", times: 1_000_000_000_000 },
  Unit { suffix: "G", times: 1_000_000_000 },
  Unit { suffix: "M", times: 1_000_000 },
  Unit { suffix: "k", times: 1000 },
  Unit { suffix: "", times: 1 },
]

// Kubernetes prints memory in these if it isn't whole bytes, as 1.2Gi isn't.
const millibyte = Unit { suffix: "m", times: 1, per: 1000 }

const cpu_units = [
  Unit { suffix: "", times: 1000 },
  Unit { suffix: "m", times: 1 },
  Unit { suffix: "u", times: 1, per: 1000 },
  Unit { suffix: "n", times: 1, per: 1_000_000 },
]

fn Resource.unit(self, suffix: Str) -> Unit? {
  match self {
    :memory if suffix == millibyte.suffix => millibyte
    :memory => binary_units.first_where(unit => unit.suffix == suffix)
      else decimal_units.first_where(unit => unit.suffix == suffix)
    :cpu => cpu_units.first_where(unit => unit.suffix == suffix)
  }
}

// Reads an amount such as 1.5Gi, 250m or 5e-05, and rounds it up to a whole byte or thousandth of a
// core. It uses no floats, which would round 0.07 cores up to 71m.
pub fn Resource.parse(self, text: Str) -> Amount? { @parse_rounding(text, :up) }

// Like `parse`, but refuses an amount that would have to be rounded.
pub fn Resource.parse_whole(self, text: Str) -> Amount? {
  amount = try @parse(text)
  if @parse_rounding(text, :down) == amount { amount } else { none }
}

// Like `parse_whole`, but refuses 0 too.
pub fn Resource.parse_positive(self, text: Str) -> PositiveAmount? {
  PositiveAmount.of(try @parse_whole(text))
}

fn Resource.parse_rounding(self, text: Str, rounding: Round) -> Amount? {
  number_size = 1 + try text.bytes.find_last_where(c => c.is_digit())
  unit = try @unit(text[number_size..])
  (digits, exponent) = try parse_number(text.bytes[..number_size])
  var numerator = try digits.checked_mul(unit.times)
  for _ in 0..exponent { numerator = try numerator.checked_mul(10) }
  for _ in exponent..0 { numerator = try numerator.div_round(10, rounding) }
  amount = try Amount.of(try Int.of(try numerator.div_round(unit.per, rounding)))

  // Whoever writes 512m of memory means 512Mi, and not half a byte.
  if self is :memory and unit == millibyte and amount < 1 << 20 { return none }
  amount
}

// Returns a number's digits, and the power of ten to multiply them by.
fn parse_number(text: [u8]) -> (i128, Int)? {
  at = text.find_where(c => c is 'e' | 'E') else text.size
  exponent = if at == text.size { 0 } else { try i16.of(try text[at + 1..].to_int()) }
  (whole, after_point) = text[..at].cut('.')
  fraction = after_point else []
  if whole.is_empty() and fraction.is_empty() { return none }

  var digits: i128 = 0
  for part in [whole, fraction] {
    for c in part {
      digits = try (try digits.checked_mul(10)).checked_add(try c.to_digit(10))
    }
  }

  (digits, Int(exponent) - fraction.size)
}

// Writes an amount exactly, so that it can be pasted into a manifest.
pub fn Resource.exact(self, amount: Int) -> Text {
  if amount == 0 { return "0" }
  match self {
    :cpu => if amount % 1000 == 0 { "{amount / 1000}" } else { "{amount}m" }
    :memory => {
      unit = binary_units.first_where(unit => amount % unit.times == 0)
        else decimal_units.first_where(unit => amount % unit.times == 0)
        else panic("every amount is a whole number of bytes")
      "{amount / unit.times}{unit.suffix}"
    }
  }
}

// Writes a measurement or a total for people to read.
pub fn Resource.rounded(self, amount: i128) -> Text {
  sign = if amount < 0 { "-" } else { "" }
  sign + @rounded_magnitude(amount.abs())
}

fn Resource.rounded_magnitude(self, amount: i128) -> Text {
  match self {
    :cpu => if amount < 1000 { "{amount}m" } else { in_units(amount, 1000) }
    :memory => {
      unit = binary_units.first_where(unit => amount >= unit.times) else return "{amount}"
      "{in_units(amount, unit.times)}{unit.suffix}"
    }
  }
}

fn in_units(amount: i128, unit: Int) -> Text {
  count = F64(amount) / F64(unit)
  count.to_fixed(if count < 100.0 { 2 } else { 0 }).without_trailing_zeros()
}
