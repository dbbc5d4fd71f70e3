// Exact decimal numbers of any length.
import ./spec/digits {
  are_digits, fraction_against_half, leading_zeros_add_nothing, trailing_zeros_multiply,
  value_bounds, value_of, value_of_join, value_of_nines, value_of_split, value_of_zeros,
}
import ./spec/rounding { is_neighbor }

const decimal_digits = ascii_set("0123456789")

// The number is `digits` divided by ten to the power of `scale`.
pub type Number {
  pub readonly is_negative: Bool,  // A float can be a negative zero.
  digits: Text,                    // These have no leading zeros, so zero has none at all.
  pub readonly scale: Size,
}
  claim are_digits(@digits) and (@digits.size == 0 or @digits[0] != '0')

pub Number is Equal

// The number in units of its last place, so -1.50 has -150.
pub spec fn Number.units(self) -> Int {
  claim (result == 0) == (@digits.size == 0) by { value_bounds(@digits) }

  if @is_negative { -value_of(@digits) } else { value_of(@digits) }
}

// Whether the text is this very number, with no digit lost.
pub spec fn spells(text: [u8], number: Number) -> Bool {
  unsigned = if text.starts_with("-") or text.starts_with("+") { text[1..] } else { text }
  (mantissa, exponent_text) = unsigned.cut(if unsigned.has('E') { 'E' } else { 'e' })
  exponent = parsed_int(exponent_text else "0") else return false
  (whole, after_point) = mantissa.cut('.')
  fraction = after_point else []
  places = fraction.size - exponent
  whole.size + fraction.size > 0
    and are_digits(whole + fraction)
    and number.is_negative == text.starts_with("-")
    and number.scale == max(places, 0)
    and value_of(number.digits) == value_of(whole + fraction) * pow10(number.scale - places)
}

pub proof fn plain_spelling(whole: [u8], fraction: [u8], number: Number) {
  require are_digits(whole), are_digits(fraction), spells(whole + "." + fraction, number)
  claim number.scale == fraction.size and not number.is_negative
  claim number.units() == value_of(whole) * pow10(fraction.size) + value_of(fraction)

  text = whole + "." + fraction
  prove not text.has('e') and not text.has('E')
  prove text[whole.size] == '.' and text.find('.') == whole.size
  value_of_join(whole, fraction)
}

fn is_digits(text: [u8]) -> Bool { text.skip(0, decimal_digits) == text.size }

fn split_sign(text: Str) -> (Bool, Str) {
  if text.strip_prefix("-") is some(rest) { (true, rest) } else { (false, text.trim_prefix("+")) }
}

// Three digits cover every float. With more, a few bytes could stand for gigabytes of zeros.
fn parse_exponent(text: Str) -> Int? {
  (_, digits) = split_sign(text)
  if digits.size <= 3 { text.to_int() } else { none }
}

// Reads forms such as 12, -0.50, .5 and 1.5e+20.
pub fn Number.parse(text: Str) -> Number? {
  claim if result is some(number) { spells(text, number) }

  (is_negative, unsigned) = split_sign(text)
  (mantissa, exponent_text) = unsigned.cut(if unsigned.has('E') { 'E' } else { 'e' })
  exponent = if exponent_text is some(written) { try parse_exponent(written) } else { 0 }
  (whole, after_point) = mantissa.cut('.')
  fraction = after_point else ""
  var digits = whole + fraction
  if digits.is_empty() or not is_digits(digits) { return none }

  scale = fraction.size - exponent
  if scale < 0 { digits += "0".repeat(-scale) }
  proof {
    prove digits.bytes[..whole.size + fraction.size] == whole.bytes + fraction.bytes
    trailing_zeros_multiply(digits, whole.size + fraction.size)
    leading_zeros_add_nothing(digits, digits.skip(0, "0"))
  }

  Number { is_negative, digits: digits.trim_start_chars("0"), scale: max(scale, 0) }
}

pub fn Number.text(self) -> Text {
  claim spells(result, self)
  claim if @scale == 0 { parsed_int(result) == @units() }
  claim if not @is_negative {
    (whole, after_point) = result.cut('.')
    fraction = after_point else ""
    are_digits(whole)
      and are_digits(fraction)
      and fraction.size == @scale
      and value_of(whole + fraction) == @units()
  }

  padded = @digits.pad_start(@scale + 1, '0')
  proof leading_zeros_add_nothing(padded, padded.size - @digits.size)
  point = padded.size - @scale
  sign = if @is_negative { "-" } else { "" }
  if @scale == 0 { "{sign}{padded}" } else { "{sign}{padded[..point]}.{padded[point..]}" }
}

pub fn Number.is_zero(self) -> Bool { @digits.is_empty() }

pub spec fn Number.is_below_power_of_ten(self, exponent: Int) -> Bool {
  -pow10(exponent + @scale) < @units() < pow10(exponent + @scale)
}

pub fn Number.whole_digit_count(self) -> Int {
  claim every limit: Size { (result <= limit) == @is_below_power_of_ten(limit) } by {
    value_bounds(@digits)
    if @digits.size <= limit + @scale {
      pow10_grows(@digits.size, limit + @scale)
    } else {
      pow10_grows(limit + @scale, @digits.size - 1)
    }
  }

  max(@digits.size - @scale, 0)
}

pub fn Number.without_negative_zero(take self) -> Number {
  claim result.units() == (old self).units() and result.scale == old @scale

  if @is_zero() { @is_negative = false }
  self
}

// Drops the trailing zeros that are beyond `places`, which doesn't change the number's value.
pub fn Number.without_spare_zeros(take self, places: Size) -> Number {
  claim result.scale <= old @scale
  claim result.units() * pow10(old @scale - result.scale) == (old self).units()
  claim result.scale <= places or result.units() % 10 != 0

  while @scale > places and (@is_zero() or @digits.ends_with("0")) {
    _ = @digits.pop()
    @scale -= 1
  }

  self
}

pub fn Number.rounded(self, places: Size, mode: Round) -> Number {
  require places < @scale
  claim result.scale == places
  claim result.is_negative == (result.units() < 0)
  claim is_neighbor(mode, @units(), pow10(@scale - places), result.units())

  dropped_count = @scale - places
  padded = @digits.pad_start(dropped_count + 1, '0')
  kept = padded[..padded.size - dropped_count]
  is_away = rounds_away(mode, @is_negative, kept, padded[kept.size..])
  digits: Text = if is_away { plus_one(kept) } else { kept }
  proof {
    leading_zeros_add_nothing(padded, padded.size - @digits.size)
    value_of_split(padded, kept.size)
    leading_zeros_add_nothing(digits, digits.skip(0, "0"))
  }

  Number {
    is_negative: @is_negative,
    digits: digits.trim_start_chars("0"),
    scale: places,
  }.without_negative_zero()
}

// Whether a number that loses the digits `dropped` is rounded away from zero.
fn rounds_away(mode: Round, is_negative: Bool, kept: Str, dropped: Str) -> Bool {
  proved require are_digits(kept), are_digits(dropped)
  spec sign = if is_negative { -1 } else { 1 }
  spec step = pow10(dropped.size)
  spec exact = value_of(kept) * step + value_of(dropped)
  claim is_neighbor(mode, sign * exact, step, sign * (value_of(kept) + Int(result)))

  // Without trailing zeros, fractions compare as their digits do.
  lost = dropped.trim_end_chars("0")
  proof trailing_zeros_multiply(dropped, lost.size)
  if lost.is_empty() { return false }
  proof {
    value_bounds(dropped)
    fraction_against_half(lost)
    pow10_of_sum(lost.size, dropped.size - lost.size)
    prove (lost < "5") == (2 * value_of(dropped) < step)
    prove (lost == "5") == (2 * value_of(dropped) == step)  // This is a tie.
  }

  match mode {
    :up => true
    :down => false
    :ceiling => not is_negative
    :floor => is_negative
    :half_up => lost >= "5"
    :half_down => lost > "5"
    :half_even => lost > "5" or (lost == "5" and "13579".has(kept[kept.size - 1]))
  }
}

fn plus_one(digits: Str) -> Text {
  proved require are_digits(digits)
  claim are_digits(result) and value_of(result) == value_of(digits) + 1

  before_nines = digits.trim_end_chars("9")
  zeros = "0".repeat(digits.size - before_nines.size)
  proof {
    value_of_split(digits, before_nines.size)
    value_of_nines(digits.bytes[before_nines.size..])
    value_of_zeros(zeros)
    value_of_join("1", zeros)
  }

  last = before_nines.bytes.last() else return "1{zeros}"
  proof value_of_join(before_nines.bytes[..before_nines.size - 1] + [last + 1], zeros)
  "{before_nines[..before_nines.size - 1]}{Char(last + 1)}{zeros}"
}
