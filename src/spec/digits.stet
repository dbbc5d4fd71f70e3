// The numbers that decimal digits spell, for claims and proofs.

pub spec fn are_digits(text: [u8]) -> Bool {
  every byte in text { '0' <= byte <= '9' }
}

pub spec fn value_of(digits: [u8]) -> Int { value_of_digits(digits, 10) }

pub proof fn value_of_join(high: [u8], low: [u8]) {
  decreases low.size
  claim value_of(high + low) == value_of(high) * pow10(low.size) + value_of(low)

  if low.size > 0 { value_of_join(high, low[..low.size - 1]) }
}

pub proof fn value_of_split(digits: [u8], at: Int) {
  require 0 <= at <= digits.size
  claim value_of(digits)
    == value_of(digits[..at]) * pow10(digits.size - at) + value_of(digits[at..])
}

pub proof fn value_of_zeros(zeros: [u8]) {
  require every byte in zeros { byte == '0' }
  claim value_of(zeros) == 0
}

pub proof fn leading_zeros_add_nothing(digits: [u8], count: Int) {
  require 0 <= count <= digits.size, every at in 0..count { digits[at] == '0' }
  claim value_of(digits) == value_of(digits[count..])
}

pub proof fn trailing_zeros_multiply(digits: [u8], from: Int) {
  require 0 <= from <= digits.size, every at in from..digits.size { digits[at] == '0' }
  claim value_of(digits) == value_of(digits[..from]) * pow10(digits.size - from)

  value_of_split(digits, from)
  value_of_zeros(digits[from..])
}

pub proof fn value_bounds(digits: [u8]) {
  require are_digits(digits)
  decreases digits.size
  claim value_of(digits) < pow10(digits.size)
  claim if digits.size > 0 and digits[0] != '0' { value_of(digits) >= pow10(digits.size - 1) }

  if digits.size > 0 { value_bounds(digits[..digits.size - 1]) }
}

pub proof fn value_of_nines(nines: [u8]) {
  require every byte in nines { byte == '9' }
  claim value_of(nines) == pow10(nines.size) - 1
}

// Without trailing zeros, a fraction compares with a half as its digits compare with "5".
pub proof fn fraction_against_half(digits: [u8]) {
  require are_digits(digits), digits.size > 0, digits[digits.size - 1] != '0'
  claim value_of(digits) > 0
  claim digits.less("5") == (2 * value_of(digits) < pow10(digits.size))
  claim (digits == "5") == (2 * value_of(digits) == pow10(digits.size))

  rest = digits[1..]
  value_of_split(digits, 1)
  value_bounds(rest)
}

pub spec fn is_fraction(digits: [u8]) -> Bool { are_digits(digits) and not digits.ends_with("0") }

pub proof fn fraction_is_below_one(digits: [u8], places: Int) {
  claim if is_fraction(digits) and digits.size <= places {
    units = value_of(digits) * pow10(places - digits.size)
    0 <= units < pow10(places) and (units == 0) == (digits.size == 0)
  } by {
    value_bounds(digits)
    pow10_of_sum(digits.size, places - digits.size)
  }
}
