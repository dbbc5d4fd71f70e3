// Works out the number that a destination gives back for a float. The standard library's printer
// won't do, since it breaks ties and treats halfway spellings in its own way.
import big { Integer }
import ./column_type { FloatSize }
import ./dialect { Database }
import ./number { Number }

const max_small_power = 27  // 5 to this power fits in an Int.
const powers_of_five = List.filled_by(max_small_power + 1, power => Int(5).pow(power))

// A float without its sign is `mantissa` times 2 to the power of `exponent`. At most powers of two,
// the float below is only half as far away as the one above.
type Float { mantissa: Int, exponent: Int, has_close_neighbor: Bool }

// Returns the nearest float as the destination prints it, or none if the number is too large.
pub fn as_printed(database: Database?, size: FloatSize, number: Number) -> Number? {
  float = match size {
    :single => Float.of_bits(Int((try number.text().to_f32()).abs().bits()), 23, -149)
    :double => Float.of_bits(Int((try number.text().to_float()).abs().bits()), 52, -1074)
  }

  if float.mantissa == 0 { return Number.parse("0") }
  (digits, power) = float.shortest_spelling(allows_halfway: database != :postgres)
  Number.parse("{if number.is_negative { -digits } else { digits }}e{power}")
    else panic("a float's exponent has at most three digits")
}

fn Float.of_bits(bits: Int, fraction_bits: Int, min_exponent: Int) -> Float {
  steps_up = max((bits >> fraction_bits) - 1, 0)  // Subnormal floats share the lowest exponent.
  mantissa = bits - (steps_up << fraction_bits)
  Float {
    mantissa,
    exponent: min_exponent + steps_up,
    has_close_neighbor: steps_up > 0 and mantissa == 1 << fraction_bits,
  }
}

// Returns the fewest digits that read as this float, and the power of ten to multiply them by.
// Among several it takes the nearest, and in a tie the even one.
fn Float.shortest_spelling(self, allows_halfway: Bool) -> (Int, Int) {
  // These count quarters of the gap to the next float. `low` and `high` are the halfway points.
  (exact, twos) = (4 * @mantissa, @exponent - 2)
  (low, high) = (exact - if @has_close_neighbor { 1 } else { 2 }, exact + 2)

  // log10(2) is about 0.30103, so this unit is small enough to have multiples between them.
  var power = (twos * 30_103).floor_div(100_000)

  // The spellings are `first` to `last` units. A halfway point reads as the even float.
  var (first, last) = if allows_halfway and @mantissa % 2 == 0 {
    (in_units(low, twos, power, :ceiling), in_units(high, twos, power, :floor))
  } else {
    (in_units(low, twos, power, :floor) + 1, in_units(high, twos, power, :ceiling) - 1)
  }

  while first.ceil_div(10) <= last / 10 {
    (first, last, power) = (first.ceil_div(10), last / 10, power + 1)
  }

  // The nearest multiple may read as another float, and then the next one is the answer.
  (in_units(exact, twos, power, :half_even).clamp(first, last), power)
}

// Returns `count` * 2^`twos` / 10^`power`, rounded as the mode says.
fn in_units(count: Int, twos: Int, power: Int, mode: Round) -> Int {
  (twos_above, twos_below) = (max(twos - power, 0), max(power - twos, 0))
  (fives_above, fives_below) = (max(-power, 0), max(power, 0))

  // Most floats are of a size that needs no big numbers, which are much slower.
  if power.abs() <= max_small_power and (twos - power).abs() <= 64 {
    above = (i128(count) * powers_of_five[fives_above]) << twos_above
    below = i128(powers_of_five[fives_below]) << twos_below
    return Int(above.div_round(below, mode) else panic("a power isn't zero"))
  }

  five = Integer.from_int(5)
  above = five.pow(fives_above).mul_int(count).shl(twos_above)
  below = five.pow(fives_below).shl(twos_below)
  above.div_rounded(below, mode)?.to_int() else panic("a float has under 19 digits in such units")
}
