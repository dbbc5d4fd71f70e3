// What each rounding mode means, in arithmetic. Only claims use this.
import ./digits { fraction_is_below_one, is_fraction, value_of }

// Whether `rounded` steps is the neighbor of `exact` that the mode names.
pub spec fn is_neighbor(mode: Round, exact: Int, step: Int, rounded: Int) -> Bool {
  error = rounded * step - exact
  is_away = if exact < 0 { error <= 0 } else { error >= 0 }
  is_nearest = -step < 2 * error < step
  is_tie = 2 * error == step or 2 * error == -step
  -step < error < step and match mode {
    :up => is_away
    :down => error == 0 or not is_away
    :ceiling => error >= 0
    :floor => error <= 0
    :half_up => is_nearest or (is_tie and is_away)
    :half_down => is_nearest or (is_tie and not is_away)
    :half_even => is_nearest or (is_tie and rounded % 2 == 0)
  }
}

// No mode carries a number past one that needs no rounding.
pub proof fn stays_between(mode: Round, exact: Int, step: Int, rounded: Int, low: Int, high: Int) {
  require is_neighbor(mode, exact, step, rounded), low * step <= exact <= high * step
  claim low <= rounded <= high
}

pub proof fn only_one_neighbor(mode: Round, exact: Int, step: Int, first: Int, second: Int) {
  about is_neighbor(mode, exact, step, first), is_neighbor(mode, exact, step, second)
  claim if is_neighbor(mode, exact, step, first) and is_neighbor(mode, exact, step, second) {
    first == second
  }
}

// Some seconds and the digits after them, in units of the last of `places`.
pub spec fn ticks(seconds: Int, fraction: [u8], places: Int) -> Int {
  seconds * pow10(places) + value_of(fraction) * pow10(places - fraction.size)
}

// Both counts of seconds have the same start: midnight for a stamp, and its minute for an instant.
pub spec fn seconds_round_to(
  seconds: Int,
  fraction: [u8],
  new_seconds: Int,
  new_fraction: [u8],
  places: Int,
  mode: Round,
) -> Bool {
  new_fraction.size <= places < fraction.size
    and is_neighbor(
      mode,
      ticks(seconds, fraction, fraction.size),
      pow10(fraction.size - places),
      ticks(new_seconds, new_fraction, places),
    )
}

// Any two results of a rounding are in the same second, and both or neither are at its start.
pub proof fn roundings_agree(
  seconds: Int,
  fraction: [u8],
  first: Int,
  first_fraction: [u8],
  second: Int,
  second_fraction: [u8],
  places: Int,
  mode: Round,
) {
  about seconds_round_to(seconds, fraction, first, first_fraction, places, mode),
    seconds_round_to(seconds, fraction, second, second_fraction, places, mode)
  claim if seconds_round_to(seconds, fraction, first, first_fraction, places, mode)
      and seconds_round_to(seconds, fraction, second, second_fraction, places, mode)
      and is_fraction(first_fraction)
      and is_fraction(second_fraction) {
    first == second and (first_fraction.size == 0) == (second_fraction.size == 0)
  }

  fraction_is_below_one(first_fraction, places)
  fraction_is_below_one(second_fraction, places)
}

pub proof fn rounding_gains_at_most_a_second(
  seconds: Int,
  fraction: [u8],
  new_seconds: Int,
  new_fraction: [u8],
  places: Int,
  mode: Round,
) {
  about seconds_round_to(seconds, fraction, new_seconds, new_fraction, places, mode)
  claim if seconds_round_to(seconds, fraction, new_seconds, new_fraction, places, mode)
      and is_fraction(fraction)
      and is_fraction(new_fraction) {
    seconds <= new_seconds <= seconds + 1
  } by {
    fraction_is_below_one(fraction, fraction.size)
    fraction_is_below_one(new_fraction, places)
    pow10_of_sum(places, fraction.size - places)
  }
}
