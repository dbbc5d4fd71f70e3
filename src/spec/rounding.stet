// What each rounding mode means, in arithmetic. Only claims use this.

// Whether `rounded` steps is the neighbor of `exact` that the mode names.
pub spec fn is_neighbor(mode: Round, exact: Int, step: Int, rounded: Int) -> Bool {
  error = rounded * step - exact
  is_away = if exact < 0 { error <= 0 } else { error >= 0 }
  is_nearest = -step < 2 * error < step
  is_tie = 2 * error == step or 2 * error == -step
  -step < error < step and match mode {
    :up => is_away
    :down => error == 0 or not is_away
    :ceiling => error >= 0
    :floor => error <= 0
    :half_up => is_nearest or (is_tie and is_away)
    :half_down => is_nearest or (is_tie and not is_away)
    :half_even => is_nearest or (is_tie and rounded % 2 == 0)
  }
}

// No mode carries a number past one that needs no rounding.
pub proof fn stays_between(mode: Round, exact: Int, step: Int, rounded: Int, low: Int, high: Int) {
  require is_neighbor(mode, exact, step, rounded), low * step <= exact <= high * step
  claim low <= rounded <= high
}

pub proof fn only_one_neighbor(mode: Round, exact: Int, step: Int, first: Int, second: Int) {
  about is_neighbor(mode, exact, step, first), is_neighbor(mode, exact, step, second)
  claim if is_neighbor(mode, exact, step, first) and is_neighbor(mode, exact, step, second) {
    first == second
  }
}
