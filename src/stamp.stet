// A date, a time of day or both, as a dump spells it. It may not exist, as 0000-00-00 doesn't.
import time
import ./number { Number }
import ./spec/digits {
  are_digits, is_fraction, trailing_zeros_multiply, value_bounds, value_of, value_of_join,
}
import ./spec/rounding { is_neighbor, seconds_round_to, stays_between, ticks }

pub const seconds_per_day = 24 * 3600
pub const max_offset_minutes = 14 * 60

// The parts that a date or a time lacks keep their defaults.
pub data Stamp {
  year: Int = 2000,
  month: Int = 1,
  day: Int = 1,
  hour: Int = 0,
  minute: Int = 0,
  second: Int = 0,
  fraction: Text = "",  // The digits after the second's point, without trailing zeros.
  offset_minutes: Int? = none,
}

// What any stamp that's read from a dump is like, whether or not it exists.
pub spec fn Stamp.is_well_formed(self) -> Bool {
  @month >= 0
    and @day >= 0
    and @hour >= 0
    and @minute >= 0
    and @second >= 0
    and is_fraction(@fraction)
}

// The whole seconds from a midnight that was `days` earlier than its own.
spec fn Stamp.since_midnight(self, days: Int) -> Int {
  ((days * 24 + @hour) * 60 + @minute) * 60 + @second
}

spec fn Stamp.has_same_day(self, other: Stamp) -> Bool {
  other.year == @year and other.month == @month and other.day == @day
}

pub spec fn Stamp.rounds_to(self, rounded: Stamp, places: Int, mode: Round) -> Bool {
  is_same_day = @has_same_day(rounded)
  is_next_day = time.Date.of(@year, @month, @day) is some(first)
    and time.Date.of(rounded.year, rounded.month, rounded.day) is some(second)
    and time.epoch_day(second) == time.epoch_day(first) + 1
  (is_same_day or is_next_day)
    and rounded.is_well_formed()
    and rounded.hour < 24
    and rounded.minute < 60
    and rounded.second < 60
    and rounded.offset_minutes == @offset_minutes
    and seconds_round_to(
      @since_midnight(0),
      @fraction,
      rounded.since_midnight(if is_same_day { 0 } else { 1 }),
      rounded.fraction,
      places,
      mode,
    )
}

pub fn Stamp.date(self) -> time.Date? { time.Date.of(@year, @month, @day) }

// The whole seconds since 1970 began in UTC. It's none without a real date and an offset.
pub fn Stamp.unix_seconds(self) -> Int? {
  days = (try @date()).day_number()
  minutes = @hour * 60 + @minute - try @offset_minutes
  days * seconds_per_day + minutes * 60 + @second
}

// MySQL writes zero for a month or a day that's unknown.
pub fn Stamp.has_zero_month_or_day(self) -> Bool {
  (@month == 0 or @day == 0) and @month <= 12 and @day <= 31
}

// Whether this is 0000-00-00, with no offset and any time all zeros.
pub fn Stamp.is_all_zeros(self) -> Bool { self == Stamp { year: 0, month: 0, day: 0 } }

// Loaders that accept 24:00:00 or a leap second move it to the next day or minute.
pub fn Stamp.has_real_time(self) -> Bool {
  if @offset_minutes is some(offset) and offset.abs() > max_offset_minutes { return false }
  @hour < 24 and @minute < 60 and @second < 60
}

// Returns none if rounding carries into a day that doesn't exist.
pub fn Stamp.rounded(self, places: Size, mode: Round) -> Stamp? {
  require places < @fraction.size
  proved require @is_well_formed(), @hour < 24, @minute < 60, @second < 60
  claim if result is some(rounded) { @rounds_to(rounded, places, mode) }
  claim if result is some(rounded) { rounded.year >= @year }
  claim every other: Stamp {
    if @rounds_to(other, places, mode) { result is some(rounded) and rounded.day == other.day }
  }

  exact = Number.parse("{@hour * 3600 + @minute * 60 + @second}.{@fraction}")
    else panic("a fraction has only digits")
  spec second_of_day = @hour * 3600 + @minute * 60 + @second
  spec exact_ticks = ticks(@since_midnight(0), @fraction, @fraction.size)
  prove exact.scale == @fraction.size and exact.units() == exact_ticks by {
    number.plain_spelling(decimal(second_of_day), @fraction, exact)
  }

  text = exact.rounded(places, mode).text()
  (whole, fraction) = text.cut('.')
  seconds = whole.to_int() else panic("a number starts with digits")
  spec digits = fraction else ""
  spec kept = digits.trim_end_chars("0")
  proof {
    prove are_digits(whole) and are_digits(digits) and digits.size == places
    value_of_join(whole, digits)
    value_bounds(digits)
    value_bounds(@fraction)
    trailing_zeros_multiply(digits, kept.size)
    pow10_of_sum(places, @fraction.size - places)
    units = seconds * pow10(places) + value_of(kept) * pow10(places - kept.size)
    step = pow10(@fraction.size - places)
    prove is_neighbor(mode, exact_ticks, step, units)
    low = second_of_day * pow10(places)
    stays_between(mode, exact.units(), step, units, low, low + pow10(places))
    prove second_of_day <= seconds <= second_of_day + 1
    day_follows_from_ticks(self, places, mode, units)
  }

  stamp = Stamp {
    ..self,
    hour: seconds % seconds_per_day / 3600,
    minute: seconds % 3600 / 60,
    second: seconds % 60,
    fraction: (fraction else "").trim_end_chars("0"),
  }

  prove stamp.hour * 3600 + stamp.minute * 60 + stamp.second == seconds % seconds_per_day
  prove ticks(
    stamp.since_midnight(if seconds < seconds_per_day { 0 } else { 1 }),
    stamp.fraction,
    places,
  ) == seconds * pow10(places) + value_of(kept) * pow10(places - kept.size)
  if seconds < seconds_per_day { return stamp }
  next = try (try @date()).plus_days(1)
  proof if @date() is some(date) {
    prove every other: time.Date { time.date_of_epoch_day(time.epoch_day(other)) == other } by {
      time.epoch_day_round_trip(other)
    }
  }

  Stamp { ..stamp, year: next.year, month: next.month, day: next.day }
}

proof fn day_follows_from_ticks(exact: Stamp, places: Int, mode: Round, units: Int) {
  require is_neighbor(
    mode,
    ticks(exact.since_midnight(0), exact.fraction, exact.fraction.size),
    pow10(exact.fraction.size - places),
    units,
  )
  claim every other: Stamp {
    if exact.rounds_to(other, places, mode) {
      exact.has_same_day(other) == (units < seconds_per_day * pow10(places))
    }
  } by {
    ticks_fit_in_a_day(other, places)
  }
}

proof fn ticks_fit_in_a_day(stamp: Stamp, places: Int) {
  require stamp.is_well_formed(), stamp.fraction.size <= places
  require stamp.hour < 24, stamp.minute < 60, stamp.second < 60
  claim ticks(stamp.since_midnight(0), stamp.fraction, places)
    < seconds_per_day * pow10(places)
    <= ticks(stamp.since_midnight(1), stamp.fraction, places)

  value_bounds(stamp.fraction)
  pow10_of_sum(stamp.fraction.size, places - stamp.fraction.size)
}
