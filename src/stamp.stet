// A date, a time of day or both, as a dump spells it. It may not exist, as 0000-00-00 doesn't.
import time
import ./number { Number }

const seconds_per_day = 24 * 3600
const max_offset_minutes = 14 * 60

// The parts that a date or a time lacks keep their defaults.
pub data Stamp {
  year: Int = 2000,
  month: Int = 1,
  day: Int = 1,
  hour: Int = 0,
  minute: Int = 0,
  second: Int = 0,
  fraction: Text = "",  // The digits after the second's point, without trailing zeros.
  offset_minutes: Int? = none,
}

pub fn Stamp.date(self) -> time.Date? { time.Date.of(@year, @month, @day) }

// MySQL writes zero for a month or a day that's unknown.
pub fn Stamp.is_zero_date(self) -> Bool {
  (@month == 0 or @day == 0) and @month <= 12 and @day <= 31
}

// Loaders that accept 24:00:00 or a leap second move it to the next day or minute.
pub fn Stamp.has_real_time(self) -> Bool {
  if @offset_minutes is some(offset) and offset.abs() > max_offset_minutes { return false }
  @hour < 24 and @minute < 60 and @second < 60
}

// Returns none if rounding carries into a day that doesn't exist.
pub fn Stamp.rounded(self, places: Size, mode: Round) -> Stamp? {
  require places < @fraction.size

  exact = Number.parse("{@hour * 3600 + @minute * 60 + @second}.{@fraction}")
    else panic("a fraction has only digits")
  text = exact.rounded(places, mode).text()
  (whole, fraction) = text.cut('.')
  seconds = whole.to_int() else panic("a number starts with digits")
  stamp = Stamp {
    ..self,
    hour: seconds % seconds_per_day / 3600,
    minute: seconds % 3600 / 60,
    second: seconds % 60,
    fraction: (fraction else "").trim_end_chars("0"),
  }

  if seconds < seconds_per_day { return stamp }
  next = try (try @date()).plus_days(1)
  Stamp { ..stamp, year: next.year, month: next.month, day: next.day }
}
