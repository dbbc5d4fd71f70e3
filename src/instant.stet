// A point in time, to any number of places. Unlike a stamp, it may lie outside the years 0 to 9999
// on its way from one zone to another.
import time
import ./problem { Problem }
import ./spec/digits { is_fraction }
import ./spec/zoning { clock_seconds, instant_rounds_to, wall_of }
import ./stamp { Stamp, seconds_per_day }

pub data Instant {
  seconds: Int,    // since 1970 began in UTC
  fraction: Text,  // as in a Stamp
}

// It's rounded within its minute, so `up` means later even before 1970, as it does for any stamp.
pub fn Instant.rounded(self, places: Size, mode: Round) -> Instant {
  require places < @fraction.size
  proved require is_fraction(@fraction)
  claim instant_rounds_to(@seconds, @fraction, result.seconds, result.fraction, places, mode)
  claim is_fraction(result.fraction)

  exact = Stamp { second: @seconds.floor_mod(60), fraction: @fraction }
  rounded = exact.rounded(places, mode) else panic("a day's first minute rounds within that day")
  Instant {
    seconds: @seconds - exact.second + rounded.minute * 60 + rounded.second,
    fraction: rounded.fraction,
  }
}

// Fails if the date at that offset is outside the years 0 to 9999.
pub fn Instant.at_offset(self, offset_minutes: Int) -> Stamp {
  claim if succeeds {
    wall_of(result) is not none
      and clock_seconds(result) == @seconds + offset_minutes * 60
      and result.fraction == @fraction
      and result.offset_minutes == offset_minutes
  }

  claim every stamp: Stamp {
    if wall_of(stamp) is not none and clock_seconds(stamp) == @seconds + offset_minutes * 60 {
      succeeds
    }
  }

  seconds = @seconds + offset_minutes * 60
  day = time.DayNumber.of(seconds.floor_div(seconds_per_day)) else fail Problem.out_of_range
  date = time.Date.from_day_number(day)
  second_of_day = seconds.floor_mod(seconds_per_day)
  Stamp {
    year: date.year,
    month: date.month,
    day: date.day,
    hour: second_of_day / 3600,
    minute: second_of_day % 3600 / 60,
    second: second_of_day % 60,
    fraction: @fraction,
    offset_minutes,
  }
}
