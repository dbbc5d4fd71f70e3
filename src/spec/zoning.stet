// Says what a column's zones make of a time. Only claims use this, and it calls none of the code
// that they judge. It takes the library's word for what a zone's clocks show.
import time
import zone { LocalTime, Zone }
import ../column { Change }
import ../stamp { Stamp }
import ../value { Value }
import ../zones { Zones }
import ./rounding { seconds_round_to }

pub spec fn is_zoned(zones: Zones, value: Value) -> Bool {
  (zones.source is not none or zones.destination is not none)
    and value is :stamp(_, stamp)
    and stamp.month != 0
    and stamp.day != 0
}

// Whether `arrived` is the same instant as `exact`, or its rounding, and the changes say so.
pub spec fn arrives_as(
  zones: Zones,
  rounding: Round?,
  places: Int,
  changes: [Change],
  exact: Stamp,
  arrived: Stamp,
) -> Bool {
  given = source_offset(zones, exact) else return false
  shown = arrived_offset(zones, arrived) else return false
  (from, to) = (clock_seconds(exact) - given, clock_seconds(arrived) - shown)
  is_rounded = exact.fraction.size > places
  can_be_written(given)
    and is_shown_as(zones, given, to, arrived)
    and are_reported(changes, is_chosen(zones, exact), is_rounded)
    and if is_rounded {
      rounding is some(mode)
        and instant_rounds_to(from, exact.fraction, to, arrived.fraction, places, mode)
    } else {
      to == from and arrived.fraction == exact.fraction
    }
}

// Whether the stamp is that second on the destination's clocks, or with none, at the given offset.
pub spec fn is_shown_as(zones: Zones, given: Int, seconds: Int, stamp: Stamp) -> Bool {
  arrived_offset(zones, stamp) is some(offset)
    and clock_seconds(stamp) == seconds + offset
    and match zones.destination {
      some(clocks) => has_offset_at(clocks, seconds, offset)
        and can_be_written(offset)
        and (stamp.offset_minutes is not none or is_shown_only_at(clocks, seconds, stamp))
      none => offset == given
    }
}

spec fn is_shown_only_at(clocks: Zone, seconds: Int, stamp: Stamp) -> Bool {
  wall_of(stamp) is some(wall)
    and clocks.to_moment(wall) is :unique(only)
    and only.micros() == seconds * 1_000_000
}

spec fn are_reported(changes: [Change], was_chosen: Bool, was_rounded: Bool) -> Bool {
  match (was_chosen, was_rounded) {
    (false, false) => changes is []
    (true, false) => changes is [:time_chosen]
    (false, true) => changes is [:rounded]
    (true, true) => changes is [:time_chosen, :rounded]
  }
}

pub spec fn wall_of(stamp: Stamp) -> LocalTime? {
  date = time.Date.of(stamp.year, stamp.month, stamp.day) else return none
  time_of_day = time.TimeOfDay.of(stamp.hour, stamp.minute, stamp.second) else return none
  LocalTime { date, time: time_of_day }
}

// The whole seconds since 1970 began on the stamp's own clock.
pub spec fn clock_seconds(stamp: Stamp) -> Int {
  date = time.Date.of(stamp.year, stamp.month, stamp.day) else return 0
  ((time.epoch_day(date) * 24 + stamp.hour) * 60 + stamp.minute) * 60 + stamp.second
}

// The offset, in seconds, that a dump's time has or is given. It's none if that would be a guess.
pub spec fn source_offset(zones: Zones, stamp: Stamp) -> Int? {
  wall = wall_of(stamp) else return none
  if stamp.offset_minutes is some(minutes) { return minutes * 60 }
  clocks = zones.source else return none
  match clocks.to_moment(wall) {
    :unique(only) => clocks.offset_at(only).seconds
    :ambiguous(first, _) if zones.ambiguous == :earlier => clocks.offset_at(first).seconds
    :ambiguous(_, last) if zones.ambiguous == :later => clocks.offset_at(last).seconds
    else => none
  }
}

pub spec fn is_chosen(zones: Zones, stamp: Stamp) -> Bool {
  stamp.offset_minutes is none
    and zones.source is some(clocks)
    and wall_of(stamp) is some(wall)
    and clocks.to_moment(wall) is :ambiguous(..)
}

// Whoever reads the destination knows its zone, and has no rule to choose by.
pub spec fn arrived_offset(zones: Zones, stamp: Stamp) -> Int? {
  source_offset(Zones { source: zones.destination }, stamp)
}

pub spec fn can_be_written(offset: Int) -> Bool {
  offset % 60 == 0 and -14 * 3600 <= offset <= 14 * 3600
}

spec fn has_offset_at(clocks: Zone, seconds: Int, offset: Int) -> Bool {
  is_near(seconds) and clocks.offset_at(Moment.from_seconds(seconds)).seconds == offset
}

// Within about 12,000 years of 1970, as a Moment has to be and every stamp is.
spec fn is_near(seconds: Int) -> Bool { seconds.abs() < 400_000_000_000 }

// An instant is its seconds and the digits after them. It's measured from the start of its minute.
pub spec fn instant_rounds_to(
  seconds: Int,
  fraction: [u8],
  new_seconds: Int,
  new_fraction: [u8],
  places: Int,
  mode: Round,
) -> Bool {
  start = seconds - seconds.floor_mod(60)
  seconds_round_to(seconds - start, fraction, new_seconds - start, new_fraction, places, mode)
}

// Whether the stamp's whole second may stand for this moment, by its own offset or else on these
// clocks. This doesn't look at any rule.
spec fn may_mean(clocks: Zone?, stamp: Stamp, moment: Moment) -> Bool {
  wall = wall_of(stamp) else return false
  match stamp.offset_minutes {
    some(minutes) => moment.micros() == wall.date.at(wall.time).micros() - minutes * 60_000_000
    none => clocks is some(local) and local.shows(moment, wall)
  }
}

// Whichever instant a dump's time may mean, and whichever the new one may be taken for, they're the
// same, unless a choice or a rounding is reported. The library's claims leave out two years.
pub spec fn is_same_instant(
  zones: Zones,
  changes: [Change],
  exact: Stamp,
  arrived: Stamp,
  meant: Moment,
  taken: Moment,
) -> Bool {
  if exact.year is 0 | 9999 or arrived.year is 0 | 9999 { return true }
  if not may_mean(zones.source, exact, meant) or not may_mean(zones.destination, arrived, taken) {
    return true
  }

  gain = taken.micros() - meant.micros()
  max_gain = if changes.has(:rounded) { 1_000_000 } else { 0 }
  (gain >= 0 or (changes.has(:time_chosen) and zones.ambiguous == :earlier))
    and (gain <= max_gain or (changes.has(:time_chosen) and zones.ambiguous == :later))
    and (arrived.fraction == exact.fraction or changes.has(:rounded))
}

pub proof fn arrives_as_the_same_instant(
  zones: Zones,
  rounding: Round?,
  places: Int,
  changes: [Change],
  exact: Stamp,
  arrived: Stamp,
  meant: Moment,
  taken: Moment,
) {
  about arrives_as(zones, rounding, places, changes, exact, arrived),
    is_same_instant(zones, changes, exact, arrived, meant, taken)
  claim if arrives_as(zones, rounding, places, changes, exact, arrived)
      and exact.is_well_formed()
      and arrived.is_well_formed() {
    is_same_instant(zones, changes, exact, arrived, meant, taken)
  }

  // Each side's offset fixes its instant, and only a rounding comes between those.
  offset_gives_the_instant(zones, exact, meant)

  // Whoever reads the destination takes its zone as their source.
  offset_gives_the_instant(Zones { source: zones.destination }, arrived, taken)
}

proof fn offset_gives_the_instant(zones: Zones, stamp: Stamp, moment: Moment) {
  claim if source_offset(zones, stamp) is some(offset)
      and stamp.year is not 0 | 9999
      and may_mean(zones.source, stamp, moment) {
    found = (clock_seconds(stamp) - offset) * 1_000_000
    (found >= moment.micros() or (is_chosen(zones, stamp) and zones.ambiguous == :earlier))
      and (found <= moment.micros() or (is_chosen(zones, stamp) and zones.ambiguous == :later))
  }
}

pub proof fn a_second_has_one_wall(first: Stamp, second: Stamp) {
  about clock_seconds(first), clock_seconds(second)
  claim if wall_of(first) is not none
      and wall_of(second) is not none
      and clock_seconds(first) == clock_seconds(second) {
    wall_of(first) == wall_of(second)
  }
}
