// A column's time zones. Their rules are built into the program, and never come from the machine.
import time
import tzdata
import zone { LocalTime, Zone }
import ./instant { Instant }
import ./problem { Problem }
import ./spec/zoning { can_be_written, clock_seconds, is_shown_as, wall_of }
import ./stamp { Stamp, max_offset_minutes }

const min_fixed_minutes = -12 * 60

pub type Choice = earlier | later

pub data Zones { source: Zone? = none, destination: Zone? = none, ambiguous: Choice? = none }

// The instant that a stamp stands for, and the offset that it had or was given.
pub data Found { instant: Instant, offset_minutes: Int, is_chosen: Bool }

// Reads an IANA name, or an offset such as +05:30.
pub fn parse_zone(text: Str) -> Zone? {
  if text.bytes is not ['+' | '-', _, _, ':', _, _] { return tzdata.load(text) }
  distance = try time.TimeOfDay.parse(text.bytes[1..])
  minutes = (distance.hour * 60 + distance.minute) * if text.starts_with("-") { -1 } else { 1 }
  if minutes < min_fixed_minutes or minutes > max_offset_minutes { return none }
  Zone.from_changes(zone.Offset { seconds: minutes * 60, name: text }, [])
}

pub fn Zones.apply_to(self, stamp: Stamp) -> Bool {
  (@source is not none or @destination is not none) and stamp.month != 0 and stamp.day != 0
}

pub fn Zones.find(self, stamp: Stamp) -> Found {
  claim succeeds == (zoning.source_offset(self, stamp) is some(offset) and can_be_written(offset))
  claim if succeeds {
    zoning.source_offset(self, stamp) == result.offset_minutes * 60
      and result.instant.seconds == clock_seconds(stamp) - result.offset_minutes * 60
      and result.instant.fraction == stamp.fraction
      and result.is_chosen == zoning.is_chosen(self, stamp)
  }

  wall = wall_time(stamp) else fail Problem.impossible_date
  (offset_minutes, is_chosen) = match stamp.offset_minutes {
    some(own) => (own, false)
    none => @source_offset(wall)
  }

  seconds = wall.date.at(wall.time).seconds() - offset_minutes * 60
  Found { instant: Instant { seconds, fraction: stamp.fraction }, offset_minutes, is_chosen }
}

// Also says whether the offset was one of two.
fn Zones.source_offset(self, wall: LocalTime) -> (Int, Bool) {
  source = @source else fail Problem.offset_missing
  match (source.to_moment(wall), @ambiguous) {
    (:unique(only), _) => (offset_minutes_at(source, only), false)
    (:ambiguous(chosen, _), some(:earlier)) | (:ambiguous(_, chosen), some(:later)) =>
      (offset_minutes_at(source, chosen), true)
    (:ambiguous(..), none) => fail Problem.ambiguous_time
    (:skipped(..), _) => fail Problem.skipped_time
  }
}

// Writes an instant as the destination's clocks show it, or with no such zone, at the given offset.
pub fn Zones.show(self, instant: Instant, offset_minutes: Int, has_offset: Bool) -> Stamp {
  claim if succeeds {
    is_shown_as(self, offset_minutes * 60, instant.seconds, result)
      and result.fraction == instant.fraction
  }

  // If there's a way to write it, this is the one.
  claim every other: Stamp {
    if is_shown_as(self, offset_minutes * 60, instant.seconds, other)
        and (other.offset_minutes is not none) == has_offset {
      succeeds
        and wall_of(result) == wall_of(other)
        and result.offset_minutes == other.offset_minutes
    }
  }

  destination = @destination else return instant.at_offset(offset_minutes)
  moment = Moment.from_seconds(instant.seconds)
  shown = instant.at_offset(offset_minutes_at(destination, moment))
  if has_offset { return shown }

  wall = wall_time(shown) else panic("an instant has a real date and time")
  if destination.to_moment(wall) != :unique(moment) { fail Problem.ambiguous_time }
  Stamp { ..shown, offset_minutes: none }
}

fn offset_minutes_at(clocks: Zone, moment: Moment) -> Int {
  seconds = clocks.offset_at(moment).seconds
  if seconds % 60 != 0 or seconds.abs() > max_offset_minutes * 60 { fail Problem.out_of_range }
  seconds / 60
}

// Clocks change only at whole seconds, so this leaves out the fraction.
fn wall_time(stamp: Stamp) -> LocalTime? {
  if not stamp.has_real_time() { return none }
  LocalTime {
    date: try stamp.date(),
    time: try time.TimeOfDay.of(stamp.hour, stamp.minute, stamp.second),
  }
}
