// Says what a column can store, and what its rule makes of a value that it can't. Only claims use
// this. Apart from how a float prints, which is only tested, it calls none of the code they judge.
import time
import ../column { Change, Column }
import ../column_type { ColumnType, Length }
import ../dialect { Database, Dialect }
import ../encoding { Encoding }
import ../floats { as_printed }
import ../number { Number }
import ../pattern { Shape }
import ../stamp { Stamp }
import ../value { Value }
import ./rounding { is_neighbor }
import ./zoning { arrives_as, clock_seconds, is_zoned }

// Whether the database has a column that keeps every digit that this type allows.
pub spec fn has_type(database: Database?, column_type: ColumnType) -> Bool {
  match (database, column_type) {
    (some(_), :stamp(_, places, _)) => places <= 6
    (some(:mysql), :decimal(precision, scale)) => precision <= 65 and scale <= 30
    (some(:mysql), :any_decimal) => false
    else => true
  }
}

// Whether the destination would store the value just as it is.
pub spec fn can_store(column: Column, destination: Dialect, value: Value) -> Bool {
  fits_as_declared(column, destination, value)
    and is_within_limits(destination, column.column_type, value)
}

pub spec fn can_store_its_zero_date(column: Column, destination: Dialect) -> Bool {
  if column.zero_date is some(replacement) {
    can_store(column, destination, replacement)
  } else {
    true
  }
}

// Only a column that needs a value has a stand-in.
pub spec fn can_store_its_stand_in(column: Column, destination: Dialect) -> Bool {
  if column.if_missing is some(stand_in) {
    not column.is_nullable and can_store(column, destination, stand_in)
  } else {
    true
  }
}

// The values in the column's rules are of its type, and it has a stand-in only if it needs a value.
pub spec fn has_well_formed_rules(column: Column) -> Bool {
  (if column.zero_date is some(value) { value.is_read_as(column.column_type) } else { true })
    and if column.if_missing is some(value) {
      value.is_read_as(column.column_type) and not column.is_nullable
    } else {
      true
    }
}

// No stand-in would make a missing value the same as an empty string or a marker's text.
pub spec fn keeps_missing_distinct(source: Dialect, destination: Dialect, column: Column) -> Bool {
  some(:text(text)) = column.if_missing else return true
  text.size > 0
    and not source.syntax.null_markers.has(text)
    and not destination.syntax.null_markers.has(text)
}

// 0000-00-00, with no offset and any time all zeros.
pub spec fn is_all_zero_date(value: Value) -> Bool {
  value is :stamp(_, stamp)
    and (stamp.year, stamp.month, stamp.day) == (0, 0, 0)
    and (stamp.hour, stamp.minute, stamp.second) == (0, 0, 0)
    and stamp.fraction.size == 0
    and stamp.offset_minutes is none
}

// The limits that a type's name doesn't show. In MySQL, text is TEXT, binary is BLOB and
// timestamptz is TIMESTAMP.
pub spec fn is_within_limits(destination: Dialect, column_type: ColumnType, value: Value) -> Bool {
  destination.database != :mysql or match (value, column_type) {
    (:text(text), :text(:unlimited)) => is_within(:bytes(65_535), destination.encoding, text)
    (:binary(bytes), :binary(none)) => bytes.size <= 65_535
    (:stamp(_, stamp), :stamp(_, _, true)) => is_mysql_timestamp(stamp)
    else => true
  }
}

// From 1970-01-01 00:00:01 UTC to exactly 2038-01-19 03:14:07 UTC.
spec fn is_mysql_timestamp(stamp: Stamp) -> Bool {
  if time.Date.of(stamp.year, stamp.month, stamp.day) is none { return false }
  offset = stamp.offset_minutes else return false
  seconds = clock_seconds(stamp) - offset * 60
  first = clock_seconds(Stamp { year: 1970, month: 1, day: 1, second: 1 })
  last = clock_seconds(Stamp { year: 2038, month: 1, day: 19, hour: 3, minute: 14, second: 7 })
  first <= seconds and (seconds < last or (seconds == last and stamp.fraction.size == 0))
}

spec fn fits_as_declared(column: Column, destination: Dialect, value: Value) -> Bool {
  match (value, column.column_type) {
    (:missing, _) => column.is_nullable
    (:text(text), :text(length)) => stores_text(destination, length, text)
    (:binary(bytes), :binary(some(max_bytes))) => bytes.size <= max_bytes
    (:binary(_), :binary(none)) | (:boolean(_), :boolean) => true
    (:number(number), _) => stores_number(destination, column.column_type, number)
    (:non_finite(_), :float(_)) => destination.stores_non_finite
    (:stamp(_, stamp), :stamp(shape, places, has_offset)) =>
      stores_stamp(destination, shape, places, has_offset, stamp)
    else => false
  }
}

// Whether the value had to change or has a zone, and became the one that its column's rules name,
// which fits. That a rounded float needs no more rounding is only tested.
pub spec fn is_fair_change(
  column: Column,
  destination: Dialect,
  changes: [Change],
  original: Value,
  changed: Value,
) -> Bool {
  if is_zoned(column.zones, original) {
    return is_fairly_zoned(column, changes, original, changed)
      and can_store(column, destination, changed)
  }

  not can_store(column, destination, original)
    and changes is [change]
    and rule_makes(column, destination, change, original, changed)
    and (column.column_type is :float(_) or can_store(column, destination, changed))
}

spec fn is_fairly_zoned(
  column: Column,
  changes: [Change],
  original: Value,
  changed: Value,
) -> Bool {
  (column.column_type, original, changed)
      is (:stamp(_, places, _), :stamp(shape, exact), :stamp(same_shape, arrived))
    and same_shape == shape
    and arrived.is_well_formed()
    and arrives_as(column.zones, column.rounding, places, changes, exact, arrived)
}

spec fn rule_makes(
  column: Column,
  destination: Dialect,
  change: Change,
  original: Value,
  changed: Value,
) -> Bool {
  match change {
    :truncated => column.may_truncate
      and is_truncated(column.column_type, destination.encoding, original, changed)
    :rounded => column.rounding is some(mode)
      and is_rounded(column.column_type, destination, mode, original, changed)
    :time_chosen => false  // Only a zone gives a choice.
    :zero_replaced => is_all_zero_date(original) and column.zero_date == changed
    :filled => original is :missing and column.if_missing == changed
  }
}

spec fn is_truncated(
  column_type: ColumnType,
  encoding: Encoding,
  original: Value,
  changed: Value,
) -> Bool {
  match (column_type, original, changed) {
    (:text(length), :text(text), :text(kept)) =>
      kept.size > 0 and is_longest_prefix(length, encoding, text, kept)
    (:binary(some(max_bytes)), :binary(bytes), :binary(kept)) =>
      kept.size == max_bytes and bytes.starts_with(kept)
    else => false
  }
}

spec fn is_rounded(
  column_type: ColumnType,
  destination: Dialect,
  mode: Round,
  original: Value,
  changed: Value,
) -> Bool {
  match (column_type, original, changed) {
    (:integer(_, _), :number(exact), :number(rounded)) => number_rounds_to(exact, rounded, 0, mode)
    (:decimal(_, scale), :number(exact), :number(rounded)) =>
      number_rounds_to(exact, rounded, scale, mode)
    // A plan allows a float no mode but half_even.
    (:float(size), :number(exact), :number(rounded)) =>
      as_printed(destination.database, size, exact) == rounded
    (:stamp(_, places, has_offset), :stamp(shape, exact), :stamp(same_shape, rounded)) => same_shape
        == shape
      and places < exact.fraction.size
      // Nothing is wrong with it but its places, so no rule moves 24:00:00 to the next day.
      and stores_stamp(destination, shape, exact.fraction.size, has_offset, exact)
      and exact.rounds_to(rounded, places, mode)
      and (shape is not :time or rounded.day == exact.day)
    else => false
  }
}

spec fn number_rounds_to(exact: Number, rounded: Number, scale: Int, mode: Round) -> Bool {
  rounded.scale == scale
    and scale < exact.scale
    and is_neighbor(mode, exact.units(), pow10(exact.scale - scale), rounded.units())
}

spec fn stores_number(destination: Dialect, column_type: ColumnType, number: Number) -> Bool {
  match column_type {
    :integer(low, high) => number.scale == 0 and low <= number.units() <= high
    :decimal(precision, scale) =>
      number.scale <= scale <= precision and number.is_below_power_of_ten(precision - scale)
    :any_decimal => true
    :float(size) => number.units() == 0 or as_printed(destination.database, size, number) == number
    else => false
  }
}

spec fn stores_stamp(
  destination: Dialect,
  shape: Shape,
  places: Int,
  has_offset: Bool,
  stamp: Stamp,
) -> Bool {
  stores_time(stamp, places, has_offset) and (shape is :time or stores_date(destination, stamp))
}

spec fn stores_time(stamp: Stamp, places: Int, has_offset: Bool) -> Bool {
  0 <= stamp.hour <= 23
    and 0 <= stamp.minute <= 59
    and 0 <= stamp.second <= 59
    and stamp.fraction.size <= places
    and match stamp.offset_minutes {
      some(minutes) => has_offset and -14 * 60 <= minutes <= 14 * 60
      none => not has_offset
    }
}

spec fn stores_date(destination: Dialect, stamp: Stamp) -> Bool {
  has_year = destination.min_year <= stamp.year <= 9999
  if stamp.month == 0 or stamp.day == 0 {
    return destination.stores_zero_dates
      and (has_year or stamp.year == 0)
      and stamp.month <= 12
      and stamp.day <= 31
  }

  has_year
    and 1 <= stamp.month <= 12
    and 1 <= stamp.day <= time.month_length(stamp.year, stamp.month)
}

pub spec fn stores_text(destination: Dialect, length: Length, text: [u8]) -> Bool {
  is_within(length, destination.encoding, text) and (destination.stores_nul or not text.has(0))
}

spec fn is_within(length: Length, encoding: Encoding, text: [u8]) -> Bool {
  match length {
    :unlimited => true
    :bytes(max_bytes) if encoding is :utf8 | :utf8mb3 => text.size <= max_bytes
    // The other encodings have one byte for each character.
    :bytes(max_chars) | :chars(max_chars) => text.char_count() <= max_chars
  }
}

pub spec fn is_longest_prefix(length: Length, encoding: Encoding, text: [u8], kept: [u8]) -> Bool {
  text.starts_with(kept)
    and text.is_boundary(kept.size)
    and is_within(length, encoding, kept)
    and every size in kept.size + 1..=text.size {
      not (text.is_boundary(size) and is_within(length, encoding, text[..size]))
    }
}
