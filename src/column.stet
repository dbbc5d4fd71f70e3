// Decides whether a destination's column can store a value. This is the only place where a value is
// changed on purpose.
import time
import ./column_type { ColumnType, FloatSize, Length }
import ./dialect { Dialect }
import ./encoding { Encoding }
import ./floats { as_printed }
import ./number { Number }
import ./pattern { Shape }
import ./problem { Problem }
import ./spec/fitting {
  can_store, can_store_its_stand_in, can_store_its_zero_date, is_fair_change, is_longest_prefix,
  is_within_limits, stores_text,
}
import ./spec/zoning { is_zoned }
import ./stamp { Stamp }
import ./value { Value }
import ./zones { Zones }

const max_integer_digits = 20          // The largest u64 has this many.
const mysql_max_bytes = 65_535         // in a TEXT or a BLOB
const mysql_last_second = 0x7fff_ffff  // 2038-01-19 03:14:07 UTC, where TIMESTAMP ends

pub data Column {
  name: Text,
  column_type: ColumnType,
  is_nullable: Bool = true,
  rounding: Round? = none,
  may_truncate: Bool = false,
  zones: Zones = Zones {},
  zero_date: Value? = none,   // What to write for 0000-00-00, if the column can't store that.
  if_missing: Value? = none,  // The stand-in to write for a missing value.
}

pub table Change | explanation: Str {
  rounded        | "the column's rule rounded the value"
  truncated      | "the column's rule shortened the value"
  time_chosen    | "the column's rule chose one of two instants"
  zero_replaced  | "the column's rule replaced a zero date"
  filled         | "the column's rule filled in a missing value"
}

// The changes are in the order that they were made. A time that's only given a zone or moved has
// none.
pub type Fit = exact | changed(List<Change>, Value)

// Fails if the column can't store the value, even by its rule.
pub fn Column.fit(self, destination: Dialect, value: Value) -> Fit {
  proved require value.is_read_as(@column_type), can_store_its_zero_date(self, destination)
  proved require can_store_its_stand_in(self, destination)

  // A value is left alone if the destination can store it and no zone applies, and only then.
  claim (succeeds and result is :exact)
    == (can_store(self, destination, value) and not is_zoned(@zones, value))

  // A changed value is the one that the rule names.
  claim if succeeds and result is :changed(changes, changed) {
    is_fair_change(self, destination, changes, value, changed)
  }

  // No value is refused that its column's rule could make fit.
  claim if fails {
    every changes: List<Change> {
      every changed: Value {
        not is_fair_change(self, destination, changes, value, changed)
      }
    }
  }

  // No value is rounded or shortened without a rule.
  claim if succeeds and result is :changed(changes, _) and changes.has(:rounded) {
    @rounding is not none
  }

  claim if succeeds and result is :changed(changes, _) and changes.has(:truncated) { @may_truncate }

  // No rule turns a value into a missing one or an empty string, or changes either of those,
  // except that a zero date may be made missing, and a missing value may be filled in.
  claim if succeeds and result is :changed(changes, changed) {
    (value is :missing) == (changes is [:filled])
      and (changed is not :missing or changes is [:zero_replaced])
      and not value.is_empty_text()
      and (not changed.is_empty_text() or changes is [:filled])
  }

  if value is :missing and @if_missing is some(stand_in) { return :changed([:filled], stand_in) }

  if @zero_date is some(replacement)
      and value is :stamp(_, stamp)
      and stamp.is_all_zeros()
      and @refusal(destination, value) is not none {
    return :changed([:zero_replaced], replacement)
  }

  if value is :stamp(shape, stamp) and @zones.apply_to(stamp) {
    return @fit_instant(destination, shape, stamp)
  }

  @fit_within_limits(destination, value)
}

// Says why the column can't store the value as it stands, with no help from its rules.
pub fn Column.refusal(self, destination: Dialect, value: Value) -> Problem? {
  proved require value.is_read_as(@column_type)
  claim (result is none) == can_store(self, destination, value)

  without_rules = Column { name: @name, column_type: @column_type, is_nullable: @is_nullable }
  _ = without_rules.fit_within_limits(destination, value) catch problem { return problem }
  none
}

fn Column.fit_within_limits(self, destination: Dialect, value: Value) -> Fit {
  proved require value.is_read_as(@column_type)

  fit = @fit_as_declared(destination, value)
  check_limits(destination, @column_type, if fit is :changed(_, changed) { changed } else { value })
  fit
}

// This takes the value as its rule left it, since rounding can carry an instant across a limit.
fn check_limits(destination: Dialect, column_type: ColumnType, stored: Value) {
  claim succeeds == is_within_limits(destination, column_type, stored)

  if destination.database != :mysql { return }
  match (stored, column_type) {
    (:text(text), :text(:unlimited)) => {
      kept = prefix_within(:bytes(mysql_max_bytes), destination.encoding, text)
      if kept.size < text.size { fail Problem.too_long }
    }
    (:binary(bytes), :binary(none)) if bytes.size > mysql_max_bytes => fail Problem.too_long
    (:stamp(_, stamp), :stamp(_, _, true)) => {
      seconds = stamp.unix_seconds() else fail Problem.out_of_range
      is_past_end = seconds + Int(not stamp.fraction.is_empty()) > mysql_last_second
      if seconds < 1 or is_past_end { fail Problem.out_of_range }
    }
    else => {}
  }
}

fn Column.fit_as_declared(self, destination: Dialect, value: Value) -> Fit {
  proved require value.is_read_as(@column_type)

  match (value, @column_type) {
    (:missing, _) => if @is_nullable { :exact } else { fail Problem.not_nullable }
    (:text(text), :text(length)) => @fit_text(destination, text, length)
    (:binary(bytes), :binary(some(max_bytes))) if bytes.size > max_bytes => {
      if not @may_truncate { fail Problem.too_long }
      :changed([:truncated], :binary(bytes[..max_bytes]))
    }
    (:binary(_), :binary(_)) | (:boolean(_), :boolean) | (:number(_), :any_decimal) => :exact
    (:number(number), :integer(low, high)) =>
      @fit_number(number, 0, whole => is_between(low, high, whole))
    (:number(number), :decimal(precision, scale)) =>
      @fit_number(number, scale, stored => stored.whole_digit_count() <= precision - scale)
    (:number(number), :float(size)) => @fit_float(destination, number, size)
    (:non_finite(_), :float(_)) if destination.stores_non_finite => :exact
    (:non_finite(_), _) => fail Problem.not_finite
    (:stamp(_, stamp), :stamp(shape, places, has_offset)) => {
      check_stamp(destination, shape, stamp)
      if has_offset and stamp.offset_minutes is none { fail Problem.offset_missing }
      if not has_offset and stamp.offset_minutes is not none { fail Problem.offset_lost }
      @fit_stamp(stamp, shape, places)
    }
    else => panic("a value is read as its column's type")
  }
}

fn Column.fit_text(self, destination: Dialect, text: Str, length: Length) -> Fit {
  claim (succeeds and result is :exact) == stores_text(destination, length, text)
  claim if succeeds and result is :changed(changes, changed) {
    changes is [:truncated]
      and changed is :text(kept)
      and is_longest_prefix(length, destination.encoding, text, kept)
      and stores_text(destination, length, kept)
  }

  claim if fails and @may_truncate {
    every other: Text {
      if is_longest_prefix(length, destination.encoding, text, other) {
        other.size == 0 or not stores_text(destination, length, other)
      }
    }
  }

  kept = prefix_within(length, destination.encoding, text)
  if not destination.stores_nul and kept.has(0) { fail Problem.nul_character }
  if kept.size == text.size { return :exact }
  if not @may_truncate or kept.is_empty() { fail Problem.too_long }
  :changed([:truncated], :text(kept))
}

fn prefix_within(length: Length, encoding: Encoding, text: Str) -> Str {
  claim is_longest_prefix(length, encoding, text, result) by {
    prove every size in result.size + 1..=text.size {
      result.char_count() < text.bytes[..size].char_count()
    }
  }

  match length {
    :unlimited => text
    :chars(max_chars) => text.first_chars(max_chars)
    :bytes(max_bytes) => encoding.prefix_within(max_bytes, text)
  }
}

// The range is tested after rounding, which can give 99.995 another digit.
fn Column.fit_number(self, number: Number, scale: Size, is_in_range: fn(Number) -> Bool) -> Fit {
  if number.scale <= scale {
    return if is_in_range(number) { :exact } else { fail Problem.out_of_range }
  }

  mode = @rounding else fail Problem.too_precise
  rounded = number.rounded(scale, mode)
  if not is_in_range(rounded) { fail Problem.out_of_range }
  :changed([:rounded], :number(rounded))
}

fn is_between(low: Int, high: u64, whole: Number) -> Bool {
  claim if whole.scale == 0 { result == (low <= whole.units() <= high) }

  if whole.whole_digit_count() > max_integer_digits { return false }
  prove whole.is_below_power_of_ten(max_integer_digits)
  integer = i128.parse(whole.text()) catch _ { panic("a short whole number fits in an i128") }
  low <= integer <= high
}

// A float fits if the destination would print the same number, so 0.1 does.
fn Column.fit_float(self, destination: Dialect, number: Number, size: FloatSize) -> Fit {
  claim (succeeds and result is :exact)
    == (number.units() == 0 or as_printed(destination.database, size, number) == number)
  claim if succeeds and result is :changed(_, changed) {
    changed is :number(nearest) and as_printed(destination.database, size, number) == nearest
  }

  if number.is_zero() { return :exact }  // A float keeps the sign of zero, but doesn't print it.
  nearest = as_printed(destination.database, size, number) else fail Problem.out_of_range
  if nearest == number { return :exact }
  if @rounding is none { fail Problem.too_precise }
  :changed([:rounded], :number(nearest))
}

fn check_stamp(destination: Dialect, shape: Shape, stamp: Stamp) {
  if not stamp.has_real_time() { fail Problem.impossible_date }
  if shape is :time { return }
  if stamp.has_zero_month_or_day() {
    if not destination.stores_zero_dates { fail Problem.zero_date }
    if stamp.year == 0 { return }
  } else if stamp.date() is none {
    fail Problem.impossible_date
  }

  if stamp.year < destination.min_year or time.Year.of(stamp.year) is none {
    fail Problem.out_of_range
  }
}

fn Column.fit_stamp(self, stamp: Stamp, shape: Shape, places: Size) -> Fit {
  proved require stamp.is_well_formed(), stamp.hour < 24, stamp.minute < 60, stamp.second < 60

  if stamp.fraction.size <= places { return :exact }
  mode = @rounding else fail Problem.too_precise
  rounded = stamp.rounded(places, mode) else fail Problem.out_of_range
  if shape is :time and rounded.day != stamp.day { fail Problem.out_of_range }
  :changed([:rounded], :stamp(shape, rounded))
}

// The column's range applies only to the result.
fn Column.fit_instant(self, destination: Dialect, shape: Shape, stamp: Stamp) -> Fit {
  spec value = Value.stamp(shape, stamp)
  proved require value.is_read_as(@column_type), is_zoned(@zones, value)
  claim if succeeds {
    result is :changed(changes, changed)
      and is_fair_change(self, destination, changes, value, changed)
  }

  claim if fails {
    every changes: List<Change> {
      every changed: Value {
        not is_fair_change(self, destination, changes, value, changed)
      }
    }
  }

  :stamp(_, places, has_offset) = @column_type else panic("a value is read as its column's type")
  found = @zones.find(stamp)
  var instant = found.instant, changes = List<Change>()
  if found.is_chosen { changes.push(:time_chosen) }
  if instant.fraction.size > places {
    instant = instant.rounded(places, @rounding else fail Problem.too_precise)
    changes.push(:rounded)
  }

  shown = Value.stamp(shape, @zones.show(instant, found.offset_minutes, has_offset))
  if @refusal(destination, shown) is some(problem) { fail problem }
  :changed(changes, shown)
}
