// Patterns such as DD/MM/YYYY HH24:MI:SS.FF, which say how a dialect spells dates and times.
import time
import ./spec/digits { are_digits }
import ./stamp { Stamp }

type Unit = year | month | day | hour | minute | second | fraction

// A token comes before any that's a prefix of it.
table Token      | spelling: Str | unit: Unit {
  year           | "YYYY"        | :year
  short_year     | "YY"          | :year
  month_name     | "MON"         | :month
  month          | "MM"          | :month
  minute         | "MI"          | :minute
  unpadded_month | "M"           | :month
  day            | "DD"          | :day
  unpadded_day   | "D"           | :day
  hour           | "HH24"        | :hour
  second         | "SS"          | :second
  fraction       | ".FF"         | :fraction
}

type Piece = token(Token) | literal(Ascii)

pub type Shape = date | time | timestamp

pub table BadPattern | message: Str {
  unknown_token      | "may have only YYYY, YY, MM, M, MON, DD, D, HH24, MI, SS, .FF, T, spaces and punctuation"
  wrong_parts        | "has a part that's missing, repeated or out of place"
  ambiguous          | "needs a separator on each side of M or D"
}

// `century_start` is the first of the hundred years that YY stands for.
pub type Pattern { pieces: List<Piece>, century_start: time.Year }

pub fn Pattern.parse(text: Str, shape: Shape, century_start: time.Year) -> Pattern {
  var pieces = List<Piece>(), rest = text.bytes
  while rest is [first, ..] {
    if Token.all.first_where(token => rest.starts_with(token.spelling)) is some(token) {
      pieces.push(:token(token))
      rest = rest[token.spelling.size..]
    } else if first is ' '..='/' | ':'..='@' | '_' | 'T' {
      pieces.push(:literal(first))
      rest = rest[1..]
    } else {
      fail BadPattern.unknown_token
    }
  }

  check_parts(pieces, shape)
  Pattern { pieces, century_start }
}

table is_allowed(shape: Shape, unit: Unit, count: Int) -> Bool {
  :time | :year or :month or :day | _ => count == 0
  _     | :year or :month or :day | _ => count == 1
  :date | _                       | _ => count == 0
  :time | :hour                   | _ => count == 1
  _     | _                       | _ => count <= 1
}

fn check_parts(pieces: [Piece], shape: Shape) {
  for unit in Unit.all {
    count = pieces.count(piece => piece is :token(token) and token.unit == unit)
    if not is_allowed(shape, unit, count) { fail BadPattern.wrong_parts }
  }

  for at, piece in pieces {
    before = pieces.get(at - 1)
    has_token_after = pieces.get(at + 1) is some(:token(_))
    if piece is :token(:fraction) and (before is not some(:token(:second)) or has_token_after) {
      fail BadPattern.wrong_parts
    }

    is_unpadded = piece is :token(:unpadded_month | :unpadded_day)
    if is_unpadded and (before is some(:token(_)) or has_token_after) { fail BadPattern.ambiguous }
  }
}

// Reads a value that follows the pattern, and then perhaps an offset from UTC.
pub fn Pattern.read(self, text: [u8]) -> Stamp? {
  claim if result is some(stamp) { stamp.is_well_formed() }

  var stamp = Stamp {}, cursor = Cursor { rest: text }
  for piece in @pieces {
    match piece {
      :literal(byte) => if not cursor.accept(byte) { return none }
      :token(:year) => stamp.year = try cursor.number(4, 4)
      :token(:short_year) => stamp.year = try cursor.number(2, 2)
      :token(:month_name) => stamp.month = try cursor.month_name()
      :token(:month) => stamp.month = try cursor.number(2, 2)
      :token(:unpadded_month) => stamp.month = try cursor.number(1, 2)
      :token(:day) => stamp.day = try cursor.number(2, 2)
      :token(:unpadded_day) => stamp.day = try cursor.number(1, 2)
      :token(:hour) => stamp.hour = try cursor.number(2, 2)
      :token(:minute) => stamp.minute = try cursor.number(2, 2)
      :token(:second) => stamp.second = try cursor.number(2, 2)
      :token(:fraction) => stamp.fraction = try cursor.fraction()
    }
  }

  is_all_zeros = stamp.year == 0 and stamp.month == 0 and stamp.day == 0
  if @pieces.has(:token(:short_year)) and not is_all_zeros {
    stamp.year = @century_start + (stamp.year - @century_start).floor_mod(100)
  }

  if not cursor.rest.is_empty() { stamp.offset_minutes = try cursor.offset() }
  if cursor.rest.is_empty() { stamp } else { none }
}

// This leaves out the parts that the pattern lacks, so the caller has to read the text back.
pub fn Pattern.write(self, stamp: Stamp) -> Text {
  var text = ""
  for piece in @pieces {
    match piece {
      :literal(byte) => text.push(byte)
      :token(token) => text.add(spell(token, stamp))
    }
  }

  if stamp.offset_minutes is some(offset) {
    text.push(if offset < 0 { '-' } else { '+' })
    text.add("{(offset.abs() / 60).zero_pad(2)}:{(offset.abs() % 60).zero_pad(2)}")
  }

  text
}

fn spell(token: Token, stamp: Stamp) -> Text {
  match token {
    :year => stamp.year.zero_pad(4)
    :short_year => (stamp.year % 100).zero_pad(2)
    :month_name if 1 <= stamp.month <= 12 => time.month_names[stamp.month - 1][..3].upper_ascii()
    :month | :month_name => stamp.month.zero_pad(2)
    :unpadded_month => "{stamp.month}"
    :day => stamp.day.zero_pad(2)
    :unpadded_day => "{stamp.day}"
    :hour => stamp.hour.zero_pad(2)
    :minute => stamp.minute.zero_pad(2)
    :second => stamp.second.zero_pad(2)
    :fraction => if stamp.fraction.is_empty() { "" } else { ".{stamp.fraction}" }
  }
}

type Cursor { rest: [u8] }

fn Cursor.accept(edit self, byte: u8) -> Bool {
  @rest = @rest.strip_prefix([byte]) else return false
  true
}

fn Cursor.digit_count(self) -> Size {
  @rest.find_where(byte => not byte.is_digit()) else @rest.size
}

fn Cursor.number(edit self, min_digits: Size, max_digits: Size) -> Int? {
  claim if result is some(number) { number >= 0 }

  size = min(@digit_count(), max_digits)
  if size < min_digits { return none }
  value = @rest[..size].to_int()
  @rest = @rest[size..]
  value
}

fn Cursor.month_name(edit self) -> Int? {
  written = try @rest.slice(0, 3)
  index = try time.month_names.find_where(name => written.equals_no_case_ascii(name[..3]))
  @rest = @rest[3..]
  index + 1
}

// A whole second has neither the point nor digits after it.
fn Cursor.fraction(edit self) -> Text? {
  claim if result is some(fraction) { are_digits(fraction) and not fraction.ends_with("0") }

  if not @accept('.') { return "" }
  size = @digit_count()
  if size == 0 { return none }
  digits = @rest[..size].trim_end_chars("0").utf8_lossy()
  @rest = @rest[size..]
  digits
}

// Reads Z, +05, +0530 or +05:30, as minutes.
fn Cursor.offset(edit self) -> Int? {
  _ = @accept(' ')
  if @accept('Z') { return 0 }
  sign = if @accept('-') { -1 } else if @accept('+') { 1 } else { return none }
  hours = try @number(2, 2)
  minutes = if @accept(':') or not @rest.is_empty() { try @number(2, 2) } else { 0 }
  if minutes < 60 { sign * (hours * 60 + minutes) } else { none }
}
