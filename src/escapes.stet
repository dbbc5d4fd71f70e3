// Backslash escapes, as MySQL's LOAD DATA and PostgreSQL's COPY have them.
import ./problem { Problem }
import ./spec/spelling { body_of }
import ./syntax { Backslash, Syntax }

table byte_named(style: Backslash, letter: u8) -> u8? {
  _         | 'b' => 0x08
  _         | 'n' => '\n'
  _         | 'r' => '\r'
  _         | 't' => '\t'
  :mysql    | '0' => 0
  :mysql    | 'Z' => 0x1a
  :postgres | 'f' => 0x0c
  :postgres | 'v' => 0x0b
  _         | _   => none
}

table letter_for(style: Backslash, byte: u8) -> u8? {
  _      | '\n' => 'n'
  _      | '\r' => 'r'
  _      | '\t' => 't'
  :mysql | 0    => '0'
  :mysql | 0x1a => 'Z'
  _      | _    => none
}

// Reads the escape that follows a backslash. Returns its byte, and how much of `rest` it takes.
pub fn read_escape(style: Backslash, rest: [u8]) -> (u8, Size) {
  first = rest.first() else fail Problem.bad_escape
  if byte_named(style, first) is some(byte) { return (byte, 1) }
  if style is :postgres and first.is_digit() { return read_code(rest.first_items(3), 8) }
  if style is :postgres and first == 'x' {
    (byte, digit_count) = read_code(rest[1..].first_items(2), 16)
    return (byte, digit_count + 1)
  }

  // To PostgreSQL, this is the end marker wherever it stands, and never a period.
  if style is :postgres and first == '.' { fail Problem.bad_escape }

  // A loader would drop the backslash of C:\dir, but no database writes such an escape. It means
  // that the dump wasn't escaped as declared.
  if first.is_letter() or first.is_digit() or first >= 128 { fail Problem.bad_escape }
  (first, 1)
}

// Reads a byte from the digits that `text` starts with, and returns how many there were too.
fn read_code(text: [u8], radix: Int) -> (u8, Size) {
  digit_count = text.find_where(byte => byte.to_digit(radix) is none) else text.size
  code = text[..digit_count].parse_digits(radix) else fail Problem.bad_escape
  (u8.of(code) else fail Problem.bad_escape, digit_count)
}

pub fn escape(syntax: Syntax, content: [u8]) -> List<u8> {
  claim result == if syntax.backslash is :literal { content } else { body_of(syntax, content) }

  if syntax.backslash is :literal { return content }

  var escaped = List<u8>()
  escaped.reserve(content.size)
  for byte in content {
    if letter_for(syntax.backslash, byte) is some(letter) {
      escaped.extend(['\\', letter])
    } else if byte == '\\' or byte == syntax.delimiter or syntax.is_quote(byte) {
      escaped.extend(['\\', byte])
    } else {
      escaped.push(byte)
    }
  }

  escaped
}

pub fn octal_escape(byte: u8) -> Text { "\\{Int(byte).to_radix(8, 3)}" }
