// Character encodings. All of them extend ASCII, so none can hide a delimiter inside a character.

// What a plan may call an encoding. Its preset says which one that is.
pub type EncodingName = utf8 | utf8mb3 | latin1 | windows1252 | ascii

// utf8mb3 is MySQL's older "utf8", which lacks emoji and all else that takes four bytes. MySQL's
// "latin1" is Windows-1252, with a control character for each of its five unassigned bytes.
pub table Encoding | name_in_plan: EncodingName {
  utf8             | :utf8
  utf8mb3          | :utf8mb3
  latin1           | :latin1
  windows1252      | :windows1252
  mysql_latin1     | :windows1252
  ascii            | :ascii
}

// The characters of the bytes from 0x80 to 0x9f, where MySQL's latin1 differs from Latin-1.
const mysql_codes: [u32; 32] = [
  0x20ac, 0x81, 0x201a, 0x192, 0x201e, 0x2026, 0x2020, 0x2021, 0x2c6, 0x2030, 0x160, 0x2039, 0x152,
  0x8d, 0x17d, 0x8f, 0x90, 0x2018, 0x2019, 0x201c, 0x201d, 0x2022, 0x2013, 0x2014, 0x2dc, 0x2122,
  0x161, 0x203a, 0x153, 0x9d, 0x17e, 0x178,
]

// Whether UTF-8's byte-order mark is true of a file in this encoding.
pub fn Encoding.is_subset_of_utf8(self) -> Bool { self is :utf8 | :utf8mb3 | :ascii }

// Returns none if the bytes aren't valid in this encoding. It's inline because it runs twice for
// each text, and for a short one the call would cost as much as the work.
pub inline fn Encoding.decode(self, take bytes: List<u8>) -> Text? {
  claim if self is :utf8 and is_utf8(old bytes) { result is some(text) and text.bytes == old bytes }

  if bytes.is_ascii() { return bytes.into_text() }
  match self {
    :utf8 => bytes.into_text()
    :utf8mb3 => if has_four_byte_char(bytes) { none } else { bytes.into_text() }
    :latin1 => Text.from_latin1(bytes)
    :windows1252 => decode_each(bytes, windows_char)
    :mysql_latin1 => decode_each(bytes, mysql_char)
    :ascii => none
  }
}

// Returns none if this encoding lacks one of the characters.
pub fn Encoding.encode(self, text: Str) -> List<u8>? {
  if text.bytes.is_ascii() { return text.bytes }
  match self {
    :utf8 => text.bytes
    :utf8mb3 => if has_four_byte_char(text) { none } else { text.bytes }
    :latin1 => encode_each(text, char => u8.of(Int(char)))
    :windows1252 => encode_each(text, windows_byte)
    :mysql_latin1 => encode_each(text, mysql_byte)
    :ascii => none
  }
}

// Returns as many whole characters as would fit in `max_bytes` once they're encoded.
pub fn Encoding.prefix_within(self, max_bytes: Size, text: Str) -> Str {
  match self {
    :utf8 | :utf8mb3 => text.first_bytes(max_bytes)
    :latin1 | :windows1252 | :mysql_latin1 | :ascii => text.first_chars(max_bytes)
  }
}

fn has_four_byte_char(utf8: [u8]) -> Bool { utf8.any(byte => byte >= 0xf0) }

fn mysql_char(byte: u8) -> Char? {
  if byte is 0x80..=0x9f { Char.of(mysql_codes[byte - 0x80]) } else { Char(byte) }
}

fn mysql_byte(char: Char) -> u8? {
  code = Int(char)
  if code is 0..=0x7f | 0xa0..=0xff { return u8(code) }
  u8(0x80 + try mysql_codes.find(u32(code)))
}

fn windows_char(byte: u8) -> Char? {
  char = try mysql_char(byte)
  if is_high_control(char) { none } else { char }
}

fn windows_byte(char: Char) -> u8? {
  if is_high_control(char) { none } else { mysql_byte(char) }
}

fn is_high_control(char: Char) -> Bool { Int(char) is 0x80..=0x9f }

fn decode_each(bytes: [u8], char_for: fn(u8) -> Char?) -> Text? {
  var text = ""
  for byte in bytes { text.push_char(try char_for(byte)) }
  text
}

fn encode_each(text: Str, byte_for: fn(Char) -> u8?) -> List<u8>? {
  var bytes = List<u8>()
  bytes.reserve(text.char_count())
  for char in text.chars { bytes.push(try byte_for(char)) }
  bytes
}
