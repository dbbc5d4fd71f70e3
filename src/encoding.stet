// Character encodings. All of them extend ASCII, so none can hide a delimiter inside a character.

// utf8mb3 is MySQL's older "utf8", which lacks emoji and all else that takes four bytes.
pub type Encoding = utf8 | utf8mb3 | latin1 | windows1252 | ascii

// The characters of the bytes from 0x80 to 0x9f, where Windows-1252 differs from Latin-1. The five
// that stand for their own numbers are assigned only in MySQL.
const windows_codes: [u32; 32] = [
  0x20ac, 0x81, 0x201a, 0x192, 0x201e, 0x2026, 0x2020, 0x2021, 0x2c6, 0x2030, 0x160, 0x2039, 0x152,
  0x8d, 0x17d, 0x8f, 0x90, 0x2018, 0x2019, 0x201c, 0x201d, 0x2022, 0x2013, 0x2014, 0x2dc, 0x2122,
  0x161, 0x203a, 0x153, 0x9d, 0x17e, 0x178,
]

// Whether UTF-8's byte-order mark is true of a file in this encoding.
pub fn Encoding.is_subset_of_utf8(self) -> Bool { self is :utf8 | :utf8mb3 | :ascii }

// Returns none if the bytes aren't valid in this encoding.
pub fn Encoding.decode(self, take bytes: List<u8>, is_mysql: Bool = false) -> Text? {
  claim if self is :utf8 and is_utf8(old bytes) { result is some(text) and text.bytes == old bytes }

  if bytes.is_ascii() { return bytes.into_text() }
  match self {
    :utf8 => bytes.into_text()
    :utf8mb3 => if has_four_byte_char(bytes) { none } else { bytes.into_text() }
    :latin1 => Text.from_latin1(bytes)
    :windows1252 => decode_windows(bytes, is_mysql)
    :ascii => none
  }
}

// Returns none if this encoding lacks one of the characters.
pub fn Encoding.encode(self, text: Str, is_mysql: Bool = false) -> List<u8>? {
  if text.bytes.is_ascii() { return text.bytes }
  match self {
    :utf8 => text.bytes
    :utf8mb3 => if has_four_byte_char(text) { none } else { text.bytes }
    :latin1 => encode_each(text, char => u8.of(Int(char)))
    :windows1252 => encode_each(text, char => windows_byte(char, is_mysql))
    :ascii => none
  }
}

// Returns as many whole characters as would fit in `max_bytes` once they're encoded.
pub fn Encoding.prefix_within(self, max_bytes: Size, text: Str) -> Str {
  match self {
    :utf8 | :utf8mb3 => text.first_bytes(max_bytes)
    :latin1 | :windows1252 | :ascii => text.first_chars(max_bytes)
  }
}

fn has_four_byte_char(utf8: [u8]) -> Bool { utf8.any(byte => byte >= 0xf0) }

fn decode_windows(bytes: [u8], is_mysql: Bool) -> Text? {
  var text = ""
  for byte in bytes {
    code: u32 = if byte is 0x80..=0x9f { windows_codes[byte - 0x80] } else { byte }
    if code is 0x80..=0x9f and not is_mysql { return none }
    text.push_char(try Char.of(code))
  }

  text
}

fn windows_byte(char: Char, is_mysql: Bool) -> u8? {
  code = Int(char)
  if code is 0..=0x7f | 0xa0..=0xff { return u8(code) }
  if code is 0x80..=0x9f and not is_mysql { return none }
  u8(0x80 + try windows_codes.find(u32(code)))
}

fn encode_each(text: Str, byte_for: fn(Char) -> u8?) -> List<u8>? {
  var bytes = List<u8>()
  for char in text.chars { bytes.push(try byte_for(char)) }
  bytes
}
