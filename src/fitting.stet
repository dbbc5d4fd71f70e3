// Says what a column can store, and what its rule makes of a value that it can't. Only claims use
// this, and it calls none of the code that they judge.
import ./column_type { Length }
import ./dialect { Dialect }
import ./encoding { Encoding }

pub spec fn stores_text(destination: Dialect, length: Length, text: [u8]) -> Bool {
  is_within(length, destination.encoding, text) and (destination.stores_nul or not text.has(0))
}

spec fn is_within(length: Length, encoding: Encoding, text: [u8]) -> Bool {
  match length {
    :unlimited => true
    :bytes(max_bytes) if encoding is :utf8 | :utf8mb3 => text.size <= max_bytes
    // The other encodings have one byte for each character.
    :bytes(max_chars) | :chars(max_chars) => text.char_count() <= max_chars
  }
}

pub spec fn is_longest_prefix(length: Length, encoding: Encoding, text: [u8], kept: [u8]) -> Bool {
  text.starts_with(kept)
    and text.is_boundary(kept.size)
    and is_within(length, encoding, kept)
    and every size in kept.size + 1..=text.size {
      not (text.is_boundary(size) and is_within(length, encoding, text[..size]))
    }
}

// A longer prefix has the character that starts where a shorter one ends.
pub proof fn longer_prefix_has_more_chars(text: [u8], short: Int, long: Int) {
  require 0 <= short < long <= text.size, text.is_boundary(short)
  decreases long
  claim text[..short].char_count() < text[..long].char_count()

  if short < long - 1 { longer_prefix_has_more_chars(text, short, long - 1) }
}
