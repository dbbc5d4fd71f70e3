// How a dialect lays out records and fields, whatever their values mean.

pub type LineEnd = lf | crlf | either

// What a backslash means. In a `literal` dialect it's an ordinary character.
pub type Backslash = literal | mysql | postgres

pub data Syntax {
  delimiter: u8 = ',',
  quote: u8? = none,
  backslash: Backslash = :literal,
  line_end: LineEnd? = none,  // If it's left out, it's LF, but a CR before that may be in doubt.
  last_line_end_optional: Bool = false,
  has_header: Bool = false,
  null_markers: List<Text> = [],  // Each is read as a missing value, and the first is written.
  null_word: Text? = none,  // If there's a quote, the loader takes this for missing when it's bare.
  null_after_unescaping: Bool = false,  // Quotes and escapes don't hide a marker.
  empty_is_null: Bool = false,
  end_marker: Text? = none,  // A line that ends the data.
  skips_bom: Bool? = none,   // If it's left out, a dump that starts with the mark is refused.
}

pub const byte_order_mark: [u8] = [0xef, 0xbb, 0xbf]

pub fn Syntax.written_line_end(self) -> Str {
  if @line_end == :crlf { "\r\n" } else { "\n" }
}

pub fn Syntax.is_quote(self, byte: u8) -> Bool { @quote is some(quote) and byte == quote }

pub fn Syntax.is_escape(self, byte: u8) -> Bool { byte == '\\' and @backslash is not :literal }

pub fn Syntax.is_null_marker(self, bytes: [u8]) -> Bool {
  @null_markers.any(marker => marker.bytes == bytes)
}

pub fn Syntax.is_null_word(self, bytes: [u8]) -> Bool {
  @quote is not none and @null_word is some(word) and word.bytes == bytes
}

pub fn Syntax.is_end_marker(self, line: [u8]) -> Bool {
  @end_marker is some(marker) and marker.bytes == line
}

// psql stops at such a line even inside quotes. Bytes after the last line break aren't a line yet.
pub fn Syntax.has_end_marker_line(self, bytes: [u8]) -> Bool {
  if @end_marker is none { return false }
  (lines, some(_)) = bytes.cut_last('\n') else return false
  lines.split('\n').any(line => @is_end_marker(line.strip_suffix("\r") else line))
}
