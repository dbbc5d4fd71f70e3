// How a dialect lays out records and fields, whatever their values mean.

pub table LineEnd | written: Str {
  lf              | "\n"
  crlf            | "\r\n"
  either          | "\n"
}

// What a backslash means. In a `literal` dialect it's an ordinary character.
pub type Backslash = literal | mysql | postgres

pub data Syntax {
  delimiter: u8 = ',',
  quote: u8? = none,
  backslash: Backslash = :literal,
  line_end: LineEnd = :lf,
}

pub fn Syntax.is_quote(self, byte: u8) -> Bool { @quote is some(quote) and byte == quote }

pub fn Syntax.is_escape(self, byte: u8) -> Bool { byte == '\\' and @backslash is not :literal }
