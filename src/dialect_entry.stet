// Turns a plan's entry for its source or its destination into a dialect.
import time
import ./bad_plan { BadPlan, ensure }
import ./binary { BinaryFormat }
import ./dialect { Dialect, Spellings }
import ./encoding { EncodingName }
import ./pattern { Pattern, Shape }
import ./preset { Preset }
import ./syntax { Backslash, LineEnd, Syntax }

// Whatever is left out comes from the preset.
pub data DialectEntry {
  preset: Preset,
  delimiter: Text?,
  quote: Text??,
  backslash: Backslash?,
  line_end: LineEnd?,
  last_line_end_optional: Bool?,
  header: Bool?,
  null_markers: List<Text>?,
  null_after_unescaping: Bool?,
  empty_is_null: Bool?,
  end_marker: Text??,
  skips_bom: Bool?,
  encoding: EncodingName?,
  binary: BinaryFormat?,
  true_as: Spellings?,
  false_as: Spellings?,
  date_pattern: Text?,
  time_pattern: Text?,
  timestamp_pattern: Text?,
  century_start: time.Year = 1970,
  min_year: time.Year?,
  stores_zero_dates: Bool?,
  stores_non_finite: Bool?,
  stores_nul: Bool?,
}

pub fn DialectEntry.resolve(self) -> Dialect {
  // No setting lifts a database's limits.
  claim if succeeds { result.database == @preset.dialect().database }

  base = @preset.dialect()
  Dialect {
    syntax: @syntax(base.syntax),
    database: base.database,
    encoding: @encoding.map(name => @preset.encoding(name)) else base.encoding,
    binary: @binary else base.binary,
    true_as: @true_as else base.true_as,
    false_as: @false_as else base.false_as,
    date_pattern: @pattern(@date_pattern, :date) else base.date_pattern,
    time_pattern: @pattern(@time_pattern, :time) else base.time_pattern,
    timestamp_pattern: @pattern(@timestamp_pattern, :timestamp) else base.timestamp_pattern,
    min_year: @min_year else base.min_year,
    stores_zero_dates: @stores_zero_dates else base.stores_zero_dates,
    stores_non_finite: @stores_non_finite else base.stores_non_finite,
    stores_nul: @stores_nul else base.stores_nul,
  }
}

fn DialectEntry.syntax(self, base: Syntax) -> Syntax {
  delimiter = if @delimiter is some(text) { symbol("delimiter", text) } else { base.delimiter }
  quote: u8? = match @quote {
    some(some(text)) => symbol("quote", text)
    some(none) => none
    none => base.quote
  }

  ensure(quote != delimiter, "the quote and the delimiter have to differ")
  backslash = @backslash else base.backslash
  null_markers = @null_markers else @preset.null_markers(quote, backslash)
  ensure(
    @null_markers is not none or not null_markers.is_empty(),
    "with no quote and no escapes, {@preset} has no marker for missing values, so list null_markers",
  )
  Syntax {
    delimiter,
    quote,
    backslash,
    line_end: @line_end else base.line_end,
    last_line_end_optional: @last_line_end_optional else base.last_line_end_optional,
    has_header: @header else base.has_header,
    null_markers,
    null_word: base.null_word,
    null_after_unescaping: @null_after_unescaping else base.null_after_unescaping,
    empty_is_null: @empty_is_null else base.empty_is_null,
    end_marker: @end_marker else base.end_marker,
    skips_bom: @skips_bom else base.skips_bom,
  }
}

// After a backslash, a letter, a digit or a period would mean something other than itself.
fn symbol(name: Str, text: Str) -> u8 {
  [byte] = text.bytes else fail BadPlan { message: "the {name} has to be one ASCII character" }
  ensure(
    not (byte.is_letter() or byte.is_digit() or byte is '.' | '\\' | '\r' | '\n'),
    "the {name} can't be a letter, a digit, a period, a backslash or a line break",
  )
  byte
}

fn DialectEntry.pattern(self, text: Text?, shape: Shape) -> Pattern? {
  Pattern.parse(try text, shape, @century_start) catch e {
    fail BadPlan { message: "{shape.name}_pattern {e.message}" }
  }
}
