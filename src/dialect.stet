// A dialect says how a database spells each kind of value, and which values it can store at all.
import time
import ./binary { BinaryFormat }
import ./column_type { ColumnType }
import ./encoding { Encoding }
import ./fields
import ./number { Number }
import ./pattern { Pattern, Shape }
import ./problem { Problem }
import ./syntax { Syntax }
import ./value { NonFinite, Value }

// Each of these is read, and the first is written.
pub type Spellings = List<Text> where it.size > 0, "can't be empty"

// A destination's database limits some types, whatever the plan's settings say.
pub table Database | title: Str {
  postgres         | "PostgreSQL"
  mysql            | "MySQL"
}

pub data Dialect {
  syntax: Syntax,
  database: Database? = none,
  encoding: Encoding = :utf8,
  binary: BinaryFormat = :hex,
  true_as: Spellings = ["true"],
  false_as: Spellings = ["false"],
  date_pattern: Pattern = iso_date,
  time_pattern: Pattern = iso_time,
  timestamp_pattern: Pattern = iso_timestamp,
  min_year: time.Year = 1,
  stores_zero_dates: Bool = false,
  stores_non_finite: Bool = false,
  stores_nul: Bool = false,
}

const iso_date = standard_pattern("YYYY-MM-DD", :date)
const iso_time = standard_pattern("HH24:MI:SS.FF", :time)
const iso_timestamp = standard_pattern("YYYY-MM-DD HH24:MI:SS.FF", :timestamp)

fn standard_pattern(text: Str, shape: Shape) -> Pattern {
  Pattern.parse(text, shape, 0) catch _ { panic("the standard patterns are valid") }
}

// Returns the value that a field spells, whether or not a column of this type has room for it.
pub fn Dialect.read(self, column_type: ColumnType, field: [u8]) -> Value {
  claim if succeeds { result.is_read_as(column_type) }

  // The other claims take this for what a field holds, so reading mustn't lose a value or a digit.
  claim if succeeds {
    (result is :missing) == (fields.decode(@syntax, field) is none)
  }

  claim if succeeds and result is :number(number) {
    fields.decode(@syntax, field) returns some(content)
      and content.utf8() is some(text)
      and Number.parse(text) is some(exact)
      and number.scale <= exact.scale
      and number.units() * pow10(exact.scale - number.scale) == exact.units()
  }

  content = fields.decode(@syntax, field) else return :missing
  @read_content(column_type, content)
}

// Reads what's left of a field once its quotes and escapes are gone. That's never a missing value.
pub fn Dialect.read_content(self, column_type: ColumnType, take content: List<u8>) -> Value {
  claim if succeeds { result.is_read_as(column_type) and result is not :missing }

  // Valid UTF-8 is read as itself. `any_text_reads_back` needs this, as Encoding.decode is inline.
  claim if column_type is :text(_) and @encoding is :utf8 and is_utf8(old content) {
    succeeds and result is :text(text) and text.bytes == old content
  }

  match column_type {
    :text(_) => :text(@encoding.decode(content) else fail Problem.bad_encoding)
    :binary(_) => :binary(@binary.decode(content) else fail Problem.unreadable)
    :integer(_, _) =>
      read_numeric(content, number => number.without_spare_zeros(0).without_negative_zero())
    :decimal(_, scale) =>
      read_numeric(content, number => number.without_spare_zeros(scale).without_negative_zero())
    :any_decimal => read_numeric(content, number => number.without_negative_zero())
    :float(_) => read_numeric(content, number => number.without_spare_zeros(0))
    :boolean if @true_as.any(word => word.bytes == content) => :boolean(true)
    :boolean if @false_as.any(word => word.bytes == content) => :boolean(false)
    :boolean => fail Problem.unreadable
    :stamp(shape, _, _) => :stamp(shape, @pattern(shape).read(content) else fail Problem.unreadable)
  }
}

// `normalize` removes whatever makes no difference to the column's type.
fn read_numeric(content: [u8], normalize: fn(take Number) -> Number) -> Value {
  text = content.utf8() else fail Problem.unreadable
  if take Number.parse(text) is some(number) { return :number(normalize(number)) }
  :non_finite(NonFinite.parse(text) else fail Problem.unreadable)
}

// Returns the dialect's best field for a value. It may still read back as another.
pub fn Dialect.write(self, value: Value) -> List<u8> {
  content: List<u8> = match value {
    :missing => return fields.encode_missing(@syntax)
    :text(text) => @encoding.encode(text) else fail Problem.unencodable
    :binary(bytes) => @binary.encode(bytes)
    :number(number) => number.text().into_bytes()
    :non_finite(special) => special.spelling.bytes
    :boolean(is_true) =>
      return fields.encode(@syntax, if is_true { @true_as[0] } else { @false_as[0] })
    :stamp(shape, stamp) => @pattern(shape).write(stamp).into_bytes()
  }

  fields.encode(@syntax, content)
}

pub fn Dialect.pattern(self, shape: Shape) -> read Pattern {
  match shape {
    :date => @date_pattern
    :time => @time_pattern
    :timestamp => @timestamp_pattern
  }
}
