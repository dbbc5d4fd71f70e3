// The types that a destination's column can have, and their names in a plan.
import ./pattern { Shape }

pub type Length = unlimited | chars(Size) | bytes(Size)
pub type FloatSize = single | double

pub type ColumnType =
  | text(Length)
  | binary(max_bytes: Size?)
  | integer(low: Int, high: u64)
  | decimal(precision: Size, scale: Size)
  | any_decimal
  | float(FloatSize)
  | boolean
  | stamp(shape: Shape, places: Size, has_offset: Bool)

// Reads a name such as "bigint unsigned", "decimal(10, 2)" or "varchar(255 bytes)".
pub fn ColumnType.parse(text: Str) -> ColumnType? {
  lower = text.lower_ascii()
  (name, after_paren) = lower.cut('(')
  rest = after_paren else return named(name)
  arguments = try rest.strip_suffix(")")
  match name {
    "varchar" if arguments.strip_suffix(" bytes") is some(size) => :text(:bytes(try length(size)))
    "varchar" => :text(:chars(try length(arguments)))
    "varbinary" => :binary(try length(arguments))
    "decimal" => parse_decimal(arguments)
    "time" => :stamp(:time, try count(arguments), false)
    "timestamp" => :stamp(:timestamp, try count(arguments), false)
    "timestamptz" => :stamp(:timestamp, try count(arguments), true)
    else => none
  }
}

// A plain "timestamp" isn't here, since it has six places in one database and none in another.
table named(name: Str) -> ColumnType? {
  "text"               => :text(:unlimited)
  "binary"             => :binary(none)
  "tinyint"            => signed(8)
  "smallint"           => signed(16)
  "mediumint"          => signed(24)
  "integer"            => signed(32)
  "bigint"             => signed(64)
  "tinyint unsigned"   => unsigned(8)
  "smallint unsigned"  => unsigned(16)
  "mediumint unsigned" => unsigned(24)
  "integer unsigned"   => unsigned(32)
  "bigint unsigned"    => unsigned(64)
  "decimal"            => :any_decimal
  "real"               => :float(:single)
  "double"             => :float(:double)
  "boolean"            => :boolean
  "date"               => :stamp(:date, 0, false)
  else                 => none
}

fn signed(bits: Int) -> ColumnType {
  half = i128(1) << (bits - 1)
  :integer(Int(-half), u64(half - 1))
}

fn unsigned(bits: Int) -> ColumnType { :integer(0, u64((i128(1) << bits) - 1)) }

fn parse_decimal(arguments: Str) -> ColumnType? {
  (first, second) = arguments.cut(',')
  precision = try length(first)
  scale = try count(second else "0")
  if scale <= precision { :decimal(precision, scale) } else { none }
}

fn count(text: Str) -> Size? { Size.of(try text.trim().parse_digits(10)) }

fn length(text: Str) -> Size? {
  size = try count(text)
  if size > 0 { size } else { none }
}
