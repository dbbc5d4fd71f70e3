test "types are named as in SQL" {
  expect ColumnType.parse("TEXT") == :text(:unlimited)
  expect ColumnType.parse("varchar(5)") == :text(:chars(5))
  expect ColumnType.parse("varchar(5 bytes)") == :text(:bytes(5))
  expect ColumnType.parse("varbinary(16)") == :binary(16)
  expect ColumnType.parse("smallint") == :integer(-32_768, 32_767)
  expect ColumnType.parse("bigint unsigned") == :integer(0, 18_446_744_073_709_551_615)
  expect ColumnType.parse("decimal(10, 2)") == :decimal(10, 2)
  expect ColumnType.parse("decimal(10)") == :decimal(10, 0)
  expect ColumnType.parse("timestamptz(3)") == :stamp(:timestamp, 3, true)
}

test "each integer type has its range" {
  (name, low, high, unsigned_high) = each(
    ("tinyint", -128, 127, 255),
    ("smallint", -32_768, 32_767, 65_535),
    ("mediumint", -8_388_608, 8_388_607, 16_777_215),
    ("integer", -2_147_483_648, 2_147_483_647, 4_294_967_295),
  )
  expect ColumnType.parse(name) == :integer(low, u64(high))
  expect ColumnType.parse("{name} unsigned") == :integer(0, u64(unsigned_high))
}

test "an unknown or incomplete type is refused" {
  expect ColumnType.parse(each("", "money", "timestamp", "varchar", "text(5)", "varchar(5")) is none
  expect ColumnType.parse(each("varchar(0)", "varchar(-1)", "decimal(2,3)", "decimal(5,2,1)"))
    is none
}
