test "types are named as in SQL" {
  expect ColumnType.parse("TEXT") == :text(:unlimited)
  expect ColumnType.parse("varchar(5)") == :text(:chars(5))
  expect ColumnType.parse("varchar(5 bytes)") == :text(:bytes(5))
  expect ColumnType.parse("varbinary(16)") == :binary(16)
  expect ColumnType.parse("smallint") == :integer(-32_768, 32_767)
  expect ColumnType.parse("bigint unsigned") == :integer(0, 18_446_744_073_709_551_615)
  expect ColumnType.parse("decimal(10, 2)") == :decimal(10, 2)
  expect ColumnType.parse("decimal(10)") == :decimal(10, 0)
  expect ColumnType.parse("timestamptz(3)") == :stamp(:timestamp, 3, true)
}

test "an unknown or incomplete type is refused" {
  expect ColumnType.parse(each("", "money", "timestamp", "varchar", "text(5)", "varchar(5")) is none
  expect ColumnType.parse(each("varchar(0)", "varchar(-1)", "decimal(2,3)", "decimal(5,2,1)"))
    is none
}
