const sample: [u8] = [0, 'a', '\\', 0xff]

test "each format's spelling" {
  expect BinaryFormat.raw.encode(sample) == sample
  expect BinaryFormat.hex.encode(sample) == "00615cff".bytes
  expect BinaryFormat.zero_x_hex.encode(sample) == "0x00615cff".bytes
  expect BinaryFormat.postgres_hex.encode(sample) == `\x00615cff`.bytes
  expect BinaryFormat.postgres_escape.encode(sample) == `\000a\\\377`.bytes
  expect BinaryFormat.base64.encode(sample) == "AGFc/w==".bytes
}

test "data in another format is refused" {
  expect BinaryFormat.hex.decode(each("0", "0g", "0x00").bytes) is none
  expect BinaryFormat.postgres_hex.decode(each("", "00", `\000`).bytes) is none
  expect BinaryFormat.postgres_escape.decode(each(`\x00`, `\`, `\00`, `\400`).bytes) is none
  expect BinaryFormat.base64.decode(each("A", "A*==").bytes) is none
}

test "any bytes read back" (format: BinaryFormat, bytes: List<u8>) {
  expect format.decode(format.encode(bytes)) == bytes
}
