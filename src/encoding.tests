test "the same bytes are different text in different encodings" {
  expect Encoding.windows1252.decode([0x80, 0xe9, 0x9f]) == "€éŸ"
  expect Encoding.latin1.decode([0x80, 0xe9]) == "\u{80}é"
  expect each(Encoding.utf8, Encoding.utf8mb3, Encoding.ascii).decode([0x80, 0xe9]) is none
  expect Encoding.windows1252.decode([each(0x81, 0x8d, 0x8f, 0x90, 0x9d)]) is none
}

test "a character that an encoding lacks is never replaced" {
  expect Encoding.utf8mb3.encode("a😀") is none
  expect Encoding.latin1.encode("€") is none
  expect Encoding.windows1252.encode(each("ő", "\u{80}")) is none
  expect Encoding.ascii.encode("é") is none
  expect Encoding.utf8mb3.encode("€") == "€".bytes
}

test "each byte that decodes is encoded as itself" {
  encoding = each(Encoding.all)
  for code in 0..256 {
    if encoding.decode([u8(code)]) is some(text) {
      expect (try encoding.encode(text)) == [u8(code)]
    }
  }
}

test "text that encodes reads back, and has the size that was predicted" (
  encoding: Encoding,
  text: Text,
) {
  bytes = encoding.encode(text) else return
  expect encoding.decode(bytes) == text
  expect encoding.prefix_within(bytes.size, text) == text
  if bytes.size > 0 {
    expect encoding.prefix_within(bytes.size - 1, text).size < text.size
  }
}
