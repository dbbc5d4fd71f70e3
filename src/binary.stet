// The ways to spell binary data, inside a field's own quotes and escapes.
import codec
import ./escapes

pub type BinaryFormat = raw | hex | zero_x_hex | postgres_hex | postgres_escape | base64

pub fn BinaryFormat.decode(self, take content: List<u8>) -> List<u8>? {
  match self {
    :raw => content
    :hex => codec.from_hex(content)
    :zero_x_hex => codec.from_hex(try content.strip_prefix("0x"))
    :postgres_hex => codec.from_hex(try content.strip_prefix(`\x`))
    :postgres_escape => decode_octal(content)
    :base64 => codec.from_base64(content)
  }
}

pub fn BinaryFormat.encode(self, bytes: [u8]) -> List<u8> {
  match self {
    :raw => bytes
    :hex => codec.hex(bytes).into_bytes()
    :zero_x_hex => concat(["0x", codec.hex(bytes)])
    :postgres_hex => concat([`\x`, codec.hex(bytes)])
    :postgres_escape => encode_octal(bytes)
    :base64 => codec.base64(bytes).into_bytes()
  }
}

fn decode_octal(content: [u8]) -> List<u8>? {
  var bytes = List<u8>(), rest = content
  while rest is [first, ..] {
    (byte, size) = if first != '\\' {
      (first, 1)
    } else if rest.starts_with(`\\`) {
      (first, 2)
    } else {
      digits = try rest.slice(1, 4)
      (try u8.of(try digits.parse_digits(8)), 4)
    }

    bytes.push(byte)
    rest = rest[size..]
  }

  bytes
}

fn encode_octal(bytes: [u8]) -> List<u8> {
  var content = List<u8>()
  for byte in bytes {
    match byte {
      '\\' => content.extend(`\\`)
      ' '..='~' => content.push(byte)
      else => content.extend(escapes.octal_escape(byte))
    }
  }

  content
}
