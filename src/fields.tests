import ./framing
import ./syntax { Backslash, LineEnd }

const csv = Syntax { quote: '"', null_markers: [""] }
const mysql = Syntax { backslash: :mysql, null_markers: [`\N`] }
const postgres = Syntax { backslash: :postgres, null_markers: [`\N`] }

fn decoded(syntax: Syntax, field: Str) -> Text {
  decode(syntax, field)?.utf8_lossy() else "(missing)"
}

fn encoded(syntax: Syntax, content: Str) -> Text { encode(syntax, content).utf8_lossy() }

test "a marker is missing only as it stands" {
  expect decoded(each(mysql, postgres), `\N`) == "(missing)"
  expect decoded(each(mysql, postgres), `\\N`) == `\N`
  expect decoded(mysql, "") == ""
  expect decoded(csv, "") == "(missing)"
  expect decoded(csv, `""`) == ""
}

test "some loaders see a missing value through quotes" {
  forced = Syntax { ..csv, null_markers: ["NULL"], null_after_unescaping: true }
  expect decoded(forced, `"NULL"`) == "(missing)"
  expect decoded(Syntax { ..csv, empty_is_null: true }, `""`) == "(missing)"
}

test "the same escape means different things in different dialects" {
  expect decoded(mysql, `\012`).bytes == [0, '1', '2']
  expect decoded(postgres, `\012`) == "\n"
  expect decoded(csv, `\012`) == `\012`
  expect decoded(mysql, `\b\n\r\t\Z\,\\`).bytes == [8, 10, 13, 9, 26, ',', '\\']
  expect decoded(postgres, `\f\v\x414\x9g\1018\7`).bytes == [12, 11, 'A', '4', 9, 'g', 'A', '8', 7]
}

test "a damaged field is refused" {
  expect decode(csv, each(`"`, `"a`, `a"b`, `a""b`, `"a"b`, `"a"b"`, `"a""`)) fails :bad_quoting
  expect decode(mysql, each(`a\`, `C:\dir`, `a\N`, `\f`, `\1`)) fails :bad_escape
  expect decode(postgres, `example\.com`) fails :bad_escape
  expect decode(postgres, each(`\Z`, `\400`, `\8`, `\xg`)) fails :bad_escape
  expect decode(each(csv, postgres), "a\r") fails :stray_line_break
  expect decoded(mysql, "a\r") == "a\r"
}

test "an escape means what its loader's manual says, or else it's refused" {
  (syntax, letters, bytes, refused) = each(
    (mysql, "0bnrtZ", "\u{0}\u{8}\n\r\t\u{1a}", ""),
    (
      postgres,
      "01234567bfnrtv",
      "\u{0}\u{1}\u{2}\u{3}\u{4}\u{5}\u{6}\u{7}\u{8}\u{c}\n\r\t\u{b}",
      ".",
    ),
  )
  for code in 0..256 {
    byte = u8(code)
    field: List<u8> = ['<', '\\', byte, '>']
    if letters.bytes.find(byte) is some(at) {
      expect decode(syntax, field) == concat(["<", [bytes[at]], ">"])
    } else if byte.is_letter() or byte.is_digit() or byte >= 128 or refused.bytes.has(byte) {
      expect decode(syntax, field) fails :bad_escape
    } else {
      expect decode(syntax, field) == concat(["<", [byte], ">"])
    }
  }
}

test "text that spells a marker is disguised" {
  expect encoded(csv, "") == `""`
  expect encoded(mysql, `\N`) == `\\N`
  expect encoded(Syntax { ..postgres, null_markers: ["NULL"] }, "NULL") == `\116ULL`
  expect encoded(Syntax { ..csv, end_marker: `\.` }, `\.`) == `"\."`
  expect encoded(Syntax { ..csv, skips_bom: true }, "\u{feff}a") == "\"\u{feff}a\""
}

test "special bytes are quoted or escaped" {
  expect encoded(csv, `a\b`) == `a\b`
  expect encoded(csv, `a "b"`) == `"a ""b"""`
  expect encoded(mysql, "a,\n\u{0}") == `a\,\n\0`
}

expect encode_missing(Syntax { null_markers: ["a", "b"] }) == "a".bytes
expect encode_missing(Syntax {}) fails :no_null_marker

table Piece | text: Str {
  comma     | ","
  quote     | `"`
  backslash | `\`
  lf        | "\n"
  cr        | "\r"
  nul       | "\u{0}"
  letter    | "N"
  digit     | "1"
}

test "with quotes or escapes, any content reads back" (
  has_quotes: Bool,
  backslash: Backslash,
  line_end: LineEnd?,
  pieces: List<Piece>,
  any_bytes: List<u8>,
) {
  quote: u8? = if has_quotes or backslash is :literal { '"' } else { none }
  syntax = Syntax { quote, backslash, line_end, null_markers: [`\N`] }
  tricky = pieces.map(piece => piece.text).join("").into_bytes()
  written = framing.join(syntax, [encode(syntax, any_bytes), encode(syntax, tricky)])

  record = framing.first_record(syntax, written)
  expect record.has_line_end and record.bytes == written and record.fields.size == 2
  expect decode(syntax, record.fields[0]) == any_bytes
  expect decode(syntax, record.fields[1]) == tricky
}
