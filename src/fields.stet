// Turns a field, as it stands in a dump, into its content and back. The content of a missing value
// is none.
import ./escapes
import ./problem { Problem }
import ./syntax { Syntax, byte_order_mark }

pub fn decode(syntax: Syntax, field: [u8]) -> List<u8>? {
  if syntax.is_null_marker(field) { return none }
  content = unescape(syntax, field)
  if syntax.null_after_unescaping and syntax.is_null_marker(content) { return none }
  if syntax.empty_is_null and content.is_empty() { return none }
  content
}

fn unescape(syntax: Syntax, field: [u8]) -> List<u8> {
  is_quoted = field.size >= 2 and syntax.is_quote(field[0]) and field[field.size - 1] == field[0]
  body = if is_quoted { field[1..field.size - 1] } else { field }

  // MySQL escapes only its own line end. Elsewhere, a bare break means that the wrong one was
  // declared.
  allows_line_breaks = is_quoted or syntax.backslash is :mysql

  var content = List<u8>(), at = 0
  content.reserve(body.size)
  while at < body.size {
    byte = body[at]
    at += 1
    if syntax.is_escape(byte) {
      (escaped, size) = escapes.read_escape(syntax.backslash, body[at..])
      content.push(escaped)
      at += size
      continue
    }

    if syntax.is_quote(byte) {
      if not is_quoted or body.get(at) != byte { fail Problem.bad_quoting }
      at += 1
    }

    if byte is '\n' | '\r' and not allows_line_breaks { fail Problem.stray_line_break }
    content.push(byte)
  }

  content
}

// Writes the content as well as the syntax allows. One with neither quotes nor escapes can't write
// everything, so the caller has to read the field back.
pub fn encode(syntax: Syntax, content: [u8]) -> List<u8> {
  field = escapes.escape(syntax, content)
  if syntax.quote is some(quote) and needs_quotes(syntax, field) {
    body = if syntax.backslash is :literal { field.replace([quote], [quote, quote]) } else { field }
    return concat([[quote], body, [quote]])
  }

  // PostgreSQL looks for markers before it reads escapes, so any escape hides one.
  if syntax.backslash is :postgres and is_reserved(syntax, field) and content is [first, ..] {
    return concat([escapes.octal_escape(first), escapes.escape(syntax, content[1..])])
  }

  field
}

pub fn encode_missing(syntax: Syntax) -> List<u8> {
  marker = syntax.null_markers.first() else fail Problem.no_null_marker
  marker.bytes
}

fn needs_quotes(syntax: Syntax, field: [u8]) -> Bool {
  if is_reserved(syntax, field) { return true }
  syntax.backslash is :literal
    and field.any(byte => byte is '\n' | '\r' or byte == syntax.delimiter or syntax.is_quote(byte))
}

// Whether a loader could take this field for something other than its content.
fn is_reserved(syntax: Syntax, field: [u8]) -> Bool {
  syntax.is_null_marker(field)
    or syntax.is_end_marker(field)
    or (syntax.skips_bom and field.starts_with(byte_order_mark))
}
