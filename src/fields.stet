// Turns a field, as it stands in a dump, into its content and back. The content of a missing value
// is none.
import ./escapes
import ./problem { Problem }
import ./spec/spelling { body_of, can_go_bare, can_spell_anything, is_spelling, spelling_of }
import ./syntax { Syntax, byte_order_mark }

pub fn decode(syntax: Syntax, field: [u8]) -> List<u8>? {
  claim if syntax.is_null_marker(field) { succeeds and result is none }
  claim every meant: List<u8> {
    if can_spell_anything(syntax)
        and is_spelling(syntax, field, meant)
        and not syntax.is_null_marker(field) {
      succeeds and result == meant
    }
  }

  if syntax.is_null_marker(field) { return none }
  content = unescape(syntax, field)
  if syntax.null_after_unescaping and syntax.is_null_marker(content) { return none }
  if syntax.empty_is_null and content.is_empty() { return none }
  content
}

fn unescape(syntax: Syntax, field: [u8]) -> List<u8> {
  claim every meant: List<u8> {
    if can_spell_anything(syntax) and is_spelling(syntax, field, meant) {
      succeeds and result == meant
    }
  }

  is_quoted = field.size >= 2 and syntax.is_quote(field[0]) and field[field.size - 1] == field[0]
  body = if is_quoted { field[1..field.size - 1] } else { field }

  // MySQL escapes only its own line end. Elsewhere, a bare break means that the wrong one was
  // declared.
  allows_line_breaks = is_quoted or syntax.backslash is :mysql
  prove every meant: List<u8> {
    if can_spell_anything(syntax) and is_spelling(syntax, field, meant) {
      is_body(syntax, body, is_quoted, meant)
    }
  } by {
    spelling.what_comes_next(syntax, meant, 0)
  }

  var content = List<u8>(), at = 0
  content.reserve(body.size)
  while at < body.size {
    invariant every meant: List<u8> {
      if is_body(syntax, body, is_quoted, meant) {
        content.is_prefix_of(meant) and at == body_of(syntax, meant[..content.size]).size
      }
    }

    prove every meant: List<u8> {
      if is_body(syntax, body, is_quoted, meant) {
        content.size < meant.size
          and appears_at(body, spelling_of(syntax, meant[content.size]), at)
          and body_of(syntax, meant[..content.size + 1]).size
            == at + spelling_of(syntax, meant[content.size]).size
      }
    } by {
      spelling.what_comes_next(syntax, meant, content.size)
    }

    byte = body[at]
    at += 1
    if syntax.is_escape(byte) {
      (escaped, size) = escapes.read_escape(syntax.backslash, body[at..])
      content.push(escaped)
      at += size
      continue
    }

    if syntax.is_quote(byte) {
      if not is_quoted or body.get(at) != byte { fail Problem.bad_quoting }
      at += 1
    }

    if byte is '\n' | '\r' and not allows_line_breaks { fail Problem.stray_line_break }
    content.push(byte)
  }

  prove every meant: List<u8> {
    if is_body(syntax, body, is_quoted, meant) { content.size == meant.size }
  } by {
    spelling.what_comes_next(syntax, meant, content.size)
  }

  content
}

spec fn is_body(syntax: Syntax, body: [u8], is_quoted: Bool, content: [u8]) -> Bool {
  can_spell_anything(syntax)
    and body == body_of(syntax, content)
    and (is_quoted or can_go_bare(syntax, content))
}

// Writes the content as well as the syntax allows. One with neither quotes nor escapes can't write
// everything, so the caller has to read the field back.
pub fn encode(syntax: Syntax, content: [u8]) -> List<u8> {
  claim if syntax.null_word == "NULL" and syntax.quote is not none { result != "NULL".bytes }
  claim if can_spell_anything(syntax) {
    is_spelling(syntax, result, content) and not syntax.is_null_marker(result)
  }

  proof if syntax.backslash is :literal and can_go_bare(syntax, content) {
    spelling.literal_text_is_its_own_body(syntax, content)
  }

  field = escapes.escape(syntax, content)
  if syntax.quote is some(quote) and needs_quotes(syntax, field) {
    proof if syntax.backslash is :literal {
      spelling.literal_body_doubles_quotes(syntax, quote, content)
    }

    body = if syntax.backslash is :literal { field.replace([quote], [quote, quote]) } else { field }
    return concat([[quote], body, [quote]])
  }

  // PostgreSQL looks for markers before it reads escapes, so any escape hides one.
  if syntax.backslash is :postgres and is_reserved(syntax, field) and content is [first, ..] {
    return concat([escapes.octal_escape(first), escapes.escape(syntax, content[1..])])
  }

  field
}

pub fn encode_missing(syntax: Syntax) -> List<u8> {
  marker = syntax.null_markers.first() else fail Problem.no_null_marker
  marker.bytes
}

fn needs_quotes(syntax: Syntax, field: [u8]) -> Bool {
  if is_reserved(syntax, field) { return true }
  syntax.backslash is :literal
    and field.any(byte => byte is '\n' | '\r' or byte == syntax.delimiter or syntax.is_quote(byte))
}

// Whether a loader could take this field for something other than its content.
fn is_reserved(syntax: Syntax, field: [u8]) -> Bool {
  syntax.is_null_marker(field)
    or syntax.is_null_word(field)
    or syntax.is_end_marker(field)
    or (syntax.skips_bom == true and field.starts_with(byte_order_mark))
}
