// Says how a field spells its content, by the rules of CSV, COPY and LOAD DATA. Only claims use
// this. The reader and the writer are each held to it, so a slip that they share breaks a proof.
import ../syntax { Syntax }

// This is true of every preset but tsv, with any delimiter or line end.
pub spec fn can_spell_anything(syntax: Syntax) -> Bool {
  is_symbol(syntax.delimiter)
    and not syntax.null_after_unescaping
    and not syntax.empty_is_null
    and match syntax.quote {
      some(quote) => is_symbol(quote)
        and quote != syntax.delimiter
        and every marker in syntax.null_markers { marker.bytes.first() != quote }
      none => syntax.backslash is not :literal
        and syntax.skips_bom != true
        and (syntax.end_marker is none or syntax.end_marker == `\.`)
        and every marker in syntax.null_markers { marker == `\N` }
    }
}

spec fn is_symbol(byte: u8) -> Bool {
  byte < 128 and byte is not 'a'..='z' | 'A'..='Z' | '0'..='9' | '.' | '\\' | '\r' | '\n'
}

// A reader accepts other spellings too, such as octal escapes.
pub spec fn is_spelling(syntax: Syntax, field: [u8], content: [u8]) -> Bool {
  if syntax.quote is some(quote) and field == [quote] + body_of(syntax, content) + [quote] {
    return true
  }

  field == body_of(syntax, content) and can_go_bare(syntax, content)
}

pub spec fn can_go_bare(syntax: Syntax, content: [u8]) -> Bool {
  syntax.backslash is not :literal or every byte in content {
    byte != '\n' and byte != '\r' and byte != syntax.delimiter and syntax.quote != byte
  }
}

pub spec fn body_of(syntax: Syntax, content: [u8]) -> [u8] {
  last = content.last() else return []
  body_of(syntax, content[..content.size - 1]) + spelling_of(syntax, last)
}

pub spec fn spelling_of(syntax: Syntax, byte: u8) -> [u8] {
  match (syntax.backslash, byte) {
    (:literal, _) => if syntax.quote == byte { [byte, byte] } else { [byte] }
    (_, '\n') => ['\\', 'n']
    (_, '\r') => ['\\', 'r']
    (_, '\t') => ['\\', 't']
    (_, '\\') => ['\\', '\\']
    (:mysql, 0) => ['\\', '0']
    (:mysql, 0x1a) => ['\\', 'Z']
    else => if byte == syntax.delimiter or syntax.quote == byte { ['\\', byte] } else { [byte] }
  }
}

// After the spellings of `done` bytes comes the next byte's, or else the end.
pub proof fn what_comes_next(syntax: Syntax, content: [u8], done: Int) {
  require 0 <= done <= content.size
  decreases content.size

  spec at = body_of(syntax, content[..done]).size
  claim if done == content.size {
    at == body_of(syntax, content).size
  } else {
    appears_at(body_of(syntax, content), spelling_of(syntax, content[done]), at)
      and body_of(syntax, content[..done + 1]).size == at + spelling_of(syntax, content[done]).size
  }

  if done < content.size - 1 { what_comes_next(syntax, content[..content.size - 1], done) }
}

pub proof fn body_of_join(syntax: Syntax, first: [u8], second: [u8]) {
  decreases second.size
  claim body_of(syntax, first + second) == body_of(syntax, first) + body_of(syntax, second)

  if second.size > 0 { body_of_join(syntax, first, second[..second.size - 1]) }
}

pub proof fn literal_text_is_its_own_body(syntax: Syntax, content: [u8]) {
  require syntax.backslash is :literal, every byte in content { syntax.quote != byte }
  claim body_of(syntax, content) == content
}

pub proof fn literal_body_doubles_quotes(syntax: Syntax, quote: u8, content: [u8]) {
  require syntax.backslash is :literal, syntax.quote == quote
  decreases content.size
  claim body_of(syntax, content) == content.replace([quote], [quote, quote])

  if content.find_bytes([quote]) is some(at) {
    prove content == content[..at + 1] + content[at + 1..]
    literal_text_is_its_own_body(syntax, content[..at])
    body_of_join(syntax, content[..at + 1], content[at + 1..])
    literal_body_doubles_quotes(syntax, quote, content[at + 1..])
  }
}
