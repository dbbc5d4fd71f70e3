// Shows that fields which are spelled by the rules can be joined, and then split again.
part of framing

pub proof fn spelling_is_whole_field(syntax: Syntax, field: [u8], content: [u8]) {
  require can_spell_anything(syntax), is_spelling(syntax, field, content)
  claim is_whole_field(syntax, field)

  body = body_of(syntax, content)
  body_stays_in_field(syntax, content)
  if syntax.quote is some(quote) { states_chain(syntax, :field_start, [quote], body) }
}

pub proof fn joined_fields_split(syntax: Syntax, fields: [[u8]], bytes: [u8]) {
  require can_spell_anything(syntax), fields.size > 0
  require every field in fields { is_whole_field(syntax, field) }
  require bytes == delimited(syntax, fields) + syntax.written_line_end().bytes
  claim if first_record(syntax, bytes) returns record {
    record.has_line_end and record.bytes.size == bytes.size and record.fields == fields
  }

  scan_of_delimited(syntax, fields)
}

proof fn states_chain(syntax: Syntax, start: State, first: [u8], second: [u8]) {
  decreases second.size
  claim match state_in_field(syntax, start, first) {
    some(middle) =>
      state_in_field(syntax, start, first + second) == state_in_field(syntax, middle, second)
    none => state_in_field(syntax, start, first + second) is none
  }

  if second.size > 0 {
    states_chain(syntax, start, first, second[..second.size - 1])
  }
}

proof fn byte_stays_in_field(syntax: Syntax, byte: u8, start: State) {
  require can_spell_anything(syntax)

  spec end = state_in_field(syntax, start, spelling_of(syntax, byte))
  claim if start is :quoted { end == :quoted }
  claim if start is :field_start | :bare and can_go_bare(syntax, [byte]) { end == :bare }
}

proof fn body_stays_in_field(syntax: Syntax, content: [u8]) {
  require can_spell_anything(syntax)
  decreases content.size
  claim state_in_field(syntax, :quoted, body_of(syntax, content)) == :quoted
  claim if can_go_bare(syntax, content) {
    state_in_field(syntax, :field_start, body_of(syntax, content)) is some(:field_start | :bare)
  }

  if content.last() is some(byte) {
    earlier = content[..content.size - 1]
    body_stays_in_field(syntax, earlier)
    byte_stays_in_field(syntax, byte, :quoted)
    byte_stays_in_field(syntax, byte, :field_start)
    byte_stays_in_field(syntax, byte, :bare)
    states_chain(syntax, :quoted, body_of(syntax, earlier), spelling_of(syntax, byte))
    states_chain(syntax, :field_start, body_of(syntax, earlier), spelling_of(syntax, byte))
  }
}

proof fn scan_stops_at_the_end(syntax: Syntax, bytes: [u8], size: Int) {
  require 0 <= size <= bytes.size, scan(syntax, bytes[..size]).state is :ended
  decreases bytes.size
  claim scan(syntax, bytes) == scan(syntax, bytes[..size])

  if size < bytes.size { scan_stops_at_the_end(syntax, bytes[..bytes.size - 1], size) }
}

proof fn scan_of_field(syntax: Syntax, earlier: [u8], field: [u8]) {
  require scan(syntax, earlier).state is :field_start, scan(syntax, earlier).pending.size == 0
  require state_in_field(syntax, :field_start, field) is not none
  decreases field.size

  spec scanned = scan(syntax, earlier + field)
  claim scanned.fields == scan(syntax, earlier).fields and scanned.pending == field
  claim state_in_field(syntax, :field_start, field) == scanned.state

  if field.size > 0 { scan_of_field(syntax, earlier, field[..field.size - 1]) }
}

proof fn scan_of_delimited(syntax: Syntax, fields: [[u8]]) {
  require can_spell_anything(syntax), fields.size > 0
  require every field in fields { is_whole_field(syntax, field) }
  decreases fields.size

  spec scanned = scan(syntax, delimited(syntax, fields))
  spec earlier = fields[..fields.size - 1]
  spec last = fields[fields.size - 1]
  claim scanned.fields == earlier and scanned.pending == last
  claim scanned.state is :field_start | :bare | :after_quote

  if fields.size == 1 {
    scan_of_field(syntax, [], last)
  } else {
    scan_of_delimited(syntax, earlier)
    scan_of_field(syntax, delimited(syntax, earlier) + [syntax.delimiter], last)
  }
}
