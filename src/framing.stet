// Finds where a record and each of its fields end. It accepts any bytes, and leaves it to the
// fields module to say whether a field is well formed.
import ./spec/spelling { body_of, can_go_bare, can_spell_anything, is_spelling, spelling_of }
import ./syntax { Syntax }

part proofs/framing

type State =
  | field_start
  | bare
  | bare_escape
  | after_cr
  | quoted
  | quoted_escape
  | after_quote
  | ended

fn step(syntax: Syntax, state: State, byte: u8) -> State {
  match state {
    :ended => :ended
    :bare_escape => :bare
    :quoted_escape => :quoted
    :quoted if syntax.is_escape(byte) => :quoted_escape
    :quoted => if syntax.is_quote(byte) { :after_quote } else { :quoted }
    :field_start | :after_quote if syntax.is_quote(byte) => :quoted
    :field_start | :after_quote | :bare | :after_cr => {
      if byte == syntax.delimiter { return :field_start }
      if byte == '\n' and (state is :after_cr or syntax.line_end is not some(:crlf)) {
        return :ended
      }

      if byte == '\r' and syntax.line_end is some(:crlf | :either) { return :after_cr }
      if syntax.is_escape(byte) { :bare_escape } else { :bare }
    }
  }
}

spec fn state_after(syntax: Syntax, input: [u8], size: Int) -> State {
  require size <= input.size

  if size <= 0 { return :field_start }
  step(syntax, state_after(syntax, input, size - 1), input[size - 1])
}

// The first record, as far as some bytes have it. `pending` is the field that hasn't ended yet.
spec data Scan { state: State, size: Int, fields: List<[u8]>, pending: [u8] }

spec fn scan(syntax: Syntax, bytes: [u8]) -> Scan {
  byte = bytes.last() else return Scan { state: :field_start, size: 0, fields: [], pending: [] }
  earlier = scan(syntax, bytes[..bytes.size - 1])
  if earlier.state is :ended { return earlier }

  state = step(syntax, earlier.state, byte)
  size = bytes.size
  if state is not :field_start | :ended {
    return Scan { ..earlier, state, size, pending: earlier.pending + [byte] }
  }

  is_crlf = state is :ended and earlier.state is :after_cr
  field = earlier.pending[..max(earlier.pending.size - Int(is_crlf), 0)]
  Scan { state, size, fields: earlier.fields + [field], pending: [] }
}

pub data Record {
  bytes: [u8],         // These include the line end.
  fields: List<[u8]>,  // Each still has its quotes and escapes.
  has_line_end: Bool,
}

pub fn Record.may_be_cut_short(self, syntax: Syntax) -> Bool {
  not @has_line_end and not syntax.last_line_end_optional
}

// MySQL doesn't escape a CR, so only the plan can say whether one before the LF is data.
pub fn Record.ends_in_doubtful_cr(self, syntax: Syntax) -> Bool {
  syntax.backslash is :mysql
    and syntax.line_end is none
    and @has_line_end
    and @fields.last() is some(field)
    and field.strip_suffix("\r") is some(rest)
    and is_one_field(syntax, rest)  // Or else a backslash escapes the CR.
}

// Returns the record that `input` starts with. If it has no line end, it's all of the input.
pub fn first_record(syntax: Syntax, input: [u8]) -> Record {
  claim input.starts_with(result.bytes)
  claim result.has_line_end or result.bytes.size == input.size
  claim result.has_line_end == (state_after(syntax, input, result.bytes.size) is :ended)
  claim every size in 0..result.bytes.size { state_after(syntax, input, size) is not :ended }
  claim result.has_line_end == (scan(syntax, input).state is :ended)
  claim if result.has_line_end {
    result.fields == scan(syntax, input).fields and result.bytes.size == scan(syntax, input).size
  }

  var state = State.field_start, fields = List<[u8]>(), start = 0
  for at, byte in input {
    invariant state == state_after(syntax, input, at)
    invariant state == scan(syntax, input[..at]).state and at == scan(syntax, input[..at]).size
    invariant fields == scan(syntax, input[..at]).fields
    invariant start <= at and input[start..at] == scan(syntax, input[..at]).pending
    invariant if state is :after_cr { start < at }

    next = step(syntax, state, byte)
    if next is :ended {
      proof scan_stops_at_the_end(syntax, input, at + 1)
      fields.push(input[start..if state is :after_cr { at - 1 } else { at }])
      return Record { bytes: input[..at + 1], fields, has_line_end: true }
    }

    if next is :field_start {
      fields.push(input[start..at])
      start = at + 1
    }

    state = next
  }

  fields.push(input[start..])
  Record { bytes: input, fields, has_line_end: false }
}

// A record ends at the same byte whatever follows it. So records can be put one after another in a
// chunk, and a dump can be read a piece at a time.
pub proof fn later_bytes_move_no_end(syntax: Syntax, piece: [u8], whole: [u8]) {
  require whole.starts_with(piece)

  claim if first_record(syntax, piece).has_line_end {
    first_record(syntax, whole).has_line_end
      and first_record(syntax, whole).bytes == first_record(syntax, piece).bytes
  }

  prove every size in 0..=piece.size {
    state_after(syntax, piece, size) == state_after(syntax, whole, size)
  }
}

pub spec fn delimited(syntax: Syntax, fields: [[u8]]) -> [u8] {
  last = fields.last() else return []
  if fields.size == 1 { return last }
  delimited(syntax, fields[..fields.size - 1]) + [syntax.delimiter] + last
}

// Makes a record of fields that are already quoted and escaped.
pub fn join(syntax: Syntax, fields: [[u8]]) -> List<u8> {
  claim result == delimited(syntax, fields) + syntax.written_line_end().bytes

  var bytes = List<u8>()
  for index, field in fields {
    if index > 0 { bytes.push(syntax.delimiter) }
    bytes.extend(field)
  }

  bytes.extend(syntax.written_line_end())
  bytes
}

// Whether these bytes would be read as one field, and leave no quote or escape open after it.
pub fn is_one_field(syntax: Syntax, bytes: [u8]) -> Bool {
  claim result == is_whole_field(syntax, bytes)

  var state = State.field_start
  for at, byte in bytes {
    // No byte so far has ended the field. If this one does, no later one can undo that.
    invariant state_in_field(syntax, :field_start, bytes[..at]) == state

    proof states_chain(syntax, :field_start, bytes[..at + 1], bytes[at + 1..])
    state = step(syntax, state, byte)
    if state is :field_start | :ended { return false }
  }

  state is :field_start | :bare | :after_quote
}

pub spec fn is_whole_field(syntax: Syntax, bytes: [u8]) -> Bool {
  state_in_field(syntax, :field_start, bytes) is some(:field_start | :bare | :after_quote)
}

// This is none if one of the bytes ends the field.
spec fn state_in_field(syntax: Syntax, start: State, bytes: [u8]) -> State? {
  byte = bytes.last() else return start
  earlier = state_in_field(syntax, start, bytes[..bytes.size - 1]) else return none
  state = step(syntax, earlier, byte)
  if state is :field_start | :ended { none } else { state }
}
