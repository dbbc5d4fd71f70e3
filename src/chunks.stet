// Deals records out to chunk files. A record is only ever written whole.
import error
import file_trees { TreeWriter }

pub type Limit = Int where it >= 1
pub data Limits { max_bytes: Limit, max_rows: Limit? = none }

// `bytes` includes the header.
pub data Chunk { file: Text, rows: Int, bytes: Int }

// No chunk is empty or over a limit.
pub spec fn Limits.allow(self, chunk: Chunk) -> Bool {
  chunk.rows >= 1
    and (if @max_rows is some(max_rows) { chunk.rows <= max_rows })
    and chunk.bytes <= @max_bytes
}

fn Limits.has_room(self, chunk: Chunk, record_size: Size) -> Bool {
  if @max_rows is some(max_rows) and chunk.rows >= max_rows { return false }
  chunk.bytes + record_size <= @max_bytes
}

// Saves what `next_record` returns, until that's none. Each chunk starts with the header, and each
// record has to fit after it.
pub fn save<E>(
  edit tree: TreeWriter,
  limits: Limits,
  header: [u8],
  next_record: fn() -> List<u8>? fails E | error.Error,
) -> List<Chunk> {
  // Each record is written whole and once, before the next is fetched, until there are no more.
  claim before Chunk.append(_, record, _) { is_next_to_write(record) }
  claim before fetch(_) { fetch.calls.size == Chunk.append.calls.size }
  claim if succeeds { last fetch returned none }

  // Each file starts with the header.
  claim before Chunk.start(_, written, _) { written == header }
  claim before Chunk.append(_, _, _) {
    Chunk.start.calls.size == TreeWriter.add_file.calls.size + 1
  }

  claim if succeeds {
    every chunk in result { limits.allow(chunk) }
  }

  claim if succeeds { result.size == TreeWriter.add_file.calls.size }
  claim if succeeds { result.sum(chunk => chunk.rows) == Chunk.append.calls.size }

  var chunks = List<Chunk>(), waiting = fetch(next_record)
  while waiting is not none {
    invariant is_next_to_write(waiting)
    invariant every done in chunks { limits.allow(done) }
    invariant chunks.size == TreeWriter.add_file.calls.size
      and chunks.size == Chunk.start.calls.size
    invariant chunks.sum(done => done.rows) == Chunk.append.calls.size

    file = "chunk-{(chunks.size + 1).zero_pad(6)}.dump"
    var chunk = Chunk { file, rows: 0, bytes: 0 }
    tree.add_file(file, add => {
      chunk.start(header, add)
      chunk.fill(limits, edit waiting, next_record, add)
    })

    chunks.push(chunk)
  }

  chunks
}

// Leaves the first record that has no room in `waiting`.
fn Chunk.fill<E>(
  edit self,
  limits: Limits,
  edit waiting: List<u8>?,
  next_record: fn() -> List<u8>? fails E | error.Error,
  add: fn([u8]) fails error.Error,
) {
  require waiting is some(first) and limits.has_room(self, first.size)
  claim if succeeds and old @rows == 0 { limits.allow(self) }

  while waiting is some(record) and limits.has_room(self, record.size) {
    invariant fetch.calls.size == Chunk.append.calls.size
      and @rows == old @rows + Chunk.append.calls.size
    invariant if old @rows == 0 and @rows > 0 { limits.allow(self) }
    invariant if @rows == old @rows {
      waiting == old waiting
    } else {
      last fetch returned fetched and fetched == waiting
    }

    @append(record, add)
    waiting = fetch(next_record)
  }
}

spec fn is_next_to_write(record: List<u8>?) -> Bool {
  last fetch returned fetched
    and fetched == record
    and fetch.calls.size == Chunk.append.calls.size + 1
}

// A claim can't name the calls of a closure, so `save` makes them all through these three.
fn fetch<E>(next_record: fn() -> List<u8>? fails E) -> List<u8>? { next_record() }

fn Chunk.start(edit self, header: [u8], add: fn([u8]) fails error.Error) {
  claim if succeeds { @bytes == header.size and @rows == old @rows }

  add(header)
  @bytes = header.size
}

fn Chunk.append(edit self, record: [u8], add: fn([u8]) fails error.Error) {
  claim if succeeds {
    @bytes == old @bytes + record.size and @rows == old @rows + 1
  }

  add(record)
  @rows += 1
  @bytes += record.size
}
