// Deals records out to chunk files. A record is only ever written whole.
import error
import file_trees { TreeWriter }

pub type Limit = Int where it >= 1
pub data Limits { max_bytes: Limit, max_rows: Limit? = none }

// `bytes` includes the header.
pub data Chunk { file: Text, rows: Int, bytes: Int }

// An empty chunk has room for any record, since one that's over the limit has nowhere else to go.
fn Limits.has_room(self, chunk: Chunk, record_size: Size) -> Bool {
  if chunk.rows == 0 { return true }
  if @max_rows is some(max_rows) and chunk.rows >= max_rows { return false }
  chunk.bytes + record_size <= @max_bytes
}

// Saves what `next_record` returns, until that's none. Each chunk starts with the header.
pub fn save<E>(
  edit tree: TreeWriter,
  limits: Limits,
  header: [u8],
  next_record: fn() -> List<u8>? fails E | error.Error,
) -> List<Chunk> {
  var chunks = List<Chunk>(), waiting = next_record()
  while waiting is not none {
    file = "chunk-{(chunks.size + 1).zero_pad(6)}.dump"
    var chunk = Chunk { file, rows: 0, bytes: header.size }
    tree.add_file(file, add => {
      add(header)
      while waiting is some(record) and limits.has_room(chunk, record.size) {
        add(record)
        chunk.rows += 1
        chunk.bytes += record.size
        waiting = next_record()
      }
    })

    chunks.push(chunk)
  }

  chunks
}
