import io
import system { FakeDisk, TreeOptions }
import unix

with Fs, Disk, FileInfo, FileControl = FakeDisk.new(), Process = unix.FakeProcess.new()

// Returns each chunk's contents.
fn saved(limits: Limits, header: Str, records: [Str]) -> List<Text> {
  var left = records.reversed(), chunks = List<Chunk>()
  io.remove_tree("out")
  file_trees.save_tree_with("out", TreeOptions { max_total_bytes: 1000 }, (edit tree) => {
    chunks = save(edit tree, limits, header, () => copy (try left.pop()).bytes)
  })

  expect chunks.map(chunk => chunk.file) == io.list_names("out")
  expect chunks.sum(chunk => chunk.rows) == records.size
  chunks.map(chunk => {
    contents = io.read_text("out/{chunk.file}")
    expect contents.size == chunk.bytes
    contents
  })
}

test "a chunk is filled as far as its limits allow" {
  expect saved(Limits { max_bytes: 4 }, "", ["a\n", "b\n", "c\n"]) == ["a\nb\n", "c\n"]
  expect saved(Limits { max_bytes: 3 }, "", ["a\n", "b\n"]) == ["a\n", "b\n"]
  expect saved(Limits { max_bytes: 99, max_rows: 2 }, "", ["a\n", "b\n", "c\n"])
    == ["a\nb\n", "c\n"]
}

test "each chunk has the header, which counts toward its size" {
  expect saved(Limits { max_bytes: 5 }, "h\n", ["a\n", "b\n"]) == ["h\na\n", "h\nb\n"]
}

test "a record that just fits has a chunk to itself" {
  expect saved(Limits { max_bytes: 9 }, "", ["a\n", "long one\n", "b\n"])
    == ["a\n", "long one\n", "b\n"]
}

test "without records there are no chunks" {
  expect saved(Limits { max_bytes: 4 }, "h\n", []).is_empty()
}

type SmallLimit = Int where 1 <= it <= 20
type RecordSizes = List<SmallLimit> where it.size <= 20

test "the files hold every record in order, and end only when they're full" (
  sizes: RecordSizes,
  max_bytes: SmallLimit,
  max_rows: SmallLimit?,
  has_header: Bool,
) {
  header: Str = if has_header { "#\n" } else { "" }
  var records = List<Text>(), expected = List<Text>(), rows = 0
  for index, size in sizes {
    if header.size + size > max_bytes { continue }  // The job holds such a row.
    record = "{Char('a' + u8(index))}".repeat(size)
    records.push(record)
    if edit expected.last() is some(last) and last.size + size <= max_bytes and max_rows != rows {
      last += record
      rows += 1
    } else {
      expected.push(header + record)
      rows = 1
    }
  }

  limits = Limits { max_bytes, max_rows: max_rows.map(limit => Limit(limit)) }
  expect saved(limits, header, records.map(record => record[..])) == expected
}
