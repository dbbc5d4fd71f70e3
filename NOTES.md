# Notes

## Open questions about the spec
- **May a chunk be larger than its limit?** Today a row that's larger than `--chunk-bytes` gets a chunk to itself. If the limit is a hard one at the destination, the row should be held instead.
- **Does a column have one type or two?** Today it has one, the destination's, and the source is read as the same kind of value at any size.

## Rules that must always hold
1. Every row of my dump is in exactly one place, in its order: a chunk, or the held file, byte for byte.
2. Every value in a chunk reads back at the destination as it was in my dump, or as its column's rule changed it.
3. A missing value, an empty string and text that spells the missing-value marker stay distinct, or the row is held.
4. No value is rounded or shortened without a rule for its column.
5. Chunks end only between records, so each one loads by itself.
6. Every value that's held or changed is reported, with its row and column.
7. A run that fails leaves nothing that looks like a result, and no run overwrites my files.
