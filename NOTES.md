# Notes

## Open questions about the spec
- **Which histogram is "recorded"?** We use the lengths of the records that exist at the time of
  tuning. Deleted and replaced values don't count, so the sizes follow the drift.
- **What is padding?** A cell's size minus its value's length. Free cells, and the end of a page
  that's too short for a cell, are reported as waste too, but the tuner doesn't weigh them.
- **Where does a value go if it's longer than every chosen size?** We don't refuse it. It gets a
  cell of the next power of two until the next tuning. So the allowed number limits the chosen
  sizes, and the file may hold pages of other sizes for a while.
- **Who starts a retuning?** The caller does, and also says how many pages to empty at a time.

## Rules that must always hold
1. An identifier returns the last value that I committed under it, whatever was killed, and when.
2. No cell ever belongs to two records, so writing one record never changes another.
3. No other set of sizes, of the number that I allow, would pad my values less than the chosen one.
4. An identifier is never given out twice, and a deleted record never comes back.
5. Retuning changes no identifier and no value. Once it's done, each record is in the smallest
   chosen size that holds it.
6. The waste that's reported is the waste that's there.
7. If the files are damaged, I get an error and not a wrong value.
