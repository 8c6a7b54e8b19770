# Reviews

## 2027-01-07, at e5b0683
No bug was found. Grids below are written as in the tickets: row by row, with a dot for no data.

### What was tried
Everything ran against the release built for C.
- 65,000 random terrains, with `around_gaps` and without, against a separate model written for this
  review. They had ties, both zeros, the largest and smallest floats, odd no-data values, nested moats,
  sinks and up to 100 culverts. All four grids agreed, and shuffling or repeating culverts changed
  nothing. About a quarter had land that's cut off. The ticket's six grids gave its answers.
- Thirteen awkward terrains at 1 and 9 million cells, with the switch and without: flats, winding
  gaps, a checkerboard of gaps, 2 million islands chained by culverts, and a sink or a culvert at every
  cell. The counts added up. At 9 million cells each took under 3 s, apart from those with 9 million
  different culverts, which took 7 to 52 s. slow/largest.sh passed.
- From C: eight threads at once on small stacks, each rounding mode, floating-point traps, and running
  out of memory at 54 limits inside `drainage_TRY`. No answer changed, and no leak showed.
- The small caller: CRLF, a byte order mark, decimal commas, a file twice over or cut short, odd no-data
  values, malformed arguments, a full disk, and its own filled layer piped back in, which gave the same
  four layers.

### For the owner to decide
These follow the rules as they're written, but could hurt a user. Only the failed write gives a warning.
1. **With `around_gaps`, a gap can still swallow a river on land that's cut off** (NOTES.md, question 1).
   - Put the ticket's first case inside a moat:
     `999999999/9.......9/9.99999.9/9.99699.9/9.85.21.9/9.99999.9/9.......9/999999999`.
     The river ends at its dropout, where 4,3 counts 6, and its mouth counts 11 and not 17.
   - It can be the mainland's river. In `999999999/999...999/876.5.321/999...999/999999999`, culvert
     2,2:2,4 makes the island an outlet that counts 10.
   - Those outlets get `drainage_off_edge`, as the coast does, so the code doesn't tell them apart.
2. **One sink or culvert can flood a whole island.** With `around_gaps`, the island in
   `9999999/9.....9/9.128.9/9.....9/9999999` stays `1 2 8`. A sink at 2,4 raises it to `8 8 8`, and
   culvert 2,2:0,0, which runs uphill, to `9 9 9`. On an island, a culvert entered backwards can do that.
3. **The small caller takes a switch, sink or culvert for the prefix, if the prefix is left out.**
   `drain_asc hosts/c/dropout.asc --around-gaps` exits with 0, with the switch off, and writes
   `--around-gaps_filled.asc` and so on. `drain_asc hosts/c/valley.asc 2,1` fills the sink.
4. **A file that's cut inside its last number is accepted.** `109 109 109/109 101 109/109 109 105`, cut
   to end in `1`, raises no cell where it should raise one. The only sign is the missing newline, which
   a whole file may lack too.
5. **A no-data value that's printed to fewer digits in the cells is taken for ground.** With
   `NODATA_value -3.4028234663852886e+38`, a cell of `-3.402823e+38` is another float, so it's filled
   and counted as land.
6. **Already settled, and still so.** The small caller writes 100.1 as 100.099998, and overwrites an
   input that has a layer's name. After a failed write it exits with 1, and leaves only some layers new.

README.md's times for `around_gaps` don't cover land that's full of gaps. With 40% of the cells missing
at random, the switch took a call from 1.2 s to 3.0 s.
