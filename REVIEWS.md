# Reviews

## 2027-01-07, at e5b0683
No bug was found. Grids below are written as in the tickets: row by row, with a dot for no data.

### What was tried
Everything ran against the release built for C.
- 65,000 random terrains, with `around_gaps` and without, against a separate model written for this
  review. They had ties, both zeros, the largest and smallest floats, odd no-data values, nested moats,
  sinks and up to 100 culverts. All four grids agreed, and shuffling or repeating culverts changed
  nothing. About a quarter had land that's cut off. The ticket's six grids gave its answers.
- Thirteen awkward terrains at 1 and 9 million cells, with the switch and without: flats, winding
  gaps, a checkerboard of gaps, 2 million islands chained by culverts, and a sink or a culvert at every
  cell. The counts added up. At 9 million cells each took under 3 s, apart from those with 9 million
  different culverts, which took 7 to 52 s. slow/largest.sh passed.
- From C: eight threads at once on small stacks, each rounding mode, floating-point traps, and running
  out of memory at 54 limits inside `drainage_TRY`. No answer changed, and no leak showed.
- The small caller: CRLF, a byte order mark, decimal commas, a file twice over or cut short, odd no-data
  values, malformed arguments, a full disk, and its own filled layer piped back in, which gave the same
  four layers.

### For the owner to decide
These follow the rules as they're written, but could hurt a user. Only the failed write gives a warning.
1. **With `around_gaps`, a gap can still swallow a river on land that's cut off** (since settled as built).
   - Put the ticket's first case inside a moat:
     `999999999/9.......9/9.99999.9/9.99699.9/9.85.21.9/9.99999.9/9.......9/999999999`.
     The river ends at its dropout, where 4,3 counts 6, and its mouth counts 11 and not 17.
   - It can be the mainland's river. In `999999999/999...999/876.5.321/999...999/999999999`, culvert
     2,2:2,4 makes the island an outlet that counts 10.
   - Those outlets get `drainage_off_edge`, as the coast does, so the code doesn't tell them apart.
2. **One sink or culvert can flood a whole island.** With `around_gaps`, the island in
   `9999999/9.....9/9.128.9/9.....9/9999999` stays `1 2 8`. A sink at 2,4 raises it to `8 8 8`, and
   culvert 2,2:0,0, which runs uphill, to `9 9 9`. On an island, a culvert entered backwards can do that.
3. **The small caller takes a switch, sink or culvert for the prefix, if the prefix is left out.**
   `drain_asc hosts/c/dropout.asc --around-gaps` exits with 0, with the switch off, and writes
   `--around-gaps_filled.asc` and so on. `drain_asc hosts/c/valley.asc 2,1` fills the sink.
4. **A file that's cut inside its last number is accepted.** `109 109 109/109 101 109/109 109 105`, cut
   to end in `1`, raises no cell where it should raise one. The only sign is the missing newline, which
   a whole file may lack too.
5. **A no-data value that's printed to fewer digits in the cells is taken for ground.** With
   `NODATA_value -3.4028234663852886e+38`, a cell of `-3.402823e+38` is another float, so it's filled
   and counted as land.
6. **Already settled, and still so.** The small caller writes 100.1 as 100.099998, and overwrites an
   input that has a layer's name. After a failed write it exits with 1, and leaves only some layers new.

README.md's times for `around_gaps` don't cover land that's full of gaps. With 40% of the cells missing
at random, the switch took a call from 1.2 s to 3.0 s.

## 2027-01-07, at 0497f60
No bug was found. This review looked where the one above didn't, and the code is the same.

### What was tried
Everything ran against the release built for C.
- 200,000 random calls against a new model, under each of the three x86-64 versions of the vector code.
  The inputs were read-only, the grids began as rubbish, and most lay against unreadable memory.
  Elevations included subnormals and every kind of NaN. All four grids agreed, and nothing outside them
  was touched. 35,000 calls had faults, and each was refused for the right one without touching a grid.
  Valgrind found nothing in 3,000 more.
- With the switch off, against the release from before it (94a907c), on nine terrains of 12 million
  cells. The answers and the peak memory were the same, and no call was over 5% slower.
- One river of 2,151,677,952 valid cells, so that its count passes 2^31. Its counts were right, and it took
  two minutes. Also the largest grid as 1 or 3 rows or columns, mostly gaps, with culverts from end to end.
- Up to 20,000 calls in a row: plain, refused, each on a new thread, and in `drainage_TRY`. None leaked,
  unless memory ran out (3, below). README.md's C example ran as C99 and C++, with `-flto -ffast-math`,
  linked statically, and inside a shared object.
- The small caller: 6,000 randomly edited files and argument lists under sanitizers, a pipe, a link, a closed
  output, and 100,000 culverts on 16 million cells with README.md's `ulimit`.
- The rounding that README.md names. In `85.4550629 25.028841/100 -0.000519593537`, water takes the
  corner, though the side is steeper by 5 parts in 10^18. That hurts no one.

### For the owner to decide
None of these breaks a written rule, and the six above still stand.
1. **A culvert that ends on the road looks as if it works.** In `9999999/9548321/9999999`, culvert
   1,2:1,3 is one cell short, so the valley is still filled to 8. It prints `drains 9`, just as the right
   one, 1,2:1,4, does. Only `cells raised` differs, which a large survey would hide.
2. **The small caller ignores where a file's lines end.** With `ncols 3` and `nrows 4`, swapped by
   mistake, `9 9 9 9/9 1 4 3/9 9 9 9` is drained as `9 9 9/9 9 1/4 3 9/9 9 9`, and it exits with 0. A short
   row is accepted too, if another is long. But some real files do wrap their rows.
3. **Recovering from a lack of memory has two traps that only the toolchain's pages mention.** README.md
   says to use `drainage_TRY`, and that there's nothing to free.
   - With `NULL` for the heap, a call that runs out leaks what it held: 190 KB each time, on 90,000 cells.
   - With a heap, nothing leaks. But every later call with that heap gives `drainage_HEAP_LOST`, even for
     a small grid, and after `drainage_free_heap`. A new, zeroed heap for each call avoids both.
4. **A 64-bit no-data value comes back as `-inf`.** With `NODATA_value -1.7976931348623157e+308`, the
   gaps are found, but the filled layer has `-inf` in its header and its gaps. Other programs may not
   read that, though none was here to try.
