# Notes
README.md explains the words that are used here, such as *edge*, *inland* and *cut off*.

## Rules that must always hold
1. No cell is lowered, and none is raised higher than it needs to drain by ground and culverts together.
   That's judged in 32-bit floats, also in the small caller's files.
2. Every valid cell is an outlet, or sends its water to a valid neighbor or its own culvert's exit, and
   never uphill. Only an edge cell or a marked sink is an outlet.
3. Water that has a way down takes it, unless it's in a marked sink. It takes a culvert to a lower exit
   first, and otherwise the steepest drop. A side and a corner are compared in 64-bit floats.
4. Water crosses a flat in the fewest steps, of which a level culvert is one, and at every step takes
   the cell that the rule for ties names.
5. Whatever culverts are listed, following the directions always reaches an outlet without looping, and
   it's the one that the outlet grid names.
6. A cell's count is the land that drains through it, so the counts at all outlets add up to exactly
   the number of valid cells.
7. No water enters a gap. With `around_gaps` or without, its cells keep their elevations, and get no
   flow, a count of 0 and no outlet.
8. A refusal's reason is true of what the job passed, and any cell or culvert that it names is at fault.
   A refused call leaves the job's grids as they were, and a refused run of the small caller writes no
   layers.
9. No terrain crashes a job that has the memory.
10. A filled layer holds no infinity in its cells or its no-data value, and when it's drained again it
    has the same gaps.

## Other rules of the library
- A marked sink is never raised, and may be marked twice.
- A culvert's ends may be any distance apart, and culverts may share an exit, or form chains or rings.
  A culvert makes no cell an edge, and the ground above it gains nothing from its water.
- With `around_gaps`, a cell beside an inland gap that isn't an edge drains as any other does, by the
  valid neighbors that it has. So water passes between two missing cells that meet at a corner. Land
  that's cut off keeps all of its edges, even round a dropout of its own, or where its culvert leads to
  more such land.
- A filled hollow is exactly level, with no slope added. For a tie on a flat, a cell's distance from
  higher ground is the fewest steps, over valid cells of its own filled level, to one that has a higher
  valid neighbor on the filled grid. A step across a corner counts as one. Every cell of that level
  counts alike, even if it has a way down or is an outlet. Gaps and the border aren't higher ground, and
  where none can be reached, the cells tie.
- A call is refused for the first of these faults that it has, and for nothing else. So a terrain with
  no cells, or no valid ones, is accepted.
  1. A side is negative.
  2. The grid, or one of its sides, has over 4,294,967,295 cells.
  3. The number of elevations is wrong.
  4. A valid cell is infinite. The refusal names the lowest numbered one.
  5. A sink is outside the grid, or has no data. The refusal names the first such sink in the list.
  6. A culvert has an end outside the grid, an end with no data, both ends in one cell, or the same inlet
     as an earlier culvert and another exit. The refusal names the first such culvert by its place in
     the list, from 0, and gives the first of those reasons.
  7. An output grid is the wrong size.

## Other rules of the small caller
- It takes `--around-gaps` any number of times, any other argument after the prefix for a culvert if it
  has a colon, and the rest for sinks.
- If the prefix is `--around-gaps`, or has the whole form of a sink or a culvert, inside the grid or not,
  it exits with 2 before it reads the file. That form is the one it reads after the prefix, so `-1,2`
  and `+1, 2` have it.
- A refused run exits with 1. A fault in the file's form, such as swapped sides, comes first. Next is
  the first argument that's malformed or is a sink outside the grid, and last is a refusal from the
  library. The message quotes such an argument, or a refused culvert, as it was given. For swapped sides,
  it names the file.
- A header's lines may be in any order, and in capitals. `ncols` and `nrows` have to be whole numbers
  from 1 to 4,294,967,295. With no `NODATA_value`, it uses Esri's default of -9999. With no origin or
  cellsize, the layers get 0, 0 and 1.
- It refuses a file that has an unknown header line, a zero byte, or a word of over 510 characters.
- For the check on swapped sides, a line ends at LF, CRLF or a lone CR, and one with no elevations
  doesn't count.
- It rounds each elevation to a 32-bit float, so 100.1 comes back as 100.099998, in the filled layer and
  on a culvert's line. A no-data value that isn't huge has to match a cell exactly, as such a float.
- The filled layer writes every gap as the no-data value. If that's beyond a 32-bit float, or infinite,
  it becomes the largest such float of its sign: `-3.40282347e+38` or `3.40282347e+38`. NaN stays NaN.
- The flows layer has Esri's direction codes, which double from 1 for east to 128 for northeast, and 0
  for an outlet.
- It overwrites its layers one by one, even if one is its input. So a failed write exits with 1, and may
  leave a mixture of old and new.
