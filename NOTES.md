# Notes

## Open questions about the spec
1. What should become of a file whose origin or cellsize is infinite, as in `cellsize inf`? The layers
   repeat it, as they always have, so that's the one way for a filled layer to hold an infinity. To keep
   rule 14 there too, the small caller would have to refuse the file or invent a place on the map.

## Rules that must always hold
1. No cell is lowered. That's judged in 32-bit floats, also in the small caller's files.
2. No cell is raised higher than it needs to drain by ground and culverts together.
3. Every valid cell sends its water to a valid neighbor or its culvert's exit, which is no higher, or
   else is an outlet. Only an edge cell or a marked sink is an outlet.
4. Whatever culverts I list, following the directions always reaches an outlet without looping, and
   it's the one that the outlet grid names.
5. A cell's count is the land that drains through it, so the counts at all outlets add up to exactly
   the number of valid cells.
6. A terrain that's refused leaves my grids as they were, and no terrain crashes my job if it has the
   memory.
7. Water crosses a flat in the fewest steps, of which a level culvert is one, and at every step takes
   the cell that the rule for ties names.
8. Water that has a way down takes it, unless it's in a marked sink. It takes a culvert to a lower
   exit first, and otherwise the steepest. A side and a corner are compared in 64-bit floats.
9. A refusal's reason is true of what I passed, and any cell or culvert that it names is at fault.
10. Water passes through a culvert only from its inlet to its exit, and never uphill.
11. No water enters a gap. With `around_gaps` or without, its cells keep their elevations, and get no
    flow, a count of 0 and no outlet.
12. A job that doesn't set `around_gaps` builds unchanged, and gets the answers that it got before
    there was a switch, in about the same time and memory.
13. A run of the small caller that's refused writes no layers.
14. A filled layer holds no infinity in its cells or its no-data value, and when I drain it again it
    has the same gaps.

## Other rules
- Elevations are 32-bit floats, and cells are square, with eight neighbors each.
- A cell is valid unless its elevation is NaN or the job's own no-data value.
- A gap is a group of cells with no data, joined by sides or corners. It's inland if none of its
  cells is on the border.
- The border is an edge, and so is the rim of a gap. So a stray gap inland swallows the river that runs
  into it, unless the job sets `around_gaps`.
- With `around_gaps`, lying beside an inland gap doesn't make a cell an edge, unless it's cut off.
  It's filled, given its direction and steered across flats as any inland cell is, by the valid
  neighbors that it has. So a gap across a valley is a dam, and water passes between two missing cells
  that meet at a corner.
- With `around_gaps`, land is *cut off* if no route by ground and culverts leads from it to an edge or
  a sink. It keeps the edges that it has with the switch off, even round a dropout of its own, or where
  its culvert leads to another such island. Water that a culvert carries onto it leaves by those edges
  too. A sink on an island, or a culvert from it to land that isn't cut off, takes those edges away.
- An edge cell is an outlet only if no neighbor is lower, and it has no culvert to a lower exit,
  unless it's a marked sink.
- Water takes the steepest drop on the filled grid, where a step across a corner is √2 cells long.
  A tie goes to the first direction clockwise from east.
- On a flat, water takes the fewest steps to a cell of the same level that has a way down or is an
  outlet. Ties go to a culvert, then to the cell farthest from higher ground, then to a side before a
  corner, and then clockwise from east.
- A cell's distance from higher ground is the fewest steps, over valid cells of its own filled level,
  to one that has a higher valid neighbor on the filled grid. A step across a corner counts as one.
  Every cell of that level counts alike, whether it has a way down, is an outlet, or is neither. Gaps
  and the border aren't higher ground, and culverts are ignored. Where no higher ground can be
  reached, the cells tie.
- A filled hollow is exactly level. No slope is added to it.
- A marked sink is never raised and is always an outlet, even if a neighbor is lower, or it's an
  inlet. A sink may be marked twice.
- A culvert runs one way, from an inlet cell to an exit cell, at any distance. Culverts may share an
  exit, and form chains or rings. Listing one twice changes nothing, nor does the order of an accepted
  list.
- A way out of a hollow may pass through culverts. Only the two ends count, and not the ground between
  them, which gains nothing from the water. A culvert makes no cell an edge.
- An inlet whose exit is lower on the filled grid takes its culvert, however steep its neighbors are,
  and even on an edge. That counts as a way down. If its exit is level, an inlet takes the culvert only
  as a step across a flat, so not if it has a lower neighbor or is on an edge.
- A terrain is refused if a side is negative, if it or one of its sides has over 4,294,967,295 cells,
  if a grid is the wrong size, if a valid cell is infinite, or if a sink is outside it or has no data.
  A terrain with no cells, or no valid ones, is accepted.
- A culvert is refused if an end is outside the grid, if an end has no data, if both ends are the same
  cell, or if an earlier culvert has the same inlet and another exit. The refusal names it by its place
  in the list, from 0, and gives the first of those reasons.
- Of several faults, a refusal gives the first of these: a negative side, too many cells, the wrong
  number of elevations, the lowest numbered infinite cell, the first bad sink in the job's list, the
  first bad culvert in its list, and an output grid of the wrong size.
- Running out of memory isn't a refusal. It aborts the job, unless the call is inside `drainage_TRY`.
- The small caller writes Esri's direction codes, which double from 1 for east to 128 for northeast,
  256 where water enters a culvert, and 0 for an outlet. It refuses a file that has a zero byte, or a
  word of over 510 characters.
- The small caller takes any argument after the prefix for a culvert if it has a colon. For a malformed
  or refused one, it quotes that argument, writes no layers and exits with 1. It reports a malformed
  argument, or a sink outside the grid, before any refusal from the library.
- If a culvert's inlet was raised, the small caller ends its line with `, inlet raised from A to B`,
  whether or not the culvert is taken. Both are written as the filled layer writes numbers.
- The small caller takes `--around-gaps` anywhere among its sinks and culverts, any number of times.
  Its first two arguments are the file and the prefix. If the prefix is `--around-gaps`, or has the whole
  form of a sink or a culvert, inside the grid or not, it prints the usage and exits with 2, before it
  reads the file. That form is the one it reads after the prefix, so `-1,2` and `+1, 2` have it.
- The small caller rounds each elevation to a 32-bit float, so 100.1 comes back as 100.099998.
- The small caller overwrites its layers one by one, even if one is its input. So a failed write exits
  with 1, and may leave a mixture of old and new.
- The small caller refuses a file whose elevations lie on exactly `ncols` lines, with `nrows` on each,
  if those numbers differ and both are over 1. It names the file, says `ncols and nrows look swapped`,
  and exits with 1, before it looks at any sink or culvert. A line ends at LF, CRLF or a lone CR, and
  one with no elevations doesn't count. In every other layout, line ends mean nothing.
- A number is *huge* if it's 1e30 or more in size as a 32-bit float, or infinite. If a file's no-data
  value is huge, the small caller takes every huge cell of the same sign for a gap, and writes it as it
  does any other. Any other no-data value has to match exactly, as a 32-bit float.
- The small caller writes a no-data value that's beyond a 32-bit float, or infinite, as the largest
  32-bit float of its sign: `-3.40282347e+38` or `3.40282347e+38`. NaN stays NaN.
- If a file has no NODATA_value, the small caller uses Esri's default of -9999. If it has no origin
  or cellsize, the layers get 0, 0 and 1.
