# Notes

## Open questions about the spec
- Does "steepest" have to be exact between a side and a corner? Their slopes are compared in 64-bit
  floats, so two that agree to about 15 digits may tie or change places. That's far finer than an
  elevation's 7 digits, so it's been left. For example, water at 85.4550629 takes a corner at
  -0.000519593537, though a side at 25.028841 is steeper by 5 parts in 10^18.
- Should running out of memory be a refusal? Today it aborts the job, unless the call is inside
  `drainage_TRY`. A refusal would need the job to pass in working memory for the worst case.
- Does "no cell is lowered" apply to the digits in the small caller's files? It rounds each elevation
  to a 32-bit float, so 100.1 comes back as 100.099998. That's the same float, but a reader that uses
  64 bits sees it as lower. It could repeat the input's own words instead.
- Should the small caller keep the old layers until all four new ones are written? Today it overwrites
  them one by one, even if one is its input. So a failed write exits with 1, and leaves a mixture.

## Rules that must always hold
1. No cell is lowered.
2. No cell is raised higher than it needs to drain.
3. Every valid cell sends its water to a valid neighbor that's no higher, or else is an outlet, and
   only an edge cell or a marked sink is an outlet.
4. Following the directions always reaches an outlet without looping, and it's the one that the
   outlet grid names.
5. A cell's count is the land that drains through it, so the counts at all outlets add up to exactly
   the number of valid cells.
6. A terrain that's refused leaves my grids as they were, and no terrain crashes my job if it has the
   memory.
7. Water crosses a flat in the fewest steps, and at every step takes the cell that the rule for ties
   names.
8. Water that has a way down takes the steepest, unless it's in a marked sink. A side and a corner are
   compared in 64-bit floats.
9. A refusal's reason is true of what I passed, and any cell that it names is at fault.

## Other rules
- Elevations are 32-bit floats, and cells are square, with eight neighbors each.
- A cell is valid unless its elevation is NaN or the job's own no-data value.
- The rim of a gap in the data is an edge. So a stray gap inland swallows the river that runs into
  it, unless the job patches it first.
- An edge cell is an outlet only if no neighbor is lower, unless it's a marked sink.
- Water takes the steepest drop on the filled grid, where a step across a corner is √2 cells long.
  A tie goes to the first direction clockwise from east.
- On a flat, water takes the fewest steps to a cell of the same level that has a way down or is an
  outlet. Ties go to the cell farthest from higher ground, then to a side before a corner, and then
  clockwise from east.
- A cell's distance from higher ground is the fewest steps, over valid cells of its own filled level,
  to one that has a higher valid neighbor on the filled grid. A step across a corner counts as one.
  Every cell of that level counts alike, whether it has a way down, is an outlet, or is neither. Gaps
  and the border aren't higher ground. Where no higher ground can be reached, the cells tie.
- A filled hollow is exactly level. No slope is added to it.
- A marked sink is never raised and is always an outlet, even if a neighbor is lower. A sink may be
  marked twice.
- A terrain is refused if a side is negative, if it or one of its sides has over 4,294,967,295 cells,
  if a grid is the wrong size, if a valid cell is infinite, or if a sink is outside it or has no data.
  A terrain with no cells, or no valid ones, is accepted.
- Of several faults, a refusal gives the first of these: a negative side, too many cells, the wrong
  number of elevations, the lowest numbered infinite cell, the first bad sink in the job's list, and
  an output grid of the wrong size.
- The small caller writes Esri's direction codes, which double from 1 for east to 128 for northeast, and
  0 for an outlet. It refuses a file that has a zero byte, or a word of over 510 characters.
- If a file has no NODATA_value, the small caller uses Esri's default of -9999. If it has no origin
  or cellsize, the layers get 0, 0 and 1.
