# drainage
A library for programs in C, which fills the false pits in an elevation grid and works out where its
water goes. One call raises each hollow to its spill level, gives every cell a downhill neighbor,
steers flats toward their outlets, counts the land upstream of each cell and names its outlet.

## Try it
hosts/c/drain_asc.c is a small caller, which reads and writes Esri ASCII grids.

    stet release --lib c drainage.stet -o dist
    cc -O2 -iquote dist hosts/c/drain_asc.c dist/libdrainage.a -lm -o dist/drain_asc
    dist/drain_asc hosts/c/valley.asc dist/valley 2,1

That marks a real sink at row 2 and column 1, counting from 0. It writes dist/valley_filled.asc,
valley_flows.asc, valley_counts.asc and valley_outlets.asc, and prints:

    cells raised: 3, outlets: 2, cells drained: 39

## Call it
```c
#include "drainage.h"
#include <stdio.h>

int main(void) {
  const float elevations[12] = {9, 9, 9, 9,
                                9, 1, 4, 3,
                                9, 9, 9, 9};
  drainage_Terrain terrain = {.width = 4, .height = 3, .elevations = {elevations, 12}};

  float filled[12];
  uint8_t flows[12];
  uint32_t counts[12], outlets[12];
  drainage_NothingOrProblem result = drainage_drain(
      &terrain, (drainage_MutableF32Slice){filled, 12}, (drainage_MutableBytes){flows, 12},
      (drainage_MutableU32Slice){counts, 12}, (drainage_MutableU32Slice){outlets, 12});
  if (result.kind == drainage_NothingOrProblem_failed) {
    drainage_Str why = drainage_Problem_message(&result.failed);
    fprintf(stderr, "%.*s\n", (int)why.size, why.data);
    return 1;
  }

  // Prints "raised to 4, and leaves by cell 7 of 12".
  printf("raised to %g, and leaves by cell %u of %u\n", filled[5], outlets[5], counts[outlets[5]]);
}
```
Cells are numbered `row * width + column`, from the northwest corner. List any real sinks in
`terrain.sinks`. A cell has no data if it's NaN or equals `terrain.no_data`. An *edge* cell is one on
the border or beside a cell with no data.

| Grid | A valid cell gets | A cell with no data gets |
|-|-|-|
| filled | Its elevation, or its hollow's spill level | Its elevation |
| flows | 0 to 7, clockwise from `drainage_east`. An outlet gets `drainage_off_edge` or `drainage_into_sink` | `drainage_no_flow` |
| counts | The cells that drain through it, itself included | 0 |
| outlets | The number of the outlet that it reaches | `drainage_no_outlet` |

The grids are yours, and there's nothing to free. The call aborts the process if they overlap each
other or the terrain, or if memory runs out, unless you make it inside the header's `drainage_TRY`.
A call that runs out of memory there may leave the grids half written.

Besides the 17 bytes a cell that you provide, a call took under 5 on the terrains in test/large_test.c,
apart from one that's strewn with gaps and sinks, which took just over 9. That's no upper limit. A
lattice of small pits took 13, and 21 when every cell between the pits was a sink.
On one core, 100 million cells took 32 s for hilly ground, and 67 s for pure noise. NOTES.md has the
rules for ties and refusals.

## What's proved
These hold for every terrain. They're the claims on `drain` in drainage.stet, and src/rules.stet
defines their words.
- No cell is lowered, and none ends above the highest ground on any route from it to an edge or a sink.
- A marked sink keeps its water. Any other valid cell sends it to a lower neighbor on the filled
  grid, if it has one. If not, an edge cell is an outlet, and an inland one sends it to a level neighbor.
- That lower neighbor is the steepest, but for rounding. Of two sides, or two corners, water takes the
  lower. Of the best side and the best corner, it takes the greater slope in 64-bit floats. Either kind
  of tie goes to the first clockwise from east.
- Water crosses a flat in the fewest steps. Of the ways that take as few, each step goes to the cell
  farthest from higher ground, then to a side before a corner, and then to the first clockwise from east.
- Following the directions from any valid cell ends at an edge or a sink, which is the one in `outlets`.
- Each valid cell's count is one more than the counts of the cells that flow into it. The counts at
  all outlets add up to exactly the number of valid cells.
- Cells with no data get what the table says.
- A call is refused just when NOTES.md says, and then the grids are unchanged. Every call ends, and
  none panics, if it has the memory.
- A refusal's reason is true, and any cell that it names is at fault. Of several faults, it gives the
  first in NOTES.md's order.

## Where the proofs stop
- A slope is rounded. If a side and a corner agree to about 15 digits, water may take the one that's
  very slightly less steep. Nothing is rounded between two sides, or two corners.
- They're about the Stet source, and end at `drain`. They take on trust the compiler, and that your
  job passes true sizes and leaves the grids alone during the call.
- They say nothing about time or memory.

## What's checked on every call
- That no output grid overlaps another, the elevations or the sinks.

## What's only tested
`stet test --scripts` runs the tests.
- The words of each refusal's message, and the numbers behind the names of the flow codes.
- That the library as built for C keeps the rules. test/large_test.c checks every cell of nine
  terrains of 4 million cells, and of narrow strips of each. It runs only the vector code that suits
  the machine it's on.
- That it drains the largest grid allowed, when that's all gaps but for three small islands. The test
  is slow/largest.sh, which you run by hand. It takes about two minutes, and 9 GB.
- The C interface, including a call that runs out of memory, and on x86-64, a job that takes tiny
  floats for 0.
- The small caller, and the two examples above.
