# drainage
A library for programs in C, which fills the false pits in an elevation grid and works out where its
water goes. One call raises each hollow to its spill level, gives every cell a downhill neighbor,
steers flats toward their outlets, counts the land upstream of each cell and names its outlet. It
can carry water under roads, through the culverts that you list, and round the gaps in a survey.

## Try it
hosts/c/drain_asc.c is a small caller, which reads and writes Esri ASCII grids.

    stet release --lib c drainage.stet -o dist
    cc -O2 -iquote dist hosts/c/drain_asc.c dist/libdrainage.a -lm -o dist/drain_asc
    dist/drain_asc hosts/c/valley.asc dist/valley 2,1

That marks a real sink at row 2 and column 1, counting from 0. It writes dist/valley_filled.asc,
valley_flows.asc, valley_counts.asc and valley_outlets.asc, and prints:

    cells raised: 3, outlets: 2, cells drained: 39

The prefix, here dist/valley, can't be left out. A sink, a culvert or `--around-gaps` in its place gives
the usage. If you do want a prefix such as `1,2`, write `./1,2`.

## Add a culvert
A survey can't see the pipe under a road, so the bank acts as a dam. In hosts/c/road.asc, a valley
runs `9 5 4 8 3 2 1` along row 1, and the road at 8 has two cells raised behind it. Give the pipe as
`ROW,COLUMN:ROW,COLUMN`, with its inlet first, mixed freely with any sinks:

    dist/drain_asc hosts/c/road.asc dist/road 1,2:1,4

Now nothing is raised, and the flows layer has 256 at the inlet. It prints:

    cells raised: 0, outlets: 1, cells drained: 21
    culvert 1,2:1,4 drains 9

That's the inlet's count. It's 0 if the culvert isn't taken, as when it's entered backwards. If the
inlet was raised, the line ends with its elevation and its filled one, whether or not the culvert is
taken. That's how to find one that falls short, as this one does by ending on the road:

    dist/drain_asc hosts/c/road.asc dist/road 1,2:1,3

It drains as many cells as the right one, but the valley is still filled:

    cells raised: 2, outlets: 1, cells drained: 21
    culvert 1,2:1,3 drains 9, inlet raised from 4 to 8

The system limits the length of a command, which at Linux's usual 2 MB is about 70,000 culverts on a
county's grid. `ulimit -s 32768` raises that. The library has no such limit.

## Go round gaps
A gap in the data acts as a drain. In hosts/c/dropout.asc, a river runs `8 5 . 2 1` along row 2, and
ends at the missing cell. Give `--around-gaps`, anywhere among any sinks and culverts, or in a C job
set `terrain.around_gaps = true`:

    dist/drain_asc hosts/c/dropout.asc dist/dropout --around-gaps

Now the 5 is raised to 6, the river goes round, and its mouth counts 17 cells and not 11. It prints:

    cells raised: 1, outlets: 3, cells drained: 19

The switch is for *inland* gaps, which no side or corner of a missing cell joins to the border. The
others are the sea or the survey's margin, and still take water off the grid. No elevation is
invented, so a gap across a whole valley is a dam, unless you give it a culvert.

An island in an inland gap is *cut off* if no ground or culvert leads from it to the border, the sea
or a sink. It keeps the edges that it has with the switch off, so that its water has an outlet.

**A sink on such an island, or a culvert from it to the mainland, takes those edges away, and may flood
it.** All of its water then has to leave that way. An island of `1 2 8` is filled to `8 8 8` by a sink
on the 8, and to `9 9 9` by a culvert to mainland at 9.

## What the small caller can't tell
- A rounded no-data value is still ground, unless it's *huge*: 1e30 or more in size as a 32-bit float, or
  infinite. Under a huge `NODATA_value`, every huge cell of the same sign is a gap. But under
  `NODATA_value -9999.001`, a cell of `-9999` is a deep pit.
- A misplaced line end goes unnoticed, since real files wrap their rows. Only one layout is refused, as
  `ncols and nrows look swapped`: exactly `ncols` lines with `nrows` elevations on each, where those
  numbers differ and both are over 1.
- A file that's truly wrapped in that swapped shape is refused too. Wrap it any other way.
- A file that's cut inside its last number is accepted, since a whole file may lack its last newline too.
- A file's origin and cellsize are repeated in the layers unchecked, even if they're infinite.

## Call it
```c
#include "drainage.h"
#include <stdio.h>

int main(void) {
  const float elevations[12] = {9, 9, 9, 9,
                                9, 1, 4, 3,
                                9, 9, 9, 9};
  drainage_Terrain terrain = {.width = 4, .height = 3, .elevations = {elevations, 12}};

  float filled[12];
  uint8_t flows[12];
  uint32_t counts[12], outlets[12];
  drainage_NothingOrProblem result = drainage_drain(
      &terrain, (drainage_MutableF32Slice){filled, 12}, (drainage_MutableBytes){flows, 12},
      (drainage_MutableU32Slice){counts, 12}, (drainage_MutableU32Slice){outlets, 12});
  if (result.kind == drainage_NothingOrProblem_failed) {
    drainage_Str why = drainage_Problem_message(&result.failed);
    fprintf(stderr, "%.*s\n", (int)why.size, why.data);
    return 1;
  }

  // Prints "raised to 4, and leaves by cell 7 of 12".
  printf("raised to %g, and leaves by cell %u of %u\n", filled[5], outlets[5], counts[outlets[5]]);
}
```
Cells are numbered `row * width + column`, from the northwest corner. List any real sinks in
`terrain.sinks`, and any culverts in `terrain.culverts`, each as a `drainage_Culvert` such as
`{.inlet = 9, .exit = 11}`. Start the terrain with an initializer, as above, so that a list you leave
out is empty, and `around_gaps` is off. A cell has no data if it's NaN or equals `terrain.no_data`.
An *edge* cell is one on the border or beside a cell with no data. With `around_gaps`, an inland gap
makes no cell an edge, except on land that's cut off.

| Grid | A valid cell gets | A cell with no data gets |
|-|-|-|
| filled | Its elevation, or its hollow's spill level | Its elevation |
| flows | 0 to 7, clockwise from `drainage_east`, or `drainage_into_culvert` (11) at an inlet that takes its culvert. An outlet gets `drainage_off_edge` or `drainage_into_sink` | `drainage_no_flow` |
| counts | The cells that drain through it, itself included | 0 |
| outlets | The number of the outlet that it reaches | `drainage_no_outlet` |

The grids are yours, and there's nothing to free. The call aborts the process if they overlap each
other or the terrain, or if memory runs out, unless you make it inside the header's `drainage_TRY`.
A call that runs out of memory there may leave the grids half written.

Besides the 17 bytes a cell that you provide, a call took under 5 on the terrains in test/large_test.c,
apart from three that are full of gaps, of which the worst took just over 9. That's no upper limit. A
lattice of small pits took 13, and 21 when every cell between the pits was a sink.
On one core, 100 million cells took 32 s for hilly ground, and 67 s for pure noise. On 16 million
hilly cells, 100,000 culverts added about a tenth to the time, and under 6 MB. `around_gaps` added
up to a quarter to the time on land, doubled it on a grid that's nearly all sea, and hardly changed the
memory. NOTES.md has the rules for culverts, gaps, ties and refusals.

## What's proved
These hold for every terrain, whatever culverts it lists, with `around_gaps` or without. They're the
claims on `drain` in drainage.stet, and src/rules.stet defines their words. *Edge* and *cut off* mean
what they do above. From the second rule on, heights are those of the filled grid.
- No cell is lowered, and none is raised higher than it needs to drain to an edge or a sink. Its way
  out may pass through culverts, where only the two ends count, and not the ground between them.
- Water passes through a culvert only from its inlet to its exit, and never uphill.
- Each valid cell's water does the first of these that it can:
  1. It stays, in a marked sink.
  2. It takes a culvert to a lower exit.
  3. It goes to the steepest lower neighbor. A tie goes to the first clockwise from east.
  4. It leaves the grid, at an edge.
  5. It crosses a flat, to a level neighbor or through a level culvert.
- Water crosses a flat in the fewest steps to a cell that has a way down or is an outlet. A level
  culvert is one step. A tie goes to a culvert, then to the cell farthest from higher ground, then to a
  side before a corner, and then to the first clockwise from east. Distance from higher ground
  ignores culverts.
- Following the directions from any valid cell ends at an edge or a sink, which is the one in `outlets`.
  So water never goes round a ring of culverts.
- Each valid cell's count is one more than the sum of the counts of the cells that flow into it, over
  the ground or through culverts. The counts at all outlets add up to exactly the number of valid cells.
- No direction points into a gap, and cells with no data get what the table says. But a river can
  still end beside a gap, at an edge. With `around_gaps`, an inland gap ends a river only on land that's
  cut off, which includes a river that a culvert carries there from the mainland.
- A call is refused exactly when NOTES.md says, and then the grids are unchanged.
- A refusal's reason is true, and any cell or culvert that it names is at fault. Of several faults, it
  gives the first in NOTES.md's order.
- Every call ends without aborting, if it has the memory and no output grid overlaps another or the
  terrain.

## Where the proofs stop
- "Steepest" compares a side with a corner in 64-bit floats. If their slopes agree to about 15 digits,
  water may take the one that's very slightly less steep. Nothing is rounded between two sides, or two
  corners.
- The proofs are about the Stet source of `drain`, so they don't cover the small caller. They take on
  trust the compiler, and that your job passes true sizes and leaves the grids alone during the call.
- They say nothing about time or memory.

## What's checked on every call
- That no output grid overlaps another, the elevations, the sinks or the culverts.

## What's only tested
`stet test --scripts` runs the tests.
- The words of each refusal's message, and the numbers behind the names of the flow codes.
- That listing a culvert twice, or the culverts in another order, changes no bit of the four grids.
- That `around_gaps` changes no bit if every gap reaches the border, and never leaves a cell lower
  than it is without the switch.
- That the library as built for C keeps the rules. test/large_test.c checks every cell of thirteen
  terrains of 4 million cells, and of narrow strips of each. Four have culverts, including 200,000
  that share an exit and a ring of 100,000. test/county.sh checks 100,000 on 16 million cells.
  test/gaps.sh checks four more terrains with `around_gaps`, from stray dropouts to nested moats. They
  run only the vector code that suits the machine they're on.
- That it drains the largest grid allowed, when that's all gaps but for three small islands, with
  `around_gaps` and without. The test is slow/largest.sh, which you run by hand. It takes about
  six minutes, and 9 GB.
- The C interface, including a call that runs out of memory, and on x86-64, a job that takes tiny
  floats for 0.
- The small caller, and the five examples above. That includes which cells it takes for gaps, that a
  refused run writes no layers, and that a filled layer has no infinite cell or no-data value, and keeps
  its gaps when it's drained again.
