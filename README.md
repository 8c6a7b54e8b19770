# drainage
This is a library for mapping jobs that are written in C. A survey's elevation grid is full of tiny
false hollows, which trap simulated rain. One call raises each hollow to the level at which it spills,
gives every cell a direction in which its water leaves, counts the land that drains through each cell,
and names the outlet that it reaches. It can also carry water under roads, through the culverts that
you list, and send it round the gaps in a survey.

## Call it from C
Save this as example.c, in the project's folder. It drains a grid that has one hollow, at the 1.

```c
#include "drainage.h"
#include <stdio.h>

int main(void) {
  const float elevations[12] = {9, 9, 9, 9,
                                9, 1, 4, 3,
                                9, 9, 9, 9};
  drainage_Terrain terrain = {.width = 4, .height = 3, .elevations = {elevations, 12}};

  float filled[12];
  uint8_t flows[12];
  uint32_t counts[12], outlets[12];
  drainage_NothingOrProblem result = drainage_drain(
      &terrain, (drainage_MutableF32Slice){filled, 12}, (drainage_MutableBytes){flows, 12},
      (drainage_MutableU32Slice){counts, 12}, (drainage_MutableU32Slice){outlets, 12});
  if (result.kind == drainage_NothingOrProblem_failed) {
    drainage_Str why = drainage_Problem_message(&result.failed);
    fprintf(stderr, "%.*s\n", (int)why.size, why.data);
    return 1;
  }

  printf("raised to %g, and leaves by cell %u, which drains %u cells\n", filled[5], outlets[5], counts[outlets[5]]);
}
```

Then build the library and the example, and run it. The first command takes a few minutes, since it
also proves and tests the library.

    stet release --lib c drainage.stet -o dist
    cc -O2 -iquote dist example.c dist/libdrainage.a -lm -o dist/example
    dist/example

The last command prints this:

    raised to 4, and leaves by cell 7, which drains 12 cells

## What you pass
Elevations are 32-bit floats. Cells are square, with eight neighbors each, and are numbered
`row * width + column`, from the northwest corner. Start the terrain with an initializer, as above, so
that whichever of these you leave out is empty or off.

- `terrain.no_data` is an elevation that means that a cell has no data, such as `{true, -9999}`. NaN
  always means that. Every other cell is *valid*.
- `terrain.sinks` lists the real *sinks*, which are the cells that truly swallow water.
- `terrain.culverts` lists the *culverts*, which are pipes that run one way, from an *inlet* cell to an
  *exit* cell. Each is a `drainage_Culvert`, such as `{.inlet = 9, .exit = 11}`.
- `terrain.around_gaps` sends water round gaps in the data, as the next section explains.

A terrain that makes no sense, such as one with a sink outside the grid, is refused with a reason.
NOTES.md lists those reasons, and the finer rules for culverts, gaps and ties.

## Where water leaves the grid
A *gap* is a group of cells with no data, joined by sides or corners. An *edge* is a valid cell that's
on the grid's border or beside a gap. Water leaves the grid at a sink, or at an edge where it has no way
down. Such a cell is an *outlet*.

So a gap acts as a drain, and a stray one swallows the river that runs into it. With `around_gaps`, an
*inland* gap, which has no cell on the border, makes no cell an edge, except on an island that's cut off.
The other gaps are the sea or the survey's margin, and still take water off the grid. No elevation is
invented, so a gap across a whole valley is a dam, unless you give it a culvert.

An island in an inland gap is *cut off* if no ground or culvert leads from it to the border, the sea
or a sink. It keeps the edges that it has without `around_gaps`, so that its water has an outlet.

**A sink on such an island, or a culvert from it to land that isn't cut off, takes those edges away, and
may flood it.** All of its water then has to leave that way. An island of `1 2 8` is filled to `8 8 8` by
a sink on the 8, and to `9 9 9` by a culvert to mainland at 9.

## What you get
The call fills four grids. They're yours, and there's nothing else to free.

| Grid | A valid cell gets | A cell with no data gets |
|-|-|-|
| filled | Its elevation, or its hollow's spill level | Its elevation |
| flows | 0 to 7, clockwise from `drainage_east`, or `drainage_into_culvert` (11) at an inlet that takes its culvert. An outlet gets `drainage_off_edge` or `drainage_into_sink` | `drainage_no_flow` |
| counts | The cells that drain through it, itself included | 0 |
| outlets | The number of the outlet that it reaches | `drainage_no_outlet` |

The call aborts the process if those grids overlap each other or the terrain, or if memory runs out. To
carry on instead, make it inside the header's `drainage_TRY`, with **a new, zeroed heap for each call**.
In the example, this would take the place of the call:

```c
  drainage_Heap heap = {0};
  drainage_NothingOrProblem result;
  drainage_TryStatus status = drainage_TRY(&heap, result = drainage_drain(
      &terrain, (drainage_MutableF32Slice){filled, 12}, (drainage_MutableBytes){flows, 12},
      (drainage_MutableU32Slice){counts, 12}, (drainage_MutableU32Slice){outlets, 12}));
  if (status != drainage_RETURNED) return 1;
```

A call that runs out of memory there gives `drainage_OUT_OF_MEMORY`, and may leave the grids half
written. The new heap avoids two traps:
- With `NULL` for the heap, a call that runs out of memory leaks what it held.
- A heap that has run out gives `drainage_HEAP_LOST` from then on, even after `drainage_free_heap`.

## Time and memory
On one core, 100 million cells took 32 s for hilly ground, and 67 s for pure noise. On 16 million hilly
cells, 100,000 culverts added about a tenth to the time, and under 6 MB.

`around_gaps` can more than double the time where there are many gaps. On 16 million hilly cells with 30%
missing, a call took 1.4 s without it and 3.3 s with it. It also doubled the time on a grid that's nearly
all sea. It hardly changed the memory.

Besides the 17 bytes a cell that you provide, a call took under 5 on the terrains in test/large_test.c,
apart from three that are full of gaps, of which the worst took just over 9. That's no upper limit. A
lattice of small pits took 13, and 21 when every cell between the pits was a sink.

## The small caller
hosts/c/drain_asc.c is a whole job that you can copy. It reads an Esri ASCII grid, and writes the four
answers as more such grids, which are called *layers*. Once the library is built, as above, run these:

    cc -O2 -iquote dist hosts/c/drain_asc.c dist/libdrainage.a -lm -o dist/drain_asc
    dist/drain_asc hosts/c/valley.asc dist/valley 2,1

That marks a real sink at row 2 and column 1, counting from 0. It writes dist/valley_filled.asc,
valley_flows.asc, valley_counts.asc and valley_outlets.asc, and prints:

    cells raised: 3, outlets: 2, cells drained: 39

The prefix, here dist/valley, can't be left out. A sink, a culvert or `--around-gaps` in its place gives
the usage. If you do want a prefix such as `1,2`, write `./1,2`.

### Add a culvert
A survey can't see the pipe under a road, so the bank acts as a dam. In hosts/c/road.asc, a valley
runs `9 5 4 8 3 2 1` along row 1, and the road at 8 has two cells raised behind it. Give the pipe as
`ROW,COLUMN:ROW,COLUMN`, with its inlet first, mixed freely with any sinks:

    dist/drain_asc hosts/c/road.asc dist/road 1,2:1,4

Now nothing is raised, and the flows layer has 256 at the inlet. It prints:

    cells raised: 0, outlets: 1, cells drained: 21
    culvert 1,2:1,4 drains 9

That's the inlet's count. It's 0 if the culvert isn't taken, as when it's entered backwards. If the
inlet was raised, the line ends with its elevation and its filled one, whether or not the culvert is
taken. That's how to find one that falls short, as this one does by ending on the road:

    dist/drain_asc hosts/c/road.asc dist/road 1,2:1,3

It drains as many cells as the right one, but the valley is still filled:

    cells raised: 2, outlets: 1, cells drained: 21
    culvert 1,2:1,3 drains 9, inlet raised from 4 to 8

The system limits the length of a command, which at Linux's usual 2 MB is about 70,000 culverts on a
county's grid. `ulimit -s 32768` raises that. The library has no such limit.

### Go round gaps
In hosts/c/dropout.asc, a river runs `8 5 . 2 1` along row 2, and ends at the missing cell. Give the
switch `--around-gaps`, anywhere among any sinks and culverts, to set `terrain.around_gaps`:

    dist/drain_asc hosts/c/dropout.asc dist/dropout --around-gaps

Now the 5 is raised to 6, the river goes round, and its mouth counts 17 cells and not 11. It prints:

    cells raised: 1, outlets: 3, cells drained: 19

### Its limits
- A rounded no-data value is still ground, unless it's *huge*: 1e30 or more in size as a 32-bit float, or
  infinite. Under a huge `NODATA_value`, every huge cell of the same sign is a gap. But under
  `NODATA_value -9999.001`, a cell of `-9999` is a deep pit.
- A misplaced line end goes unnoticed, since real files wrap their rows. Only one layout is refused, as
  `ncols and nrows look swapped`: exactly `ncols` lines with `nrows` elevations on each, where those
  numbers differ and both are over 1.
- A file that's truly wrapped in that swapped shape is refused too. Wrap it any other way.
- A file that's cut inside its last number is accepted, since a whole file may lack its last newline too.
- A file's origin and cellsize are repeated in the layers unchecked, even if they're infinite.

## What's proved
The library is written in Stet, whose compiler proves these rules for every terrain, whatever culverts it
lists, with `around_gaps` or without. They're the claims on `drain` in drainage.stet, and src/rules.stet
defines their words. From the second rule on, heights are those of the filled grid.
- No cell is lowered, and none is raised higher than it needs to drain to an edge or a sink. Its way
  out may pass through culverts, where only the two ends count, and not the ground between them.
- Water passes through a culvert only from its inlet to its exit, and never uphill.
- Each valid cell's water does the first of these that it can:
  1. It stays, in a marked sink.
  2. It takes a culvert to a lower exit.
  3. It goes to the steepest lower neighbor, where a step across a corner is √2 cells long. A tie goes
     to the first clockwise from east.
  4. It leaves the grid, at an edge.
  5. It crosses level ground, which is called a *flat*, to a level neighbor or through a level culvert.
- Water crosses a flat in the fewest steps to a cell that has a way down or is an outlet. A level
  culvert is one step. A tie goes to a culvert, then to the cell farthest from higher ground, then to a
  side before a corner, and then to the first clockwise from east. Distance from higher ground
  ignores culverts.
- Following the directions from any valid cell ends at an edge or a sink, which is the one in `outlets`.
  So water never goes round a ring of culverts.
- Each valid cell's count is one more than the sum of the counts of the cells that flow into it, over
  the ground or through culverts. The counts at all outlets add up to exactly the number of valid cells.
- No direction points into a gap, and cells with no data get what the table says. But a river can
  still end beside a gap, at an edge. With `around_gaps`, an inland gap ends a river only on land that's
  cut off, which includes a river that a culvert carries there from the mainland.
- A call is refused exactly when NOTES.md says, and then the grids are unchanged.
- A refusal's reason is true, and any cell or culvert that it names is at fault. Of several faults, it
  gives the first in NOTES.md's order.
- Every call ends without aborting, if it has the memory and no output grid overlaps another or the
  terrain.

## Where the proofs stop
- "Steepest" compares a side with a corner in 64-bit floats. If their slopes agree to about 15 digits,
  water may take the one that's very slightly less steep. Nothing is rounded between two sides, or two
  corners.
- The proofs are about the Stet source of `drain`, so they don't cover the small caller. They take on
  trust the compiler, and that your job passes true sizes and leaves the grids alone during the call.
- They say nothing about time or memory.

## What's checked on every call
Each call checks that no output grid overlaps another, the elevations, the sinks or the culverts.

## What's only tested
`stet prove` checks the proofs, and `stet test --scripts` runs the tests. These things are tested, and
not proved:
- Each refusal's message has the right words, and the flow codes keep their numbers.
- Listing a culvert twice, or the culverts in another order, changes no bit of the four grids.
- `around_gaps` changes no bit if every gap reaches the border, and never leaves a cell lower than it is
  without the switch.
- The library keeps the rules when it's built for C. test/library.sh checks every cell of thirteen
  terrains of 4 million cells, and of narrow strips of each. Four have culverts, including 200,000
  that share an exit and a ring of 100,000. test/county.sh checks 100,000 on 16 million cells.
  test/gaps.sh checks four more terrains with `around_gaps`, from stray dropouts to nested moats. They
  run only the vector code that suits the machine they're on.
- It drains the largest grid allowed, when that's all gaps but for three small islands, with
  `around_gaps` and without. The test is slow/largest.sh, which you run by hand. It takes about
  six minutes, and 9 GB.
- The C interface works, even for a call that runs out of memory, a new heap after that, and on x86-64,
  a job that takes tiny floats for 0.
- The small caller keeps its rules. Those include which cells it takes for gaps, that a refused run
  writes no layers, and that a filled layer has no infinite cell or no-data value, and keeps its gaps
  when it's drained again.
- The examples on this page run as shown.
