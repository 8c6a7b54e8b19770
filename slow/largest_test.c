// Drains the largest grid that's allowed. It's all gaps, apart from three copies of one island: at
// the first cell, around cell 2^31, and at the last. Each has to drain as the island does alone.
// With an argument, it sets around_gaps, so that the whole sea has to be searched.
#define _GNU_SOURCE
#include "drainage.h"
#include <assert.h>
#include <stdio.h>
#include <stdlib.h>
#include <sys/mman.h>
#include <unistd.h>

enum { island_side = 64, island_size = island_side * island_side, block_cells = 1 << 22 };

// The one cell of each island that has no data.
enum { dropout = 30 * island_side + 31 };

static const size_t width = 65535, height = 65537, size = width * height;

// The northwest corner of each island.
static const size_t corners[] = {0, (1u << 31) - island_side / 2 * (width + 1),
                                 size - 1 - (island_side - 1) * (width + 1)};
enum { island_count = sizeof corners / sizeof *corners };

// Returns the number that an island's cell has in the whole grid.
static size_t placed(int island, size_t cell) {
  return corners[island] + cell / island_side * width + cell % island_side;
}

// The five grids would take 73 GB. But every gap gets the same answers, so all of a grid's blocks
// that hold no land can share one piece of memory.
static void *map_grid(size_t item_size) {
  size_t block_count = size / block_cells + 1, block_bytes = block_cells * item_size;
  char *grid = mmap(NULL, block_count * block_bytes, PROT_READ | PROT_WRITE,
                    MAP_PRIVATE | MAP_ANONYMOUS | MAP_NORESERVE, -1, 0);
  int shared = memfd_create("gaps", 0);
  assert(grid != MAP_FAILED && shared >= 0 && ftruncate(shared, block_bytes) == 0);

  for (size_t block = 0; block < block_count; block++) {
    bool has_land = false;
    for (int island = 0; island < island_count; island++) {
      has_land |= placed(island, 0) / block_cells <= block && block <= placed(island, island_size - 1) / block_cells;
    }

    if (has_land) continue;
    char *start = grid + block * block_bytes;
    assert(mmap(start, block_bytes, PROT_READ | PROT_WRITE, MAP_SHARED | MAP_FIXED | MAP_POPULATE, shared, 0) == start);
  }

  close(shared);
  return grid;
}

typedef struct { float *elevations, *filled; uint8_t *flows; uint32_t *counts, *outlets; } Grids;

static bool around_gaps;

// An elevation of 0 is a gap.
static void drain(Grids grids, size_t columns, size_t rows, drainage_U32Slice sinks, drainage_CulvertSlice culverts) {
  size_t cells = columns * rows;
  drainage_Terrain terrain = {.width = columns, .height = rows, .elevations = {grids.elevations, cells},
                              .no_data = {true, 0}, .sinks = sinks, .culverts = culverts, .around_gaps = around_gaps};
  drainage_NothingOrProblem result = drainage_drain(
      &terrain, (drainage_MutableF32Slice){grids.filled, cells}, (drainage_MutableBytes){grids.flows, cells},
      (drainage_MutableU32Slice){grids.counts, cells}, (drainage_MutableU32Slice){grids.outlets, cells});
  assert(result.kind == drainage_NothingOrProblem_ok);
}

int main(int argc, char **argv) {
  (void)argv;
  around_gaps = argc > 1;
  assert(size == (size_t)drainage_max_cells);
  Grids alone = {(float[island_size]){0}, (float[island_size]){0}, (uint8_t[island_size]){0},
                 (uint32_t[island_size]){0}, (uint32_t[island_size]){0}};
  Grids whole = {map_grid(sizeof(float)), map_grid(sizeof(float)), map_grid(sizeof(uint8_t)),
                 map_grid(sizeof(uint32_t)), map_grid(sizeof(uint32_t))};

  uint32_t sink = 50 * island_side + 50, sinks[island_count];
  for (int island = 0; island < island_count; island++) sinks[island] = placed(island, sink);
  for (size_t cell = 0; cell < island_size; cell++) {
    alone.elevations[cell] = cell == dropout ? 0 : 1 + rand() % 5;
    for (int island = 0; island < island_count; island++) whole.elevations[placed(island, cell)] = alone.elevations[cell];
  }

  // The first culvert starts at the island's last cell.
  enum { culvert_count = 100 };
  drainage_Culvert culverts[culvert_count], all_culverts[island_count * culvert_count];
  for (int i = 0; i < culvert_count; i++) {
    uint32_t inlet = island_size - 1 - 37 * i, exit = rand() % inlet;
    culverts[i] = (drainage_Culvert){.inlet = inlet, .exit = exit};
    for (int island = 0; island < island_count; island++) {
      all_culverts[island * culvert_count + i] = (drainage_Culvert){.inlet = placed(island, inlet), .exit = placed(island, exit)};
    }
  }

  drain(alone, island_side, island_side, (drainage_U32Slice){&sink, 1}, (drainage_CulvertSlice){culverts, culvert_count});
  drain(whole, width, height, (drainage_U32Slice){sinks, island_count},
        (drainage_CulvertSlice){all_culverts, island_count * culvert_count});

  for (int island = 0; island < island_count; island++) {
    for (size_t cell = 0; cell < island_size; cell++) {
      size_t twin = placed(island, cell);
      assert(whole.filled[twin] == alone.filled[cell] && whole.flows[twin] == alone.flows[cell]);
      assert(whole.counts[twin] == alone.counts[cell]);
      assert(whole.outlets[twin] == (cell == dropout ? drainage_no_outlet : placed(island, alone.outlets[cell])));
    }
  }

  puts("largest: passed");
}
