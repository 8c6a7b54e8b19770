// Drains large terrains of several shapes, checks every cell of the answers, and prints the times.
// The arguments are the number of cells on a side, and the name of a survey if only one is wanted.
// The surveys that send water round their gaps only run when they're named.
// It also drains strips of every small width, since the built library works in vectors, and a row
// can end anywhere in one.
#include "drainage.h"
#include <assert.h>
#include <math.h>
#include <stdio.h>
#include <stdlib.h>
#include <string.h>
#include <time.h>

static int64_t width, height;

// Returns a number from 0 to 1 that depends only on the arguments.
static double noise(int64_t x, int64_t y, int64_t seed) {
  uint64_t bits = x * 0x9E3779B97F4A7C15u ^ y * 0xC2B2AE3D27D4EB4Fu ^ seed * 0x165667B19E3779F9u;
  bits = (bits ^ bits >> 31) * 0xBF58476D1CE4E5B9u;
  return ((bits ^ bits >> 29) * 0x94D049BB133111EBu >> 11) * 0x1p-53;
}

static float hills(int64_t x, int64_t y) {
  double level = 0;
  for (int64_t span = 1; span <= 512; span *= 2) {
    int64_t i = x / span, j = y / span;
    double u = (double)(x % span) / span, v = (double)(y % span) / span;
    level += span * ((1 - v) * ((1 - u) * noise(i, j, span) + u * noise(i + 1, j, span)) +
                      v * ((1 - u) * noise(i, j + 1, span) + u * noise(i + 1, j + 1, span)));
  }
  return (float)level;
}

static float islands(int64_t x, int64_t y) {
  float level = hills(x, y);
  return level < 400 ? NAN : floorf(level / 4);
}

static float terraces(int64_t x, int64_t y) { return floorf(hills(x, y) / 16) - 32; }
static float rubble(int64_t x, int64_t y) { return (float)floor(noise(x, y, 0) * 5); }
static float specks(int64_t x, int64_t y) { return rubble(x, y) < 3 ? rubble(x, y) * 1e-17f : 3; }
static float static_noise(int64_t x, int64_t y) { return (float)noise(x, y, 0); }
static float plain(int64_t x, int64_t y) { return (void)x, (void)y, 1; }

// One level channel winds between walls, from a gap in the west border through half of all cells.
static float maze(int64_t x, int64_t y) {
  if (x == 0 && y == 1) return 0;
  if (x == 0 || y == 0 || x == width - 1 || y == height - 1) return 9;
  return y % 2 == 1 || x == (y % 4 == 2 ? width - 2 : 1) ? 1 : 9;
}

// Square moats lie one inside another, so the land between two has no way out but by culverts.
static float moats(int64_t x, int64_t y) {
  int64_t to_border = fmin(fmin(x, width - 1 - x), fmin(y, height - 1 - y));
  return to_border % 8 == 7 ? NAN : rubble(x, y);
}

// Where culverts lead: a few cells on, to any cell, all to one cell, or each to the next one's inlet.
typedef enum { nearby, anywhere, to_one_exit, in_a_ring } Layout;

// A shape, with the shares of its cells that are marked as sinks, that hold `no_data`, and that are inlets.
typedef struct {
  const char *name;
  float (*shape)(int64_t, int64_t);
  double sink_share, gap_share, inlet_share;
  float no_data;
  Layout layout;
  bool around_gaps;
} Survey;

static const Survey surveys[] = {
  {.name = "hills", .shape = hills},
  {.name = "islands", .shape = islands},
  {.name = "noise", .shape = static_noise},
  {.name = "plain", .shape = plain},
  {.name = "maze", .shape = maze},
  {.name = "karst", .shape = islands, .sink_share = 0.001, .gap_share = 0.001, .no_data = -9999},
  {.name = "terraces", .shape = terraces, .sink_share = 0.0005, .gap_share = 0.0005, .no_data = 9999},
  {.name = "rubble", .shape = rubble, .sink_share = 0.02, .gap_share = 0.02, .no_data = 2.5},
  {.name = "specks", .shape = specks},
  // This has a little over 100,000 culverts on 16 million cells.
  {.name = "county", .shape = hills, .inlet_share = 0.0065, .layout = nearby},
  {.name = "tunnels", .shape = terraces, .sink_share = 0.0005, .gap_share = 0.0005, .no_data = 9999,
   .inlet_share = 0.05, .layout = anywhere},
  {.name = "sewer", .shape = rubble, .inlet_share = 0.05, .layout = to_one_exit},
  {.name = "ring", .shape = plain, .inlet_share = 0.025, .layout = in_a_ring},
  {.name = "dropouts", .shape = hills, .gap_share = 0.001, .no_data = -9999, .around_gaps = true},
  {.name = "lakes", .shape = islands, .sink_share = 0.0001, .gap_share = 0.001, .no_data = 9999,
   .inlet_share = 0.001, .layout = nearby, .around_gaps = true},
  // These gaps are just too few to join up across the grid, and they enclose many small islands.
  {.name = "sieve", .shape = rubble, .sink_share = 0.01, .gap_share = 0.4, .no_data = 2.5,
   .inlet_share = 0.2, .layout = nearby, .around_gaps = true},
  {.name = "moats", .shape = moats, .inlet_share = 0.0002, .layout = nearby, .around_gaps = true},
};

static drainage_Terrain terrain;
static float *elevations, *filled;
static uint8_t *flows;
static uint32_t *counts, *outlets;
static bool *is_sink, *is_edge;
static size_t cut_off_edges;

// Each cell's exit, and the inlets of each exit as a linked list. All three use -1 for none.
static int64_t *exit_of, *first_inlet, *next_inlet;

static void *allocate_grid(size_t item_size) {
  void *grid = malloc(width * height * item_size);
  assert(grid);
  return grid;
}

static bool is_valid(int64_t cell) {
  return !isnan(elevations[cell]) && !(terrain.no_data.is_some && elevations[cell] == terrain.no_data.value);
}

static const int eastward[] = {1, 1, 0, -1, -1, -1, 0, 1}, southward[] = {0, 1, 1, 1, 0, -1, -1, -1};

// Returns the cell in a direction, valid or not, or -1 if that's off the grid.
static int64_t adjacent(int64_t cell, int direction) {
  int64_t x = cell % width + eastward[direction], y = cell / width + southward[direction];
  return x >= 0 && x < width && y >= 0 && y < height ? y * width + x : -1;
}

static bool is_on_border_or_beside(int64_t cell, const bool *is_marked) {
  for (int direction = 0; direction < 8; direction++) {
    int64_t other = adjacent(cell, direction);
    if (other < 0 || is_marked[other]) return true;
  }
  return false;
}

// Marks each cell from which culverts and neighbors lead to a marked one. Gaps and land aren't joined.
static void spread(bool *is_marked) {
  uint32_t *stack = allocate_grid(sizeof *stack);
  size_t count = 0;
  for (int64_t cell = 0; cell < width * height; cell++) {
    if (is_marked[cell]) stack[count++] = cell;
  }

  while (count > 0) {
    int64_t cell = stack[--count];
    for (int direction = 0; direction < 8; direction++) {
      int64_t other = adjacent(cell, direction);
      if (other < 0 || is_marked[other] || is_valid(other) != is_valid(cell)) continue;
      is_marked[other] = true, stack[count++] = other;
    }

    for (int64_t inlet = first_inlet[cell]; inlet >= 0; inlet = next_inlet[inlet]) {
      if (!is_marked[inlet]) is_marked[inlet] = true, stack[count++] = inlet;
    }
  }

  free(stack);
}

// Returns the number of cells that are only edges because their island is cut off.
static size_t find_edges(void) {
  int64_t size = width * height;
  size_t cut_off = 0;
  bool *is_gap = allocate_grid(sizeof *is_gap);
  for (int64_t cell = 0; cell < size; cell++) is_gap[cell] = !is_valid(cell);
  for (int64_t cell = 0; cell < size; cell++) is_edge[cell] = is_on_border_or_beside(cell, is_gap);

  if (terrain.around_gaps) {
    bool *is_sea = allocate_grid(sizeof *is_sea), *has_way_out = allocate_grid(sizeof *has_way_out);
    memset(is_sea, 0, size);
    for (int64_t cell = 0; cell < size; cell++) is_sea[cell] = is_gap[cell] && is_on_border_or_beside(cell, is_sea);
    spread(is_sea);

    for (int64_t cell = 0; cell < size; cell++) {
      has_way_out[cell] = !is_gap[cell] && (is_sink[cell] || is_on_border_or_beside(cell, is_sea));
    }
    spread(has_way_out);

    for (int64_t cell = 0; cell < size; cell++) {
      if (has_way_out[cell]) is_edge[cell] = is_on_border_or_beside(cell, is_sea);
      else cut_off += !is_gap[cell] && is_edge[cell];
    }
    free(is_sea), free(has_way_out);
  }

  free(is_gap);
  return cut_off;
}

// The valid cell in each direction, or -1, and the range of those cells' filled levels.
typedef struct { int64_t toward[8]; float lowest, highest; } Neighbors;

static Neighbors neighbors_of(int64_t cell) {
  Neighbors around = {.lowest = INFINITY, .highest = -INFINITY};
  int64_t column = cell % width, row = cell / width;
  for (int direction = 0; direction < 8; direction++) {
    int64_t x = column + eastward[direction], y = row + southward[direction], other = y * width + x;
    if (x >= 0 && x < width && y >= 0 && y < height && is_valid(other)) {
      around.toward[direction] = other;
      if (filled[other] < around.lowest) around.lowest = filled[other];
      if (filled[other] > around.highest) around.highest = filled[other];
    } else {
      around.toward[direction] = -1;
    }
  }
  return around;
}

// Says that a way down is steeper than its rival. Squaring the drops leaves √2 out of it.
static bool is_steeper(int64_t cell, const Neighbors *around, int way, int rival) {
  float way_level = filled[around->toward[way]], rival_level = filled[around->toward[rival]];
  if (way % 2 == rival % 2) return way_level < rival_level;
  double drop = (double)filled[cell] - way_level, rival_drop = (double)filled[cell] - rival_level;
  return drop * drop * (1 + rival % 2) > rival_drop * rival_drop * (1 + way % 2);
}

static float exit_level(int64_t cell) { return exit_of[cell] < 0 ? INFINITY : filled[exit_of[cell]]; }

static int way_down(int64_t cell, const Neighbors *around) {
  int best = -1;
  for (int way = 0; way < 8; way++) {
    int64_t next = around->toward[way];
    if (next < 0 || filled[next] >= filled[cell]) continue;
    if (best < 0 || is_steeper(cell, around, way, best)) best = way;
  }
  return best;
}

// Each check looks only at a cell, its neighbors and its culverts. They rule out a loop too, since
// counts grow along every step.
static void check_cell(int64_t cell) {
  Neighbors around = neighbors_of(cell);
  float lowest = fminf(around.lowest, exit_level(cell));
  bool is_drained = is_sink[cell] || is_edge[cell] || lowest < elevations[cell];
  assert(filled[cell] == (is_drained ? elevations[cell] : lowest));

  int64_t next = flows[cell] < 8 ? around.toward[flows[cell]] : flows[cell] == drainage_into_culvert ? exit_of[cell] : -1;
  if (is_sink[cell]) assert(flows[cell] == drainage_into_sink);
  else if (exit_level(cell) < filled[cell]) assert(flows[cell] == drainage_into_culvert);
  else if (around.lowest < filled[cell]) assert(flows[cell] == way_down(cell, &around));
  else if (is_edge[cell]) assert(flows[cell] == drainage_off_edge);
  else assert(next >= 0 && filled[next] == filled[cell]);

  int64_t upstream = 1;
  for (int direction = 0; direction < 8; direction++) {
    int64_t other = around.toward[direction];
    if (other >= 0 && flows[other] == (direction + 4) % 8) upstream += counts[other];
  }

  for (int64_t inlet = first_inlet[cell]; inlet >= 0; inlet = next_inlet[inlet]) {
    if (flows[inlet] == drainage_into_culvert) upstream += counts[inlet];
  }

  assert(counts[cell] == upstream);
  assert(outlets[cell] == (next >= 0 ? outlets[next] : cell));
}

static void check_grids(void) {
  size_t valid = 0, drained = 0;
  for (int64_t cell = 0; cell < width * height; cell++) {
    if (is_valid(cell)) {
      check_cell(cell);
      valid++;
      if (outlets[cell] == cell) drained += counts[cell];
    } else {
      assert(memcmp(&filled[cell], &elevations[cell], sizeof(float)) == 0);
      assert(flows[cell] == drainage_no_flow && counts[cell] == 0 && outlets[cell] == drainage_no_outlet);
    }
  }

  assert(drained == valid);
}

static bool is_outfall(int64_t cell) {
  Neighbors around = neighbors_of(cell);
  return is_sink[cell] || is_edge[cell] || around.lowest < filled[cell] || exit_level(cell) < filled[cell];
}

static bool is_foot_of_bank(int64_t cell) { return neighbors_of(cell).highest > filled[cell]; }

// Returns the fewest steps from each cell, over its own level, to a goal, or else UINT32_MAX.
static uint32_t *steps_to(bool (*is_goal)(int64_t), bool counts_culverts) {
  uint32_t *steps = allocate_grid(sizeof *steps), *queue = allocate_grid(sizeof *queue);
  size_t queued = 0;
  for (int64_t cell = 0; cell < width * height; cell++) {
    steps[cell] = is_valid(cell) && is_goal(cell) ? 0 : UINT32_MAX;
    if (steps[cell] == 0) queue[queued++] = cell;
  }

  for (size_t i = 0; i < queued; i++) {
    int64_t cell = queue[i];
    Neighbors around = neighbors_of(cell);
    for (int direction = 0; direction < 8; direction++) {
      int64_t next = around.toward[direction];
      if (next < 0 || filled[next] != filled[cell] || steps[next] != UINT32_MAX) continue;
      steps[next] = steps[cell] + 1;
      queue[queued++] = next;
    }

    for (int64_t inlet = first_inlet[cell]; counts_culverts && inlet >= 0; inlet = next_inlet[inlet]) {
      if (filled[inlet] != filled[cell] || steps[inlet] != UINT32_MAX) continue;
      steps[inlet] = steps[cell] + 1;
      queue[queued++] = inlet;
    }
  }

  free(queue);
  return steps;
}

static int way_across(int64_t cell, const uint32_t *to_outfall, const uint32_t *to_bank) {
  static const int sides_first[] = {0, 2, 4, 6, 1, 3, 5, 7};
  if (exit_level(cell) == filled[cell] && to_outfall[exit_of[cell]] == to_outfall[cell] - 1) return drainage_into_culvert;

  Neighbors around = neighbors_of(cell);
  int best = -1;
  for (int i = 0; i < 8; i++) {
    int64_t next = around.toward[sides_first[i]];
    if (next < 0 || filled[next] != filled[cell] || to_outfall[next] != to_outfall[cell] - 1) continue;
    if (best < 0 || to_bank[next] > to_bank[around.toward[best]]) best = sides_first[i];
  }
  return best;
}

static void check_flats(void) {
  uint32_t *to_outfall = steps_to(is_outfall, true), *to_bank = steps_to(is_foot_of_bank, false);
  for (int64_t cell = 0; cell < width * height; cell++) {
    if (is_valid(cell) && to_outfall[cell] > 0) assert(flows[cell] == way_across(cell, to_outfall, to_bank));
  }
  free(to_outfall), free(to_bank);
}

// Lists a survey's culverts, apart from those that would be refused, and returns how many there are.
static size_t lay_culverts(const Survey *survey, drainage_Culvert *culverts) {
  int64_t size = width * height;
  size_t inlet_count = 0, count = 0;
  uint32_t *inlets = allocate_grid(sizeof *inlets);
  for (int64_t cell = 0; cell < size; cell++) {
    exit_of[cell] = first_inlet[cell] = -1;
    if (is_valid(cell) && noise(cell, 0, -3) < survey->inlet_share) inlets[inlet_count++] = cell;
  }

  for (size_t i = 0; i < inlet_count; i++) {
    int64_t inlet = inlets[i], east = noise(inlet, 0, -4) * 17, south = noise(inlet, 0, -5) * 17;
    int64_t exit = survey->layout == nearby        ? inlet + (south - 8) * width + east - 8
                   : survey->layout == anywhere    ? (int64_t)(noise(inlet, 0, -4) * size)
                   : survey->layout == to_one_exit ? inlets[inlet_count / 2]
                                                   : inlets[(i + 1) % inlet_count];
    if (exit < 0 || exit >= size || exit == inlet || !is_valid(exit)) continue;
    culverts[count++] = (drainage_Culvert){.inlet = inlet, .exit = exit};
    exit_of[inlet] = exit, next_inlet[inlet] = first_inlet[exit], first_inlet[exit] = inlet;
  }

  free(inlets);
  return count;
}

// Drains and checks a survey at the current width and height. Returns the seconds that the call took.
static double try_survey(const Survey *survey) {
  size_t size = width * height, sink_count = 0;
  elevations = allocate_grid(sizeof *elevations), filled = allocate_grid(sizeof *filled);
  counts = allocate_grid(sizeof *counts), outlets = allocate_grid(sizeof *outlets);
  flows = allocate_grid(sizeof *flows), is_sink = allocate_grid(sizeof *is_sink);
  is_edge = allocate_grid(sizeof *is_edge);
  uint32_t *sinks = allocate_grid(sizeof *sinks);
  drainage_Culvert *culverts = allocate_grid(sizeof *culverts);
  exit_of = allocate_grid(sizeof *exit_of);
  first_inlet = allocate_grid(sizeof *first_inlet), next_inlet = allocate_grid(sizeof *next_inlet);

  terrain = (drainage_Terrain){.width = width, .height = height, .elevations = {elevations, size},
                               .no_data = {survey->gap_share > 0, survey->no_data}, .around_gaps = survey->around_gaps};
  for (size_t cell = 0; cell < size; cell++) {
    int64_t x = cell % width, y = cell / width;
    elevations[cell] = noise(x, y, -1) < survey->gap_share ? survey->no_data : survey->shape(x, y);
    is_sink[cell] = is_valid(cell) && noise(x, y, -2) < survey->sink_share;
    if (is_sink[cell]) sinks[sink_count++] = cell;
  }

  terrain.sinks = (drainage_U32Slice){sinks, sink_count};
  terrain.culverts = (drainage_CulvertSlice){culverts, lay_culverts(survey, culverts)};
  clock_t start = clock();
  drainage_NothingOrProblem result = drainage_drain(
      &terrain, (drainage_MutableF32Slice){filled, size}, (drainage_MutableBytes){flows, size},
      (drainage_MutableU32Slice){counts, size}, (drainage_MutableU32Slice){outlets, size});
  double seconds = (double)(clock() - start) / CLOCKS_PER_SEC;
  assert(result.kind == drainage_NothingOrProblem_ok);

  cut_off_edges = find_edges();
  check_grids();
  check_flats();
  free(elevations), free(filled), free(counts), free(outlets), free(flows), free(is_sink), free(sinks);
  free(culverts), free(exit_of), free(first_inlet), free(next_inlet), free(is_edge);
  return seconds;
}

int main(int argc, char **argv) {
  assert(argc == 2 || argc == 3);
  size_t tried = 0;
  for (size_t i = 0; i < sizeof surveys / sizeof *surveys; i++) {
    if (argc == 3 ? strcmp(argv[2], surveys[i].name) != 0 : surveys[i].around_gaps) continue;

    // The name comes first, so that a failure shows which survey it's in.
    printf("%-8s ", surveys[i].name);
    fflush(stdout);
    for (width = 1; width <= 70; width++) {
      for (height = 1; height <= 81; height *= 3) try_survey(&surveys[i]);
    }

    width = height = atoi(argv[1]);
    double seconds = try_survey(&surveys[i]);
    printf("%6.2f s, %3.0f ns a cell, %zu culverts, %zu edges cut off\n", seconds, seconds * 1e9 / (width * height),
           terrain.culverts.size, cut_off_edges);
    tried++;
  }

  if (tried == 0) {
    fputs("large_test: no survey has that name\n", stderr);
    return 2;
  }
}
