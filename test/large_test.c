// Drains large terrains of several shapes, checks every cell of the answers, and prints the times.
// The only argument is the number of cells on a side.
#include "drainage.h"
#include <assert.h>
#include <math.h>
#include <stdio.h>
#include <stdlib.h>
#include <time.h>

static int64_t side;

// Returns a number from 0 to 1 that depends only on the arguments.
static double noise(int64_t x, int64_t y, int64_t seed) {
  uint64_t bits = x * 0x9E3779B97F4A7C15u ^ y * 0xC2B2AE3D27D4EB4Fu ^ seed * 0x165667B19E3779F9u;
  bits = (bits ^ bits >> 31) * 0xBF58476D1CE4E5B9u;
  return ((bits ^ bits >> 29) * 0x94D049BB133111EBu >> 11) * 0x1p-53;
}

static float hills(int64_t x, int64_t y) {
  double height = 0;
  for (int64_t span = 1; span <= 512; span *= 2) {
    int64_t i = x / span, j = y / span;
    double u = (double)(x % span) / span, v = (double)(y % span) / span;
    height += span * ((1 - v) * ((1 - u) * noise(i, j, span) + u * noise(i + 1, j, span)) +
                      v * ((1 - u) * noise(i, j + 1, span) + u * noise(i + 1, j + 1, span)));
  }
  return (float)height;
}

static float islands(int64_t x, int64_t y) {
  float height = hills(x, y);
  return height < 400 ? NAN : floorf(height / 4);
}

static float static_noise(int64_t x, int64_t y) { return (float)noise(x, y, 0); }
static float plain(int64_t x, int64_t y) { return (void)x, (void)y, 1; }

// One level channel winds between walls, from a gap in the west border through half of all cells.
static float maze(int64_t x, int64_t y) {
  if (x == 0 && y == 1) return 0;
  if (x == 0 || y == 0 || x == side - 1 || y == side - 1) return 9;
  return y % 2 == 1 || x == (y % 4 == 2 ? side - 2 : 1) ? 1 : 9;
}

static float *elevations, *filled;
static uint8_t *flows;
static uint32_t *counts, *outlets;

// Returns the valid cell in a direction, or -1.
static int64_t neighbor(int64_t x, int64_t y, int direction) {
  x += (const int[]){1, 1, 0, -1, -1, -1, 0, 1}[direction];
  y += (const int[]){0, 1, 1, 1, 0, -1, -1, -1}[direction];
  bool is_inside = x >= 0 && x < side && y >= 0 && y < side;
  return is_inside && !isnan(elevations[y * side + x]) ? y * side + x : -1;
}

// Each check looks only at a cell and its neighbors. They rule out a loop too, since counts grow
// along every step.
static void check_cell(int64_t x, int64_t y) {
  int64_t cell = y * side + x, upstream = 1;
  bool is_edge = false;
  float lowest = INFINITY;
  for (int direction = 0; direction < 8; direction++) {
    int64_t other = neighbor(x, y, direction);
    if (other < 0) {
      is_edge = true;
    } else {
      if (filled[other] < lowest) lowest = filled[other];
      if (flows[other] == (direction + 4) % 8) upstream += counts[other];
    }
  }

  assert(filled[cell] == (is_edge || lowest < elevations[cell] ? elevations[cell] : lowest));
  assert(counts[cell] == upstream);
  if (flows[cell] == drainage_off_edge) {
    assert(is_edge && outlets[cell] == cell);
  } else {
    assert(flows[cell] < 8);
    int64_t next = neighbor(x, y, flows[cell]);
    assert(next >= 0 && filled[next] <= filled[cell] && outlets[next] == outlets[cell]);
  }
}

static void try_shape(const char *name, float (*shape)(int64_t, int64_t)) {
  size_t size = side * side;
  for (size_t cell = 0; cell < size; cell++) elevations[cell] = shape(cell % side, cell / side);

  drainage_Terrain terrain = {.width = side, .height = side, .elevations = {elevations, size}};
  clock_t start = clock();
  drainage_NothingOrProblem result = drainage_drain(
      &terrain, (drainage_MutableF32Slice){filled, size}, (drainage_MutableBytes){flows, size},
      (drainage_MutableU32Slice){counts, size}, (drainage_MutableU32Slice){outlets, size});
  double seconds = (double)(clock() - start) / CLOCKS_PER_SEC;
  assert(result.kind == drainage_NothingOrProblem_ok);

  size_t valid = 0, drained = 0;
  for (size_t cell = 0; cell < size; cell++) {
    if (isnan(elevations[cell])) continue;
    check_cell(cell % side, cell / side);
    valid++;
    if (flows[cell] == drainage_off_edge) drained += counts[cell];
  }

  assert(drained == valid);
  printf("%-8s %6.2f s, %3.0f ns a cell\n", name, seconds, seconds * 1e9 / size);
}

int main(int argc, char **argv) {
  assert(argc == 2);
  side = atoi(argv[1]);
  size_t size = side * side;
  elevations = malloc(size * sizeof *elevations), filled = malloc(size * sizeof *filled);
  counts = malloc(size * sizeof *counts), outlets = malloc(size * sizeof *outlets);
  flows = malloc(size);
  assert(elevations && filled && counts && outlets && flows);

  try_shape("hills", hills);
  try_shape("islands", islands);
  try_shape("noise", static_noise);
  try_shape("plain", plain);
  try_shape("maze", maze);
}
