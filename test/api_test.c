// Calls the library as a C job would, and checks what crosses the boundary in each direction.
#include "drainage.h"
#include <assert.h>
#include <math.h>
#include <stdio.h>
#include <stdlib.h>
#include <string.h>

#ifdef __SSE2__
#include <pmmintrin.h>
#endif

// Jobs save these numbers in their files. The claims use only the names of most.
static_assert(drainage_east == 0 && drainage_southeast == 1 && drainage_south == 2 &&
                  drainage_southwest == 3 && drainage_west == 4 && drainage_northwest == 5 &&
                  drainage_north == 6 && drainage_northeast == 7 && drainage_off_edge == 8 &&
                  drainage_into_sink == 9 && drainage_no_flow == 10 && drainage_into_culvert == 11,
              "the flow codes have changed");

enum { width = 5, height = 3, size = width * height };

static float filled[size];
static uint8_t flows[size];
static uint32_t counts[size], outlets[size];

static const float valley[size] = {
  9, 9, 9, 9, 9,
  9, 1, 5, 2, 3,
  9, 9, 9, 9, 9,
};

static drainage_Terrain terrain_of(const float *elevations) {
  return (drainage_Terrain){.width = width, .height = height, .elevations = {elevations, size}};
}

static drainage_NothingOrProblem drain(drainage_Terrain terrain) {
  memset(flows, 0xAB, sizeof flows);
  return drainage_drain(&terrain, (drainage_MutableF32Slice){filled, size},
                        (drainage_MutableBytes){flows, size}, (drainage_MutableU32Slice){counts, size},
                        (drainage_MutableU32Slice){outlets, size});
}

static void test_false_pits_are_filled(void) {
  assert(drain(terrain_of(valley)).kind == drainage_NothingOrProblem_ok);
  assert(filled[6] == 5 && filled[7] == 5 && filled[8] == 3);
  assert(flows[6] == drainage_east && flows[9] == drainage_off_edge && counts[9] == size);
  for (int cell = 0; cell < size; cell++) assert(outlets[cell] == 9);
}

static void test_a_sink_keeps_its_water(void) {
  drainage_Terrain terrain = terrain_of(valley);
  terrain.sinks = (drainage_U32Slice){(const uint32_t[]){6}, 1};
  assert(drain(terrain).kind == drainage_NothingOrProblem_ok);
  assert(filled[6] == 1 && flows[6] == drainage_into_sink && outlets[7] == 6);
  assert(counts[6] + counts[9] == size);
}

static void test_gaps_are_left_out(void) {
  float elevations[size];
  memcpy(elevations, valley, sizeof valley);
  elevations[0] = NAN;
  elevations[10] = -9999;

  drainage_Terrain terrain = terrain_of(elevations);
  terrain.no_data = (drainage_F32OrNone){.is_some = true, .value = -9999};
  assert(drain(terrain).kind == drainage_NothingOrProblem_ok);
  assert(isnan(filled[0]) && filled[10] == -9999);
  assert(flows[10] == drainage_no_flow && counts[10] == 0 && outlets[10] == drainage_no_outlet);
  assert(counts[6] + counts[9] == size - 2);
}

static void test_water_goes_round_a_gap_only_if_the_switch_is_set(void) {
  float elevations[size];
  memcpy(elevations, valley, sizeof valley);
  elevations[7] = NAN;

  drainage_Terrain terrain = terrain_of(elevations);
  assert(drain(terrain).kind == drainage_NothingOrProblem_ok);
  assert(filled[6] == 1 && flows[6] == drainage_off_edge);

  terrain.around_gaps = true;
  assert(drain(terrain).kind == drainage_NothingOrProblem_ok);
  assert(filled[6] == 9 && flows[6] < drainage_off_edge && filled[8] == 3 && outlets[8] == 9);
  assert(isnan(filled[7]) && flows[7] == drainage_no_flow && counts[7] == 0 && outlets[7] == drainage_no_outlet);
}

static drainage_Problem expect_refusal(drainage_Terrain terrain, int kind, const char *words) {
  drainage_NothingOrProblem result = drain(terrain);
  assert(result.kind == drainage_NothingOrProblem_failed && flows[0] == 0xAB);
  assert(result.failed.kind == kind);

  drainage_Str message = drainage_Problem_message(&result.failed);
  assert(message.size == strlen(words) && memcmp(message.data, words, message.size) == 0);
  return result.failed;
}

static void test_a_refusal_says_which_size_is_wrong(void) {
  expect_refusal((drainage_Terrain){.width = 1, .height = INT64_MIN}, drainage_Problem_negative_size,
                 "the width or the height is negative");
  expect_refusal((drainage_Terrain){.width = 1, .height = 1}, drainage_Problem_wrong_grid_size,
                 "a grid doesn't have width * height cells");

  const char *too_many = "the grid, or one of its sides, has more than 4,294,967,295 cells";
  expect_refusal((drainage_Terrain){.width = 65536, .height = 65536}, drainage_Problem_too_many_cells, too_many);
  expect_refusal((drainage_Terrain){.width = 0, .height = INT64_MAX}, drainage_Problem_too_many_cells, too_many);
}

static void test_a_refusal_names_the_cell_at_fault(void) {
  float elevations[size] = {[3] = NAN, [7] = -INFINITY};
  drainage_Terrain terrain = terrain_of(elevations);
  drainage_Problem problem =
      expect_refusal(terrain, drainage_Problem_infinite_elevation, "an elevation is infinite");
  assert(problem.infinite_elevation == 7);

  elevations[7] = 0;
  terrain.sinks = (drainage_U32Slice){(const uint32_t[]){size}, 1};
  problem = expect_refusal(terrain, drainage_Problem_sink_outside_grid, "a sink is outside the grid");
  assert(problem.sink_outside_grid == size);

  terrain.sinks = (drainage_U32Slice){(const uint32_t[]){6, 3}, 2};
  problem = expect_refusal(terrain, drainage_Problem_sink_without_data, "a sink is on a cell that has no data");
  assert(problem.sink_without_data == 3);
}

static void test_a_refusal_names_the_culvert_at_fault(void) {
  drainage_Culvert culverts[] = {{.inlet = 6, .exit = 8}, {.inlet = 6, .exit = 8}, {.inlet = 6, .exit = size}};
  const float elevations[size] = {[3] = NAN};
  drainage_Terrain terrain = terrain_of(elevations);
  terrain.culverts = (drainage_CulvertSlice){culverts, 3};
  drainage_Problem problem =
      expect_refusal(terrain, drainage_Problem_culvert_outside_grid, "a culvert has an end outside the grid");
  assert(problem.culvert_outside_grid == 2);

  culverts[2].exit = 3;
  problem = expect_refusal(terrain, drainage_Problem_culvert_without_data,
                           "a culvert has an end on a cell that has no data");
  assert(problem.culvert_without_data == 2);

  culverts[2].exit = 6;
  problem = expect_refusal(terrain, drainage_Problem_culvert_to_itself, "a culvert has both ends in one cell");
  assert(problem.culvert_to_itself == 2);

  culverts[2].exit = 9;
  problem = expect_refusal(terrain, drainage_Problem_culvert_with_second_exit,
                           "a culvert gives its inlet a second exit");
  assert(problem.culvert_with_second_exit == 2);
}

static void test_an_empty_terrain_needs_no_memory(void) {
  drainage_NothingOrProblem result =
      drainage_drain(&(drainage_Terrain){0}, (drainage_MutableF32Slice){0}, (drainage_MutableBytes){0},
                     (drainage_MutableU32Slice){0}, (drainage_MutableU32Slice){0});
  assert(result.kind == drainage_NothingOrProblem_ok);
}

static void test_overlapping_grids_stop_the_call(void) {
  static drainage_Heap heap;
  drainage_Terrain in_place = terrain_of(filled);
  assert(drainage_TRY(&heap, drain(in_place)) != drainage_RETURNED && flows[0] == 0xAB);
}

// Lays the three inputs and the four outputs apart, and then moves one to the last cell of another.
static drainage_TryStatus drain_with_overlap(int fixed, int moved) {
  static const size_t item_sizes[7] = {4, 4, 8, 4, 1, 4, 4};
  char *memory = calloc(7, 256);
  assert(memory);
  void *starts[7];
  for (int i = 0; i < 7; i++) starts[i] = memory + 256 * i;
  starts[moved] = memory + 256 * fixed + (size - 1) * item_sizes[fixed] / 4 * 4;

  drainage_Terrain terrain = terrain_of(starts[0]);
  terrain.sinks = (drainage_U32Slice){starts[1], size};
  // These culverts would be refused, so they're only listed when something overlaps them.
  if (fixed == 2) terrain.culverts = (drainage_CulvertSlice){starts[2], size};
  drainage_TryStatus status = drainage_TRY(NULL, drainage_drain(
      &terrain, (drainage_MutableF32Slice){starts[3], size}, (drainage_MutableBytes){starts[4], size},
      (drainage_MutableU32Slice){starts[5], size}, (drainage_MutableU32Slice){starts[6], size}));
  for (int i = 0; i < 7 * 256; i++) assert(status == drainage_RETURNED || memory[i] == 0);
  free(memory);
  return status;
}

static void test_no_output_may_overlap_anything(void) {
  for (int moved = 3; moved < 7; moved++) {
    for (int fixed = 0; fixed < 7; fixed++) {
      assert(drain_with_overlap(fixed, moved) == (fixed == moved ? drainage_RETURNED : drainage_PANICKED));
    }
  }
}

static void test_a_job_can_survive_running_out_of_memory(void) {
  static drainage_Heap heap = {.limit = 1};
  assert(drainage_TRY(&heap, drain(terrain_of(valley))) == drainage_OUT_OF_MEMORY);
  test_false_pits_are_filled();
}

static drainage_TryStatus drain_hollow_on(drainage_Heap *heap) {
  static const float hollow[12] = {9, 9, 9, 9,
                                   9, 1, 4, 3,
                                   9, 9, 9, 9};
  drainage_Terrain terrain = {.width = 4, .height = 3, .elevations = {hollow, 12}};
  return drainage_TRY(heap, drainage_drain(
      &terrain, (drainage_MutableF32Slice){filled, 12}, (drainage_MutableBytes){flows, 12},
      (drainage_MutableU32Slice){counts, 12}, (drainage_MutableU32Slice){outlets, 12}));
}

static void test_a_heap_that_has_run_out_is_lost_and_a_new_one_works(void) {
  drainage_Heap heap = {.limit = 1};
  assert(drain_hollow_on(&heap) == drainage_OUT_OF_MEMORY);
  heap.limit = 0;
  assert(drain_hollow_on(&heap) == drainage_HEAP_LOST);
  drainage_free_heap(&heap);
  assert(drain_hollow_on(&heap) == drainage_HEAP_LOST);

  drainage_Heap new_heap = {0};
  assert(drain_hollow_on(&new_heap) == drainage_RETURNED);
  assert(filled[5] == 4 && outlets[5] == 7 && counts[7] == 12);
}

// A job that's built with -ffast-math takes the smallest floats for 0. The proofs don't.
static void test_a_jobs_floating_point_mode_changes_nothing(void) {
#ifdef __SSE2__
  static const float elevations[size] = {[9] = -0x1p-149f};
  unsigned usual = _mm_getcsr(), flushing = _MM_FLUSH_ZERO_ON | _MM_DENORMALS_ZERO_ON;
  _mm_setcsr(usual | flushing);
  assert(drain(terrain_of(elevations)).kind == drainage_NothingOrProblem_ok);
  assert((_mm_getcsr() & flushing) == flushing);
  _mm_setcsr(usual);
  assert(flows[4] == drainage_south);
#endif
}

int main(void) {
  test_false_pits_are_filled();
  test_a_sink_keeps_its_water();
  test_gaps_are_left_out();
  test_water_goes_round_a_gap_only_if_the_switch_is_set();
  test_a_refusal_says_which_size_is_wrong();
  test_a_refusal_names_the_cell_at_fault();
  test_a_refusal_names_the_culvert_at_fault();
  test_an_empty_terrain_needs_no_memory();
  test_overlapping_grids_stop_the_call();
  test_no_output_may_overlap_anything();
  test_a_job_can_survive_running_out_of_memory();
  test_a_heap_that_has_run_out_is_lost_and_a_new_one_works();
  test_a_jobs_floating_point_mode_changes_nothing();
  puts("api: passed");
}
