// A small mapping job. It drains a terrain in Esri's ASCII grid format, and writes four more grids.
#include "drainage.h"
#include <ctype.h>
#include <errno.h>
#include <float.h>
#include <inttypes.h>
#include <math.h>
#include <stdio.h>
#include <stdlib.h>
#include <string.h>
#include <strings.h>

static _Noreturn void quit(const char *subject, const char *complaint) {
  fprintf(stderr, "drain_asc: %s: %s\n", subject, complaint);
  exit(1);
}

static void *allocate(size_t count, size_t item_size) {
  void *items = calloc(count + 1, item_size);
  if (!items) quit("memory", strerror(errno));
  return items;
}

// The header's lines that put the grid on the map, which each output repeats.
typedef struct { double x, y, cell_size; char x_key[16], y_key[16]; } Placement;

static int64_t parse_side(const char *path, double value) {
  if (!(value >= 1 && value <= drainage_max_cells) || value != floor(value)) {
    quit(path, "ncols and nrows have to be whole numbers, from 1 to 4,294,967,295");
  }
  return (int64_t)value;
}

// This is read as the cells are, since going by way of a double can give another float. The filled layer
// needs a number, so the largest float stands for anything beyond it. Both are huge, so the gaps are the same.
static float parse_no_data(const char *number) {
  float value = strtof(number, NULL);
  return isinf(value) ? copysignf(FLT_MAX, value) : value;
}

// This has room for any double that's printed with %f, as some no-data values are.
typedef char Word[512];

// Returns false at the end of the file. Sets `starts_line` if a line ended since the word before.
static bool read_word(FILE *file, const char *path, Word word, bool *starts_line) {
  *starts_line = false;
  int byte = getc(file);
  for (; isspace(byte); byte = getc(file)) *starts_line |= byte == '\n' || byte == '\r';

  size_t size = 0;
  for (; byte != EOF && !isspace(byte); byte = getc(file)) {
    if (byte == 0) quit(path, "a zero byte isn't text");
    word[size++] = (char)byte;
    if (size == sizeof(Word) - 1) quit(path, "a word is too long");
  }

  if (ferror(file)) quit(path, strerror(errno));
  ungetc(byte, file);  // If it ends the line, the next call has to see it.
  word[size] = 0;
  return size > 0;
}

// A huge no-data value is often printed to fewer digits in one place than in another. So it stands for
// every huge number of its sign.
static bool are_huge_alike(float a, float b) {
  const float huge = 1e30f;
  return (a >= huge && b >= huge) || (a <= -huge && b <= -huge);
}

static drainage_Terrain read_terrain(const char *path, Placement *place) {
  FILE *file = fopen(path, "r");
  if (!file) quit(path, strerror(errno));

  // This is the format's default, for a header that has no NODATA_value.
  drainage_Terrain terrain = {.no_data = {true, -9999}};

  // Every key begins with one of these letters. So does "nan", which ends the header.
  Word word, number;
  char *end;
  bool has_word, starts_line;
  while ((has_word = read_word(file, path, word, &starts_line)) && strchr("ncxyNCXY", word[0]) &&
         strncasecmp(word, "nan", 3) != 0) {
    if (!read_word(file, path, number, &starts_line)) quit(path, "a header line has no number");
    double value = strtod(number, &end);
    if (*end) quit(path, "a header line has no number");

    if (!strcasecmp(word, "ncols")) terrain.width = parse_side(path, value);
    else if (!strcasecmp(word, "nrows")) terrain.height = parse_side(path, value);
    else if (!strcasecmp(word, "cellsize")) place->cell_size = value;
    else if (!strcasecmp(word, "nodata_value")) terrain.no_data.value = parse_no_data(number);
    else if (!strcasecmp(word, "xllcorner") || !strcasecmp(word, "xllcenter")) place->x = value, strcpy(place->x_key, word);
    else if (!strcasecmp(word, "yllcorner") || !strcasecmp(word, "yllcenter")) place->y = value, strcpy(place->y_key, word);
    else quit(word, "unknown header line");
  }

  if (!terrain.width || !terrain.height) quit(path, "the header needs ncols and nrows");
  if (terrain.width > drainage_max_cells / terrain.height) quit(path, "too many cells");

  // Rows may be wrapped in any way but one: as ncols lines, with nrows elevations on each.
  bool looks_swapped = terrain.width != terrain.height && terrain.width > 1 && terrain.height > 1;

  size_t size = (size_t)(terrain.width * terrain.height);
  float *elevations = allocate(size, sizeof *elevations);
  for (size_t cell = 0; cell < size; cell++) {
    if (!has_word) quit(path, "too few elevations");
    elevations[cell] = strtof(word, &end);
    if (*end) quit(word, "not an elevation");
    if (are_huge_alike(elevations[cell], terrain.no_data.value)) elevations[cell] = terrain.no_data.value;
    if (looks_swapped && cell > 0) looks_swapped = starts_line == (cell % (size_t)terrain.height == 0);
    has_word = read_word(file, path, word, &starts_line);
  }

  if (has_word) quit(path, "too many elevations");
  if (looks_swapped) quit(path, "ncols and nrows look swapped");
  fclose(file);
  terrain.elevations = (drainage_F32Slice){elevations, size};
  return terrain;
}

// No grid has a cell with this number.
static const uint32_t outside_grid = UINT32_MAX;

// Reads ROW,COLUMN and then the character `ending`. Returns false if the text doesn't begin that way.
static bool parse_cell(const char *text, char ending, const drainage_Terrain *terrain, uint32_t *cell) {
  char *comma, *end;
  long long row = strtoll(text, &comma, 10);
  if (comma == text || *comma != ',') return false;
  long long column = strtoll(comma + 1, &end, 10);
  if (end == comma + 1 || *end != ending) return false;
  bool is_inside = row >= 0 && row < terrain->height && column >= 0 && column < terrain->width;
  *cell = is_inside ? (uint32_t)(row * terrain->width + column) : outside_grid;
  return true;
}

static uint32_t parse_sink(const char *text, const drainage_Terrain *terrain) {
  uint32_t sink;
  if (!parse_cell(text, 0, terrain, &sink)) quit(text, "a sink is written as ROW,COLUMN");
  if (sink == outside_grid) quit(text, "that sink is outside the grid");
  return sink;
}

// Reads ROW,COLUMN:ROW,COLUMN. Returns false if the text is anything else.
static bool parse_ends(const char *text, const drainage_Terrain *terrain, drainage_Culvert *culvert) {
  return parse_cell(text, ':', terrain, &culvert->inlet) && parse_cell(strchr(text, ':') + 1, 0, terrain, &culvert->exit);
}

// An end that's outside the grid is left for the library to refuse, so that it names the first bad culvert.
static drainage_Culvert parse_culvert(const char *text, const drainage_Terrain *terrain) {
  drainage_Culvert culvert;
  if (!parse_ends(text, terrain, &culvert)) quit(text, "a culvert is written as ROW,COLUMN:ROW,COLUMN");
  return culvert;
}

static bool is_switch(const char *text) { return !strcmp(text, "--around-gaps"); }

// Says whether the text is the switch, or has the form of a sink or a culvert, whatever the grid.
static bool belongs_after_prefix(const char *text) {
  const drainage_Terrain no_grid = {0};
  uint32_t sink;
  drainage_Culvert culvert;
  return is_switch(text) || parse_cell(text, 0, &no_grid, &sink) || parse_ends(text, &no_grid, &culvert);
}

// Returns the argument that a refusal is about.
static const char *blamed(const drainage_Problem *problem, const char *path, const char **culvert_texts) {
  switch (problem->kind) {
    case drainage_Problem_culvert_outside_grid: return culvert_texts[problem->culvert_outside_grid];
    case drainage_Problem_culvert_without_data: return culvert_texts[problem->culvert_without_data];
    case drainage_Problem_culvert_to_itself: return culvert_texts[problem->culvert_to_itself];
    case drainage_Problem_culvert_with_second_exit: return culvert_texts[problem->culvert_with_second_exit];
    default: return path;
  }
}

typedef struct { float *filled; uint8_t *flows; uint32_t *counts, *outlets; } Grids;
typedef enum { filled_layer, flows_layer, counts_layer, outlets_layer, layer_count } Layer;

static void write_layer(const char *prefix, Layer layer, const drainage_Terrain *terrain,
                        const Placement *place, const Grids *grids) {
  static const char *const names[] = {"filled", "flows", "counts", "outlets"};
  char *path = allocate(strlen(prefix) + sizeof "_outlets.asc", 1);
  sprintf(path, "%s_%s.asc", prefix, names[layer]);
  FILE *file = fopen(path, "w");
  if (!file) quit(path, strerror(errno));

  float no_data = layer == filled_layer ? terrain->no_data.value : -1;
  fprintf(file, "ncols %" PRId64 "\nnrows %" PRId64 "\n", terrain->width, terrain->height);
  fprintf(file, "%s %.17g\n%s %.17g\n", place->x_key, place->x, place->y_key, place->y);
  fprintf(file, "cellsize %.17g\nNODATA_value %.9g\n", place->cell_size, no_data);

  for (size_t cell = 0; cell < terrain->elevations.size; cell++) {
    uint8_t flow = grids->flows[cell];
    if (flow == drainage_no_flow) fprintf(file, "%.9g", no_data);
    else if (layer == filled_layer) fprintf(file, "%.9g", grids->filled[cell]);
    // Esri's codes double with each turn clockwise from east, and an outlet is 0. They have none for a culvert.
    else if (layer == flows_layer && flow == drainage_into_culvert) fputs("256", file);
    else if (layer == flows_layer) fprintf(file, "%d", flow <= drainage_northeast ? 1 << flow : 0);
    else fprintf(file, "%" PRIu32, layer == counts_layer ? grids->counts[cell] : grids->outlets[cell]);
    fputc((cell + 1) % (size_t)terrain->width ? ' ' : '\n', file);
  }

  if (ferror(file) || fclose(file)) quit(path, strerror(errno));
  free(path);
}

int main(int argc, char **argv) {
  if (argc < 3 || belongs_after_prefix(argv[2])) {
    fputs("usage: drain_asc TERRAIN.asc OUTPUT_PREFIX [SINK | CULVERT | --around-gaps ...]\n"
          "A sink is ROW,COLUMN. A culvert is ROW,COLUMN:ROW,COLUMN, with its inlet first.\n"
          "--around-gaps sends water round the gaps that don't reach the border.\n", stderr);
    return 2;
  }

  Placement place = {.cell_size = 1, .x_key = "xllcorner", .y_key = "yllcorner"};
  drainage_Terrain terrain = read_terrain(argv[1], &place);

  size_t size = terrain.elevations.size, sink_count = 0, culvert_count = 0;
  uint32_t *sinks = allocate((size_t)argc, sizeof *sinks);
  drainage_Culvert *culverts = allocate((size_t)argc, sizeof *culverts);
  const char **culvert_texts = allocate((size_t)argc, sizeof *culvert_texts);
  for (int i = 3; i < argc; i++) {
    if (is_switch(argv[i])) {
      terrain.around_gaps = true;
    } else if (strchr(argv[i], ':')) {
      culvert_texts[culvert_count] = argv[i];
      culverts[culvert_count++] = parse_culvert(argv[i], &terrain);
    } else {
      sinks[sink_count++] = parse_sink(argv[i], &terrain);
    }
  }

  terrain.sinks = (drainage_U32Slice){sinks, sink_count};
  terrain.culverts = (drainage_CulvertSlice){culverts, culvert_count};

  Grids grids = {allocate(size, sizeof(float)), allocate(size, sizeof(uint8_t)),
                 allocate(size, sizeof(uint32_t)), allocate(size, sizeof(uint32_t))};
  drainage_NothingOrProblem result = drainage_drain(
      &terrain, (drainage_MutableF32Slice){grids.filled, size}, (drainage_MutableBytes){grids.flows, size},
      (drainage_MutableU32Slice){grids.counts, size}, (drainage_MutableU32Slice){grids.outlets, size});
  if (result.kind == drainage_NothingOrProblem_failed) {
    drainage_Str message = drainage_Problem_message(&result.failed);
    const char *subject = blamed(&result.failed, argv[1], culvert_texts);
    fprintf(stderr, "drain_asc: %s: %.*s\n", subject, (int)message.size, message.data);
    return 1;
  }

  for (Layer layer = 0; layer < layer_count; layer++) write_layer(argv[2], layer, &terrain, &place, &grids);

  size_t raised = 0, outlets = 0, drained = 0;
  for (size_t cell = 0; cell < size; cell++) {
    raised += grids.filled[cell] > terrain.elevations.data[cell];
    if (grids.outlets[cell] == cell) outlets++, drained += grids.counts[cell];
  }

  printf("cells raised: %zu, outlets: %zu, cells drained: %zu\n", raised, outlets, drained);
  for (size_t i = 0; i < culvert_count; i++) {
    uint32_t inlet = culverts[i].inlet;
    bool is_taken = grids.flows[inlet] == drainage_into_culvert;
    printf("culvert %s drains %" PRIu32, culvert_texts[i], is_taken ? grids.counts[inlet] : 0);
    float ground = terrain.elevations.data[inlet], filled = grids.filled[inlet];
    if (filled > ground) printf(", inlet raised from %.9g to %.9g", ground, filled);
    putchar('\n');
  }

  if (ferror(stdout) || fclose(stdout)) quit("standard output", strerror(errno));
  return 0;
}
