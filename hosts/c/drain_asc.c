// A small mapping job. It drains a terrain in Esri's ASCII grid format, and writes four more grids.
#include "drainage.h"
#include <ctype.h>
#include <errno.h>
#include <float.h>
#include <inttypes.h>
#include <math.h>
#include <stdio.h>
#include <stdlib.h>
#include <string.h>
#include <strings.h>

static _Noreturn void quit(const char *subject, const char *complaint) {
  fprintf(stderr, "drain_asc: %s: %s\n", subject, complaint);
  exit(1);
}

static void *allocate(size_t count, size_t item_size) {
  void *items = calloc(count + 1, item_size);
  if (!items) quit("memory", strerror(errno));
  return items;
}

// ---- Reading the terrain ----

// This has room for any double that's printed with %f, as some no-data values are.
typedef char Word[512];

// A file, and the word in it that's being looked at. That word is empty at the end of the file.
typedef struct {
  const char *path;
  FILE *file;
  Word word;
  bool starts_line;  // A line has ended since the word before.
} Reader;

// Moves on to the next word.
static void advance(Reader *reader) {
  FILE *file = reader->file;
  reader->starts_line = false;
  int byte = getc(file);
  for (; isspace(byte); byte = getc(file)) reader->starts_line |= byte == '\n' || byte == '\r';

  size_t size = 0;
  for (; byte != EOF && !isspace(byte); byte = getc(file)) {
    if (byte == 0) quit(reader->path, "a zero byte isn't text");
    reader->word[size++] = (char)byte;
    if (size == sizeof(Word) - 1) quit(reader->path, "a word is too long");
  }

  if (ferror(file)) quit(reader->path, strerror(errno));
  ungetc(byte, file);  // If it ends the line, the next call has to see it.
  reader->word[size] = 0;
}

static bool is_at_end(const Reader *reader) { return reader->word[0] == 0; }

// The width and the height, and what the layers repeat: the no-data value and the grid's place on the map.
typedef struct {
  int64_t width, height;
  float no_data;
  char x_key[16], y_key[16];
  double x, y, cell_size;
} Header;

// Every key begins with one of these letters. So does "nan", which is an elevation.
static bool is_at_key(const Reader *reader) {
  return !is_at_end(reader) && strchr("ncxyNCXY", reader->word[0]) && strncasecmp(reader->word, "nan", 3) != 0;
}

static int64_t parse_side(const char *path, double value) {
  if (!(value >= 1 && value <= drainage_max_cells) || value != floor(value)) {
    quit(path, "ncols and nrows have to be whole numbers, from 1 to 4,294,967,295");
  }
  return (int64_t)value;
}

// This is read as the cells are, since going by way of a double can give another float. The filled layer
// needs a number, so the largest float stands for anything beyond it. Both are huge, so the gaps are the same.
static float parse_no_data(const char *number) {
  float value = strtof(number, NULL);
  return isinf(value) ? copysignf(FLT_MAX, value) : value;
}

static void read_header_line(Reader *reader, Header *header) {
  Word key;
  strcpy(key, reader->word);
  advance(reader);

  char *end;
  double value = strtod(reader->word, &end);
  if (is_at_end(reader) || *end) quit(reader->path, "a header line has no number");

  if (!strcasecmp(key, "ncols")) {
    header->width = parse_side(reader->path, value);
  } else if (!strcasecmp(key, "nrows")) {
    header->height = parse_side(reader->path, value);
  } else if (!strcasecmp(key, "nodata_value")) {
    header->no_data = parse_no_data(reader->word);
  } else if (!strcasecmp(key, "xllcorner") || !strcasecmp(key, "xllcenter")) {
    strcpy(header->x_key, key);
    header->x = value;
  } else if (!strcasecmp(key, "yllcorner") || !strcasecmp(key, "yllcenter")) {
    strcpy(header->y_key, key);
    header->y = value;
  } else if (!strcasecmp(key, "cellsize")) {
    header->cell_size = value;
  } else {
    quit(key, "unknown header line");
  }
  advance(reader);
}

static Header read_header(Reader *reader) {
  // -9999 is the format's default, for a header that has no NODATA_value.
  Header header = {.no_data = -9999, .x_key = "xllcorner", .y_key = "yllcorner", .cell_size = 1};
  while (is_at_key(reader)) read_header_line(reader, &header);

  if (!header.width || !header.height) quit(reader->path, "the header needs ncols and nrows");
  if (header.width > drainage_max_cells / header.height) quit(reader->path, "too many cells");
  return header;
}

// A huge no-data value is often printed to fewer digits in one place than in another. So it stands for
// every huge number of its sign.
static bool are_huge_alike(float a, float b) {
  const float huge = 1e30f;
  return (a >= huge && b >= huge) || (a <= -huge && b <= -huge);
}

static float parse_elevation(const char *word, float no_data) {
  char *end;
  float elevation = strtof(word, &end);
  if (*end) quit(word, "not an elevation");
  return are_huge_alike(elevation, no_data) ? no_data : elevation;
}

// How many lines have elevations, and how many are on the last of them and on the longest.
typedef struct { int64_t count, last, longest; } Lines;

static void count_elevation(Lines *lines, bool starts_line) {
  if (starts_line || lines->count == 0) {
    lines->count++;
    lines->last = 0;
  }
  if (++lines->last > lines->longest) lines->longest = lines->last;
}

// Rows may be wrapped in any way but one: as ncols lines, with nrows elevations on each. If that many lines
// hold the whole grid and none is longer, then none is shorter.
static bool looks_swapped(const Header *header, Lines lines) {
  return header->width != header->height && header->width > 1 && header->height > 1 &&
         lines.count == header->width && lines.longest == header->height;
}

static drainage_F32Slice read_elevations(Reader *reader, const Header *header) {
  size_t size = (size_t)(header->width * header->height);
  float *elevations = allocate(size, sizeof *elevations);
  Lines lines = {0};
  for (size_t cell = 0; cell < size; cell++) {
    if (is_at_end(reader)) quit(reader->path, "too few elevations");
    elevations[cell] = parse_elevation(reader->word, header->no_data);
    count_elevation(&lines, reader->starts_line);
    advance(reader);
  }

  if (!is_at_end(reader)) quit(reader->path, "too many elevations");
  if (looks_swapped(header, lines)) quit(reader->path, "ncols and nrows look swapped");
  return (drainage_F32Slice){elevations, size};
}

// Returns a terrain with no sinks or culverts, and sets `header` to the file's.
static drainage_Terrain read_terrain(const char *path, Header *header) {
  Reader reader = {.path = path, .file = fopen(path, "r")};
  if (!reader.file) quit(path, strerror(errno));
  advance(&reader);

  *header = read_header(&reader);
  drainage_F32Slice elevations = read_elevations(&reader, header);
  fclose(reader.file);
  return (drainage_Terrain){
      .width = header->width, .height = header->height, .elevations = elevations, .no_data = {true, header->no_data}};
}

// ---- Reading the arguments ----

// A row and a column as they were written, which may be outside the grid.
typedef struct { long long row, column; } Position;

// Reads ROW,COLUMN and then the character `ending`. Returns false if the text doesn't begin that way.
static bool parse_position(const char *text, char ending, Position *position) {
  char *comma, *end;
  position->row = strtoll(text, &comma, 10);
  if (comma == text || *comma != ',') return false;
  position->column = strtoll(comma + 1, &end, 10);
  return end != comma + 1 && *end == ending;
}

typedef struct {
  enum { switch_form, sink_form, culvert_form, no_form } form;
  Position sink, inlet, exit;
} Argument;

static Argument parse_argument(const char *text) {
  if (!strcmp(text, "--around-gaps")) return (Argument){.form = switch_form};

  Position first, second;
  if (parse_position(text, 0, &first)) return (Argument){.form = sink_form, .sink = first};
  if (parse_position(text, ':', &first) && parse_position(strchr(text, ':') + 1, 0, &second)) {
    return (Argument){.form = culvert_form, .inlet = first, .exit = second};
  }
  return (Argument){.form = no_form};
}

// No grid has a cell with this number.
static const uint32_t outside_grid = UINT32_MAX;

static uint32_t cell_at(const drainage_Terrain *terrain, Position at) {
  bool is_inside = at.row >= 0 && at.row < terrain->height && at.column >= 0 && at.column < terrain->width;
  return is_inside ? (uint32_t)(at.row * terrain->width + at.column) : outside_grid;
}

// Gives the terrain its sinks, its culverts and the switch. Returns the text of each culvert.
static const char **apply_arguments(drainage_Terrain *terrain, char **texts, size_t count) {
  uint32_t *sinks = allocate(count, sizeof *sinks);
  drainage_Culvert *culverts = allocate(count, sizeof *culverts);
  const char **culvert_texts = allocate(count, sizeof *culvert_texts);
  size_t sink_count = 0, culvert_count = 0;

  for (size_t i = 0; i < count; i++) {
    Argument argument = parse_argument(texts[i]);
    switch (argument.form) {
      case switch_form:
        terrain->around_gaps = true;
        break;
      case sink_form:
        sinks[sink_count] = cell_at(terrain, argument.sink);
        if (sinks[sink_count] == outside_grid) quit(texts[i], "that sink is outside the grid");
        sink_count++;
        break;
      case culvert_form:
        // An end that's outside the grid is left for the library to refuse, so that it names the first bad culvert.
        culverts[culvert_count] = (drainage_Culvert){cell_at(terrain, argument.inlet), cell_at(terrain, argument.exit)};
        culvert_texts[culvert_count++] = texts[i];
        break;
      case no_form:
        quit(texts[i], strchr(texts[i], ':') ? "a culvert is written as ROW,COLUMN:ROW,COLUMN"
                                             : "a sink is written as ROW,COLUMN");
    }
  }

  terrain->sinks = (drainage_U32Slice){sinks, sink_count};
  terrain->culverts = (drainage_CulvertSlice){culverts, culvert_count};
  return culvert_texts;
}

// ---- Calling the library ----

typedef struct { size_t size; float *filled; uint8_t *flows; uint32_t *counts, *outlets; } Grids;

static Grids allocate_grids(size_t size) {
  return (Grids){size, allocate(size, sizeof(float)), allocate(size, sizeof(uint8_t)),
                 allocate(size, sizeof(uint32_t)), allocate(size, sizeof(uint32_t))};
}

static drainage_NothingOrProblem drain(const drainage_Terrain *terrain, const Grids *grids) {
  size_t size = grids->size;
  return drainage_drain(
      terrain, (drainage_MutableF32Slice){grids->filled, size}, (drainage_MutableBytes){grids->flows, size},
      (drainage_MutableU32Slice){grids->counts, size}, (drainage_MutableU32Slice){grids->outlets, size});
}

// Returns the argument that a refusal is about.
static const char *blamed(const drainage_Problem *problem, const char *path, const char **culvert_texts) {
  switch (problem->kind) {
    case drainage_Problem_culvert_outside_grid: return culvert_texts[problem->culvert_outside_grid];
    case drainage_Problem_culvert_without_data: return culvert_texts[problem->culvert_without_data];
    case drainage_Problem_culvert_to_itself: return culvert_texts[problem->culvert_to_itself];
    case drainage_Problem_culvert_with_second_exit: return culvert_texts[problem->culvert_with_second_exit];
    default: return path;
  }
}

static _Noreturn void quit_refused(const drainage_Problem *problem, const char *path, const char **culvert_texts) {
  // The message has no zero byte at its end, so it's printed by its size.
  drainage_Str message = drainage_Problem_message(problem);
  fprintf(stderr, "drain_asc: %s: %.*s\n", blamed(problem, path, culvert_texts), (int)message.size, message.data);
  exit(1);
}

// ---- Writing the answers ----

typedef enum { filled_layer, flows_layer, counts_layer, outlets_layer, layer_count } Layer;

static void write_layer(const char *prefix, Layer layer, const Header *header, const Grids *grids) {
  static const char *const names[] = {"filled", "flows", "counts", "outlets"};
  char *path = allocate(strlen(prefix) + sizeof "_outlets.asc", 1);
  sprintf(path, "%s_%s.asc", prefix, names[layer]);
  FILE *file = fopen(path, "w");
  if (!file) quit(path, strerror(errno));

  float no_data = layer == filled_layer ? header->no_data : -1;
  fprintf(file, "ncols %" PRId64 "\nnrows %" PRId64 "\n", header->width, header->height);
  fprintf(file, "%s %.17g\n%s %.17g\n", header->x_key, header->x, header->y_key, header->y);
  fprintf(file, "cellsize %.17g\nNODATA_value %.9g\n", header->cell_size, no_data);

  for (size_t cell = 0; cell < grids->size; cell++) {
    uint8_t flow = grids->flows[cell];
    if (flow == drainage_no_flow) fprintf(file, "%.9g", no_data);
    else if (layer == filled_layer) fprintf(file, "%.9g", grids->filled[cell]);
    // Esri's codes double with each turn clockwise from east, and an outlet is 0. They have none for a culvert.
    else if (layer == flows_layer && flow == drainage_into_culvert) fputs("256", file);
    else if (layer == flows_layer) fprintf(file, "%d", flow <= drainage_northeast ? 1 << flow : 0);
    else fprintf(file, "%" PRIu32, layer == counts_layer ? grids->counts[cell] : grids->outlets[cell]);
    fputc((cell + 1) % (size_t)header->width ? ' ' : '\n', file);
  }

  if (ferror(file) || fclose(file)) quit(path, strerror(errno));
  free(path);
}

static void print_totals(const drainage_Terrain *terrain, const Grids *grids) {
  size_t raised = 0, outlets = 0, drained = 0;
  for (size_t cell = 0; cell < grids->size; cell++) {
    raised += grids->filled[cell] > terrain->elevations.data[cell];
    if (grids->outlets[cell] == cell) outlets++, drained += grids->counts[cell];
  }

  printf("cells raised: %zu, outlets: %zu, cells drained: %zu\n", raised, outlets, drained);
}

static void print_culverts(const drainage_Terrain *terrain, const char **culvert_texts, const Grids *grids) {
  for (size_t i = 0; i < terrain->culverts.size; i++) {
    uint32_t inlet = terrain->culverts.data[i].inlet;
    bool is_taken = grids->flows[inlet] == drainage_into_culvert;
    printf("culvert %s drains %" PRIu32, culvert_texts[i], is_taken ? grids->counts[inlet] : 0);
    float ground = terrain->elevations.data[inlet], filled = grids->filled[inlet];
    if (filled > ground) printf(", inlet raised from %.9g to %.9g", ground, filled);
    putchar('\n');
  }
}

// ---- The job ----

int main(int argc, char **argv) {
  // A sink, a culvert or the switch in the prefix's place means that the prefix was forgotten.
  if (argc < 3 || parse_argument(argv[2]).form != no_form) {
    fputs("usage: drain_asc TERRAIN.asc OUTPUT_PREFIX [SINK | CULVERT | --around-gaps ...]\n"
          "A sink is ROW,COLUMN. A culvert is ROW,COLUMN:ROW,COLUMN, with its inlet first.\n"
          "--around-gaps sends water round the gaps that don't reach the border.\n", stderr);
    return 2;
  }

  const char *path = argv[1], *prefix = argv[2];
  Header header;
  drainage_Terrain terrain = read_terrain(path, &header);
  const char **culvert_texts = apply_arguments(&terrain, argv + 3, (size_t)argc - 3);

  Grids grids = allocate_grids(terrain.elevations.size);
  drainage_NothingOrProblem result = drain(&terrain, &grids);
  if (result.kind == drainage_NothingOrProblem_failed) quit_refused(&result.failed, path, culvert_texts);

  for (Layer layer = 0; layer < layer_count; layer++) write_layer(prefix, layer, &header, &grids);
  print_totals(&terrain, &grids);
  print_culverts(&terrain, culvert_texts, &grids);
  if (ferror(stdout) || fclose(stdout)) quit("standard output", strerror(errno));
  return 0;
}
