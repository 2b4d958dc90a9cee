#include "county.h"

#include <errno.h>
#include <stdio.h>
#include <stdlib.h>
#include <string.h>

#include "rows.h"
#include "score.h"
#include "words.h"

struct county_catalog {
  char *text;  // The file's bytes, which the monuments point into.
  size_t text_size;
  uint64_t checksum;
  county_monument *monuments;  // From west to east.
  const county_monument **ranked;  // The same ones, in the order of their ids.
  size_t count;
};

static bool refuse(county_error *error, size_t line, const char *reason) {
  *error = (county_error){line, reason};
  return false;
}

// Reads the whole file, and puts a zero byte after it.
static bool read_text(county_catalog *catalog, FILE *file, county_error *error) {
  for (size_t room = 1 << 16;; room *= 2) {
    char *larger = realloc(catalog->text, room + 1);
    if (!larger) return refuse(error, 0, strerror(ENOMEM));
    catalog->text = larger;
    catalog->text_size += fread(larger + catalog->text_size, 1, room - catalog->text_size, file);
    larger[catalog->text_size] = '\0';
    if (ferror(file)) return refuse(error, 0, strerror(errno));
    if (feof(file)) return true;
  }
}

static uint64_t fnv1a(const char *bytes, size_t size) {
  uint64_t hash = 0xcbf29ce484222325;
  for (size_t i = 0; i < size; i++) hash = (hash ^ (unsigned char)bytes[i]) * 0x100000001b3;
  return hash;
}

static bool read_rows(county_catalog *catalog, county_error *error) {
  char *at = catalog->text, *text_end = at + catalog->text_size;
  size_t line_count = 1;
  for (const char *byte = at; byte < text_end; byte++) line_count += *byte == '\n';
  catalog->monuments = calloc(line_count, sizeof *catalog->monuments);
  if (!catalog->monuments) return refuse(error, 0, strerror(ENOMEM));

  if (strncmp(at, "\xef\xbb\xbf", 3) == 0) at += 3;  // Spreadsheets write this byte-order mark.
  for (size_t line = 1; line <= line_count; line++) {
    char *end = at + strcspn(at, "\n");
    if (end < text_end && *end == '\0') return refuse(error, line, "the line has a zero byte");
    *end = '\0';
    if (end > at && end[-1] == '\r') end[-1] = '\0';

    const char *reason = NULL;
    if (line == 1) {
      reason = county_read_header(at);
    } else if (at[strspn(at, " \t")] != '\0') {
      county_monument *monument = &catalog->monuments[catalog->count++];
      monument->line = line;
      reason = county_read_row(at, monument);
    }
    if (reason) return refuse(error, line, reason);
    at = end + 1;
  }
  return true;
}

static int by_id(const void *left, const void *right) {
  const county_monument *a = left, *b = right;
  int order = strcmp(a->id, b->id);
  return order ? order : (a->line > b->line) - (a->line < b->line);
}

static int by_easting(const void *left, const void *right) {
  const county_monument *a = left, *b = right;
  return a->at.east == b->at.east ? by_id(a, b) : a->at.east < b->at.east ? -1 : 1;
}

static bool check_ids(county_catalog *catalog, county_error *error) {
  county_monument *monuments = catalog->monuments;
  qsort(monuments, catalog->count, sizeof *monuments, by_id);
  for (size_t i = 1; i < catalog->count; i++) {
    if (strcmp(monuments[i - 1].id, monuments[i].id) == 0) {
      return refuse(error, monuments[i].line, "an earlier line has the same id");
    }
  }
  return true;
}

// Takes the monuments in the order of their ids, as check_ids leaves them.
static bool arrange(county_catalog *catalog, county_error *error) {
  county_monument *monuments = catalog->monuments;
  catalog->ranked = calloc(catalog->count + 1, sizeof *catalog->ranked);  // calloc(0) may be NULL.
  if (!catalog->ranked) return refuse(error, 0, strerror(ENOMEM));

  for (size_t i = 0; i < catalog->count; i++) monuments[i].rank = i;
  qsort(monuments, catalog->count, sizeof *monuments, by_easting);
  for (size_t i = 0; i < catalog->count; i++) catalog->ranked[monuments[i].rank] = &monuments[i];
  return true;
}

// Makes the monuments from the catalog's text.
static bool parse(county_catalog *catalog, county_error *error) {
  catalog->checksum = fnv1a(catalog->text, catalog->text_size);
  return read_rows(catalog, error) && check_ids(catalog, error) && arrange(catalog, error);
}

county_catalog *county_load(const char *path, county_error *error) {
  county_catalog *catalog = calloc(1, sizeof *catalog);
  FILE *file = catalog ? fopen(path, "rb") : NULL;
  bool is_read = file ? read_text(catalog, file, error) : refuse(error, 0, strerror(errno));
  if (file) fclose(file);
  if (is_read && parse(catalog, error)) return catalog;
  county_free(catalog);
  return NULL;
}

county_catalog *county_load_text(const char *text, size_t size, county_error *error) {
  county_catalog *catalog = calloc(1, sizeof *catalog);
  if (catalog && (catalog->text = calloc(size + 1, 1))) {
    memcpy(catalog->text, text, size);
    catalog->text_size = size;
    if (parse(catalog, error)) return catalog;
  } else {
    refuse(error, 0, strerror(ENOMEM));
  }
  county_free(catalog);
  return NULL;
}

void county_free(county_catalog *catalog) {
  if (!catalog) return;
  free(catalog->ranked);
  free(catalog->monuments);
  free(catalog->text);
  free(catalog);
}

uint64_t county_checksum(const county_catalog *catalog) { return catalog->checksum; }

const county_monument *county_find(const county_catalog *catalog, const char *id, size_t id_size) {
  size_t low = 0, high = catalog->count;
  while (low < high) {
    size_t middle = low + (high - low) / 2;
    const county_monument *monument = catalog->ranked[middle];

    // This is strcmp's order, for an id that needn't end in a zero byte and may have one inside.
    size_t size = strlen(monument->id);
    int order = memcmp(monument->id, id, size < id_size ? size : id_size);
    if (order == 0 && size == id_size) return monument;
    if (order ? order < 0 : size < id_size) low = middle + 1; else high = middle;
  }
  return NULL;
}

static size_t count_west_of(const county_catalog *catalog, int64_t east) {
  size_t low = 0, high = catalog->count;
  while (low < high) {
    size_t middle = low + (high - low) / 2;
    if (catalog->monuments[middle].at.east < east) low = middle + 1; else high = middle;
  }
  return low;
}

static __int128 square(int64_t n) { return (__int128)n * n; }

bool county_search(const county_catalog *catalog, const char *phrase, size_t phrase_size,
                   county_point near, int64_t radius, county_visitor *visit, void *context) {
  county_words wanted = {0}, described = {0};
  bool has_memory = county_split(&wanted, phrase, phrase_size);
  size_t end = count_west_of(catalog, near.east + radius + 1);
  for (size_t i = count_west_of(catalog, near.east - radius); has_memory && i < end; i++) {
    const county_monument *monument = &catalog->monuments[i];
    county_point at = monument->at;
    if (square(at.east - near.east) + square(at.north - near.north) > square(radius)) continue;

    has_memory = county_split(&described, monument->description, strlen(monument->description));
    int score = has_memory ? county_score(&wanted, &described) : 0;
    if (score > 0) visit(monument, score, context);
  }
  county_free_words(&wanted);
  county_free_words(&described);
  return has_memory;
}
