#include "county.h"

#include <errno.h>
#include <stdbool.h>
#include <stdio.h>
#include <stdlib.h>
#include <string.h>

#include "rows.h"

struct county_catalog {
  char *text;  // The file's bytes, which the monuments point into.
  size_t text_size;
  county_monument *monuments;
  size_t count;
};

static bool refuse(county_error *error, size_t line, const char *reason) {
  *error = (county_error){line, reason};
  return false;
}

// Reads the whole file, and puts a zero byte after it.
static bool read_text(county_catalog *catalog, FILE *file, county_error *error) {
  for (size_t room = 1 << 16;; room *= 2) {
    char *larger = realloc(catalog->text, room + 1);
    if (!larger) return refuse(error, 0, strerror(ENOMEM));
    catalog->text = larger;
    catalog->text_size += fread(larger + catalog->text_size, 1, room - catalog->text_size, file);
    larger[catalog->text_size] = '\0';
    if (ferror(file)) return refuse(error, 0, strerror(errno));
    if (feof(file)) return true;
  }
}

static bool read_rows(county_catalog *catalog, county_error *error) {
  char *at = catalog->text, *text_end = at + catalog->text_size;
  size_t line_count = 1;
  for (const char *byte = at; byte < text_end; byte++) line_count += *byte == '\n';
  catalog->monuments = calloc(line_count, sizeof *catalog->monuments);
  if (!catalog->monuments) return refuse(error, 0, strerror(ENOMEM));

  if (strncmp(at, "\xef\xbb\xbf", 3) == 0) at += 3;  // Spreadsheets write this byte-order mark.
  for (size_t line = 1; line <= line_count; line++) {
    char *end = at + strcspn(at, "\n");
    if (end < text_end && *end == '\0') return refuse(error, line, "the line has a zero byte");
    *end = '\0';
    if (end > at && end[-1] == '\r') end[-1] = '\0';

    const char *reason = NULL;
    if (line == 1) {
      reason = county_read_header(at);
    } else if (at[strspn(at, " \t")] != '\0') {
      county_monument *monument = &catalog->monuments[catalog->count++];
      monument->line = line;
      reason = county_read_row(at, monument);
    }
    if (reason) return refuse(error, line, reason);
    at = end + 1;
  }
  return true;
}

static int by_id(const void *left, const void *right) {
  const county_monument *a = left, *b = right;
  int order = strcmp(a->id, b->id);
  return order ? order : (a->line > b->line) - (a->line < b->line);
}

static bool check_ids(county_catalog *catalog, county_error *error) {
  county_monument *monuments = catalog->monuments;
  qsort(monuments, catalog->count, sizeof *monuments, by_id);
  for (size_t i = 1; i < catalog->count; i++) {
    if (strcmp(monuments[i - 1].id, monuments[i].id) == 0) {
      return refuse(error, monuments[i].line, "an earlier line has the same id");
    }
  }
  return true;
}

county_catalog *county_load(const char *path, county_error *error) {
  county_catalog *catalog = calloc(1, sizeof *catalog);
  FILE *file = catalog ? fopen(path, "rb") : NULL;
  bool is_read = file ? read_text(catalog, file, error) : refuse(error, 0, strerror(errno));
  if (file) fclose(file);
  if (!is_read || !read_rows(catalog, error) || !check_ids(catalog, error)) {
    county_free(catalog);
    return NULL;
  }
  return catalog;
}

void county_free(county_catalog *catalog) {
  if (!catalog) return;
  free(catalog->monuments);
  free(catalog->text);
  free(catalog);
}

const county_monument *county_find(const county_catalog *catalog, const char *id, size_t id_size) {
  for (size_t i = 0; i < catalog->count; i++) {
    const county_monument *monument = &catalog->monuments[i];
    if (strlen(monument->id) == id_size && memcmp(monument->id, id, id_size) == 0) return monument;
  }
  return NULL;
}
