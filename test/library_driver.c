// Lets library.py call the county library directly. Each line of input gets one line of output:
//   load PATH                      "loaded", or "refused"
//   text xHEX                      the same, for a catalog whose bytes are in HEX
//   search EAST NORTH RADIUS xHEX  each candidate as ID:EAST:NORTH:SCORE, for the phrase in HEX
//   find xHEX                      the line of the monument with that id, or 0
#include <inttypes.h>
#include <stdio.h>
#include <stdlib.h>
#include <string.h>

#include "county.h"

static void print_candidate(const county_monument *monument, int score, void *catalog) {
  if (county_find(catalog, monument->id, strlen(monument->id)) != monument) abort();
  printf("%s:%" PRId64 ":%" PRId64 ":%d ", monument->id, monument->at.east, monument->at.north, score);
}

// The bytes have none to spare, so the sanitizer sees any read past their end.
static char *read_hex(const char *question, size_t *size) {
  const char *hex = strchr(question, 'x') + 1;
  *size = strlen(hex) / 2;
  char *bytes = malloc(*size);
  for (size_t i = 0; i < *size; i++) bytes[i] = strtol((char[]){hex[2 * i], hex[2 * i + 1], 0}, NULL, 16);
  return bytes;
}

static county_catalog *load(const char *question) {
  county_error error;
  if (strncmp(question, "load ", 5) == 0) return county_load(question + 5, &error);

  size_t size;
  char *text = read_hex(question + strlen("text "), &size);
  county_catalog *catalog = county_load_text(text, size, &error);
  free(text);
  return catalog;
}

static void find(county_catalog *catalog, const char *question) {
  size_t size;
  char *id = read_hex(question, &size);
  const county_monument *monument = county_find(catalog, id, size);
  printf("%zu", monument ? monument->line : 0);
  free(id);
}

static void search(county_catalog *catalog, const char *question) {
  county_point near;
  int64_t radius;
  if (sscanf(question, "%" SCNd64 "%" SCNd64 "%" SCNd64, &near.east, &near.north, &radius) != 3) abort();

  size_t size;
  char *phrase = read_hex(question, &size);
  if (!county_search(catalog, phrase, size, near, radius, print_candidate, catalog)) abort();
  free(phrase);
}

int main(void) {
  county_catalog *catalog = NULL;
  char *line = NULL;
  for (size_t room = 0; getline(&line, &room, stdin) > 0; putchar('\n')) {
    line[strcspn(line, "\n")] = '\0';
    if (strncmp(line, "load ", 5) == 0 || strncmp(line, "text ", 5) == 0) {
      county_free(catalog);
      catalog = load(line);
      fputs(catalog ? "loaded" : "refused", stdout);
    } else if (catalog && strncmp(line, "find ", 5) == 0) {
      find(catalog, line + 5);
    } else if (catalog) {
      search(catalog, line + strlen("search "));
    }
  }
  county_free(catalog);
  free(line);
}
