// The county's catalog of monuments, held in memory. A catalog never changes once it's loaded, so
// any number of threads may read it.
#ifndef COUNTY_H
#define COUNTY_H

#include <stdbool.h>
#include <stddef.h>
#include <stdint.h>

// Coordinates are in millionths of a foot, and within a billion feet of the grid's origin.
typedef struct { int64_t east, north; } county_point;

// Its strings are UTF-8, and last as long as its catalog.
typedef struct {
  const char *id, *description;
  county_point at;
  size_t line;
  size_t rank;  // Its place in the order of the ids.
} county_monument;

typedef struct county_catalog county_catalog;

// `line` is 0 if the fault isn't in any one line.
typedef struct { size_t line; const char *reason; } county_error;

// Loads a CSV file whose columns are id, easting, northing and description. If any of it is
// malformed, this returns NULL and fills in `error`.
county_catalog *county_load(const char *path, county_error *error);

// The same, from a copy of what such a file would hold.
county_catalog *county_load_text(const char *text, size_t size, county_error *error);

void county_free(county_catalog *catalog);

// A checksum of the file as it was loaded, to tell whether two loads read the same catalog.
uint64_t county_checksum(const county_catalog *catalog);

// Returns NULL if no monument has this id.
const county_monument *county_find(const county_catalog *catalog, const char *id, size_t id_size);

typedef void county_visitor(const county_monument *monument, int score, void *context);

// Calls `visit` with every monument within `radius` of `near` whose description fits the phrase,
// from west to east, and with a score from 1 to 100. The radius is in millionths of a foot, from 0
// to 2^60. Returns false if memory ran out, in which case some may have been missed.
bool county_search(const county_catalog *catalog, const char *phrase, size_t phrase_size,
                   county_point near, int64_t radius, county_visitor *visit, void *context);

#endif
