// Answers catalog.stet's port with the county library.
// files: county
// cc: -Icounty county/county.c county/rows.c county/words.c
#include <errno.h>
#include <stdlib.h>
#include <unistd.h>
#include "county.h"
#include "stet.h"

// A Catalog is the library's own pointer, under the name that Stet knows it by.
static county_catalog *library(Catalog *self) { return (county_catalog *)self; }

static Monument to_monument(const county_monument *monument) {
  return (Monument){
    .id = stet_string(monument->id),
    .description = stet_string(monument->description),
    .at = {.east = monument->at.east, .north = monument->at.north},
  };
}

static StetOutcome catalog_Catalog_open(Text file, StetOutcome ok(Catalog *result)) {
  // Main has seen the file, so if it's missing, this is a reload after a crash. A process that
  // starts without its file isn't allowed to read it later, so end this one to get a new one.
  if (access(file.data, F_OK) != 0 && errno == ENOENT) _exit(1);

  county_error error;
  county_catalog *catalog = county_load(file.data, &error);
  if (catalog) return ok((Catalog *)catalog);
  return error.line ? stet_fail("line %zu: %s", error.line, error.reason) : stet_fail("%s", error.reason);
}

static void catalog_free_Catalog(Catalog *self) { county_free(library(self)); }

static uint64_t catalog_Catalog_checksum(Catalog *self) { return county_checksum(library(self)); }

static MonumentOrNone catalog_Catalog_find(Catalog *self, Text id) {
  const county_monument *monument = county_find(library(self), id.data, id.size);
  if (!monument) return (MonumentOrNone){.is_some = false};
  return (MonumentOrNone){.is_some = true, .value = to_monument(monument)};
}

static void add_candidate(const county_monument *monument, int score, void *context) {
  CandidateList *candidates = context;
  stet_push(candidates, (Candidate){.monument = to_monument(monument), .score = score});
}

static CandidateList catalog_Catalog_search(Catalog *self, Text phrase, Point near, int64_t radius) {
  CandidateList candidates = {0};
  county_point center = {.east = near.east, .north = near.north};

  // A partial list could hide a rival, so running out of memory is a crash.
  if (!county_search(library(self), phrase.data, phrase.size, center, radius, add_candidate, &candidates)) abort();
  return candidates;
}
