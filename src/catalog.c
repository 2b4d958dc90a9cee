// Answers catalog.stet's port with the county library.
// files: county
// cc: -Icounty county/county.c county/rows.c county/words.c county/spelling.c county/forms.c
// cc: county/measures.c county/names.c county/score.c
#include <errno.h>
#include <fcntl.h>
#include <stdlib.h>
#include <unistd.h>
#include "county.h"
#include "stet.h"

// A Catalog is the library's own pointer, under the name that Stet knows it by.
static county_catalog *library(Catalog *self) { return (county_catalog *)self; }

static Monument to_monument(const county_monument *monument) {
  return (Monument){
    .id = stet_string(monument->id),
    .description = stet_string(monument->description),
    .at = {.east = monument->at.east, .north = monument->at.north},
  };
}

static StetOutcome refusal(county_error error) {
  return error.line ? stet_fail("line %zu: %s", error.line, error.reason) : stet_fail("%s", error.reason);
}

// The sandbox lets a process open only the file that had this name when the process started.
static bool is_barred_by_sandbox(const char *path) {
  int file = open(path, O_RDONLY);
  if (file >= 0) close(file);
  return file < 0 && errno == EACCES && access(path, R_OK) == 0;
}

static StetOutcome catalog_Catalog_open(Text file, StetOutcome ok(Catalog *result)) {
  // The file has been put back since a reload failed. End this process, to get one that may read it.
  if (is_barred_by_sandbox(file.data)) _exit(1);

  county_error error;
  county_catalog *catalog = county_load(file.data, &error);
  return catalog ? ok((Catalog *)catalog) : refusal(error);
}

static StetOutcome catalog_Catalog_of_csv(Text csv, StetOutcome ok(Catalog *result)) {
  county_error error;
  county_catalog *catalog = county_load_text(csv.data, csv.size, &error);
  return catalog ? ok((Catalog *)catalog) : refusal(error);
}

static void catalog_free_Catalog(Catalog *self) { county_free(library(self)); }

static uint64_t catalog_Catalog_checksum(Catalog *self) { return county_checksum(library(self)); }

static MonumentOrNone catalog_Catalog_find(Catalog *self, Text id) {
  const county_monument *monument = county_find(library(self), id.data, id.size);
  if (!monument) return (MonumentOrNone){.is_some = false};
  return (MonumentOrNone){.is_some = true, .value = to_monument(monument)};
}

static void add_candidate(const county_monument *monument, int score, void *context) {
  CandidateList *candidates = context;
  stet_push(candidates, (Candidate){.monument = to_monument(monument), .score = {.is_some = true, .value = score}});
}

static CandidateList catalog_Catalog_search(Catalog *self, Text phrase, Point near, int64_t radius) {
  CandidateList candidates = {0};
  county_point center = {.east = near.east, .north = near.north};

  // A partial list could hide a rival, so running out of memory is a crash.
  if (!county_search(library(self), phrase.data, phrase.size, center, radius, add_candidate, &candidates)) abort();
  return candidates;
}
