#include "rows.h"

#include <stdbool.h>
#include <string.h>
#include <strings.h>

enum { ID, EASTING, NORTHING, DESCRIPTION, COLUMN_COUNT };

static const int64_t foot = 1000000, max_feet = 1000000000;

static bool is_utf8(const char *text) {
  static const uint32_t smallest[] = {0, 0x80, 0x800, 0x10000};
  for (const unsigned char *at = (const unsigned char *)text; *at;) {
    uint32_t code = *at++;
    if (code < 0x80) continue;
    if (code < 0xc0 || code >= 0xf8) return false;

    int extra = code < 0xe0 ? 1 : code < 0xf0 ? 2 : 3;
    code &= 0x3f >> extra;
    for (int i = 0; i < extra; i++, at++) {
      if ((*at & 0xc0) != 0x80) return false;
      code = code << 6 | (*at & 0x3f);
    }
    if (code < smallest[extra] || code > 0x10ffff || (code >= 0xd800 && code < 0xe000)) return false;
  }
  return true;
}

// Splits a line into its cells, without their quotes or the spaces around them.
static const char *split_cells(char *at, char *cells[COLUMN_COUNT]) {
  for (int column = 0; column < COLUMN_COUNT; column++) {
    at += strspn(at, " \t");
    char *end = cells[column] = at;
    if (*at == '"') {
      for (at++; at[0] != '"' || at[1] == '"'; at++) {
        if (*at == '\0') return "a quote isn't closed";
        if (*at == '"') at++;
        *end++ = *at;
      }
      at += 1 + strspn(at + 1, " \t");
    } else {
      end = at += strcspn(at, ",");
      while (end > cells[column] && (end[-1] == ' ' || end[-1] == '\t')) end--;
    }

    if (*at != (column == COLUMN_COUNT - 1 ? '\0' : ',')) return "expected four cells";
    *end = '\0';
    at++;
  }
  return NULL;
}

static bool is_digit(char c) { return c >= '0' && c <= '9'; }

// Reads a decimal number of feet. Digits after the sixth place count for nothing.
static bool read_coordinate(const char *at, int64_t *coordinate) {
  bool is_negative = *at == '-';
  if (is_negative) at++;
  if (!is_digit(*at)) return false;

  int64_t feet = 0;
  for (; is_digit(*at); at++) {
    feet = feet * 10 + (*at - '0');
    if (feet > max_feet) return false;
  }

  int64_t length = feet * foot, place = foot;
  if (*at == '.') {
    for (at++; is_digit(*at); at++) length += (*at - '0') * (place /= 10);
  }
  *coordinate = is_negative ? -length : length;
  return *at == '\0' && length <= max_feet * foot;
}

const char *county_read_header(char *line) {
  static const char *const names[COLUMN_COUNT] = {"id", "easting", "northing", "description"};
  char *cells[COLUMN_COUNT];
  bool is_right = !split_cells(line, cells);
  for (int column = 0; is_right && column < COLUMN_COUNT; column++) {
    is_right = strcasecmp(cells[column], names[column]) == 0;
  }
  return is_right ? NULL : "expected the header id,easting,northing,description";
}

const char *county_read_row(char *line, county_monument *monument) {
  if (!is_utf8(line)) return "the line isn't UTF-8";

  char *cells[COLUMN_COUNT];
  const char *reason = split_cells(line, cells);
  if (reason) return reason;
  if (*cells[ID] == '\0') return "the id is empty";
  if (!read_coordinate(cells[EASTING], &monument->at.east) ||
      !read_coordinate(cells[NORTHING], &monument->at.north)) {
    return "a coordinate has to be a number of feet, within a billion of 0";
  }

  monument->id = cells[ID];
  monument->description = cells[DESCRIPTION];
  return NULL;
}
