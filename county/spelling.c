#include "spelling.h"

#include <stdlib.h>

// A fraction's space parts it from the 1 of "1½". None grows to over three times its size.
typedef struct { char sign[4], plain[6]; } spelling;
static const spelling spellings[] = {
  {"¼", " 1/4"}, {"½", " 1/2"}, {"¾", " 3/4"}, {"⅐", " 1/7"}, {"⅑", " 1/9"}, {"⅒", " 1/10"},
  {"⅓", " 1/3"}, {"⅔", " 2/3"}, {"⅕", " 1/5"}, {"⅖", " 2/5"}, {"⅗", " 3/5"}, {"⅘", " 4/5"},
  {"⅙", " 1/6"}, {"⅚", " 5/6"}, {"⅛", " 1/8"}, {"⅜", " 3/8"}, {"⅝", " 5/8"}, {"⅞", " 7/8"},
  {"\u2010", "-"}, {"\u2011", "-"}, {"\u2012", "-"}, {"\u2013", "-"}, {"\u2014", "-"},
  {"×", "x"}, {"\u2044", "/"},
};

// Returns the spelling of the sign at `at`, or NULL. A slash has to be between figures.
static inline const spelling *spelling_at(const char *at, county_span text) {
  size_t left = text.end - at, size = *at == '\xe2' ? 3 : 2;
  if ((unsigned char)*at < 0xc2 || left < size) return NULL;
  const char sign[4] = {at[0], at[1], size == 3 ? at[2] : '\0'};
  for (const spelling *each = spellings; each < spellings + sizeof spellings / sizeof *each; each++) {
    if (memcmp(sign, each->sign, sizeof sign) != 0) continue;
    bool is_between_figures = at > text.start && is_digit(at[-1]) && left > size && is_digit(at[size]);
    return *each->plain != '/' || is_between_figures ? each : NULL;
  }
  return NULL;
}

static bool needs_respelling(county_span text) {
  for (const char *at = text.start; at < text.end; at++) {
    if ((unsigned char)*at >= 0x80 && spelling_at(at, text)) return true;
  }
  return false;
}

// Writes the text to `plain` in its plain spelling, and returns the size of that.
static size_t write_plain(county_span text, char *plain) {
  char *out = plain;
  for (const char *at = text.start; at < text.end;) {
    const spelling *found = spelling_at(at, text);
    if (!found) {
      *out++ = *at++;
      continue;
    }

    for (const char *byte = found->plain; *byte; byte++) *out++ = *byte;
    at += strlen(found->sign);

    // A fraction is parted from the word in "½pipe", but not from the mark in ½".
    if (*found->plain == ' ' && at < text.end && gap_size(at, text.end) == 0) *out++ = ' ';
  }
  return out - plain;
}

bool county_respell(county_span *text, char **buffer) {
  if (!needs_respelling(*text)) return true;
  char *plain = realloc(*buffer, 3 * (text->end - text->start));
  if (!plain) return false;
  *buffer = plain;
  *text = (county_span){plain, plain + write_plain(*text, plain)};
  return true;
}
