// What counts as a word in a phrase or a description. This is private to the library, and is inline
// because it runs on every description that a search reaches.
#ifndef COUNTY_TEXT_H
#define COUNTY_TEXT_H

#include <stdbool.h>
#include <stddef.h>
#include <string.h>
#include <strings.h>

typedef struct { const char *start, *end; } county_span;

typedef struct {
  const char *start;
  size_t size;
  bool ends_in_y;  // That "y", or a plural's "ies", comes after the `size` bytes.
  bool is_in_name;
  bool is_in_kind;  // It's in the name, other than as part of a size such as "24 inch".
} county_word;

static inline bool is_digit(char byte) { return byte >= '0' && byte <= '9'; }

// Returns how many bytes at `at` come between words, which is 0 for a letter or a digit. Outside
// ASCII, all is a letter but the no-break space and the block of dashes and curly quotes.
static inline size_t gap_size(const char *at, const char *end) {
  unsigned char byte = *at;
  if (byte < 0x80) return !is_digit(byte) && ((byte | 0x20) < 'a' || (byte | 0x20) > 'z');
  if (end - at >= 2 && memcmp(at, "\xc2\xa0", 2) == 0) return 2;
  if (end - at >= 3 && memcmp(at, "\xe2\x80", 2) == 0) return 3;
  return 0;
}

// `text` is in lower case. Its first letter rules out most words, so that's looked at first.
static inline bool is(county_word word, const char *text) {
  if (word.size == 0 || (*word.start | 0x20) != *text || word.ends_in_y) return false;
  return word.size == strlen(text) && strncasecmp(word.start, text, word.size) == 0;
}

static inline bool is_one_of(county_word word, const char *const *list) {
  while (*list && !is(word, *list)) list++;
  return *list != NULL;
}

#endif
