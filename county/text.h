// What counts as a word in a phrase or a description. This is private to the library, and is inline
// because it runs on every description that a search reaches.
#ifndef COUNTY_TEXT_H
#define COUNTY_TEXT_H

#include <stdbool.h>
#include <stddef.h>
#include <string.h>

typedef struct { const char *start, *end; } county_span;

typedef struct {
  const char *start;
  size_t size;
  bool ends_in_y;  // That "y", or a plural's "ies", comes after the `size` bytes.
  bool is_in_name;  // names.h says what a name is.
  bool is_in_kind;  // It's in the name, other than as part of a size such as "24 inch".
} county_word;

static inline bool is_digit(char byte) { return byte >= '0' && byte <= '9'; }

// Returns how many bytes at `at` come between words, which is 0 for a letter or a digit. Outside
// ASCII, all is a letter but the no-break space and the block of dashes and curly quotes.
static inline size_t gap_size(const char *at, const char *end) {
  unsigned char byte = *at;
  if (byte < 0x80) return !is_digit(byte) && ((byte | 0x20) < 'a' || (byte | 0x20) > 'z');
  if (end - at >= 2 && memcmp(at, "\xc2\xa0", 2) == 0) return 2;
  if (end - at >= 3 && memcmp(at, "\xe2\x80", 2) == 0) return 3;
  return 0;
}

// The word is empty if a space or a mark is at `at`.
static inline county_word word_at(const char *at, const char *end) {
  const char *after = at;
  while (after < end && gap_size(after, end) == 0) after++;
  return (county_word){.start = at, .size = after - at};
}

// Whether these `size` bytes are `letters`, in either case. Those are from a to z.
static inline bool spells(const char *at, size_t size, const char *letters) {
  size_t same = 0;
  while (same < size && (at[same] | 0x20) == letters[same]) same++;
  return same == size && letters[same] == '\0';
}

// The first letter rules out most words, so that's looked at first.
static inline bool is(county_word word, const char *letters) {
  if (word.size == 0 || word.ends_in_y) return false;
  return (*word.start | 0x20) == *letters && spells(word.start, word.size, letters);
}

static inline bool is_one_of(county_word word, const char *const *list) {
  if (word.size == 0) return false;
  while (*list && !is(word, *list)) list++;
  return *list != NULL;
}

#endif
