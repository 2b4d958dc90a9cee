// Compares a phrase with a monument's description. This is private to the library.
#ifndef COUNTY_WORDS_H
#define COUNTY_WORDS_H

#include <stdbool.h>
#include <stddef.h>

// A text's name is its first words, which say what the monument is: "white oak" in "a white oak on
// the bank" or "a white oak 2 rods west of a stone". The rest only say where or how it stands.
typedef struct {
  const char *start;
  size_t size;
  bool ends_in_y;  // That "y", or a plural's "ies", comes after the `size` bytes.
  bool is_in_name;
  bool is_in_kind;  // It's in the name, other than as part of a size such as "24 inch".
} county_word;

// The words that matter in a text, sorted, and each one once. Start with {0}.
typedef struct { county_word *items; size_t count, room; char *respelled; } county_words;

// Replaces the words with those of `text`. They point into that, or into its plain spelling if it has
// a sign such as ½ or ×. Returns false if memory runs out.
bool county_split(county_words *words, const char *text, size_t size);

void county_free_words(county_words *words);

// Returns 0 unless the two names share more than half of the shorter one's words, and neither is
// just "point". Sizes are left out of that, unless a name is only a size. Otherwise it's the
// percentage of all their words that the two texts share, rounded up.
int county_score(const county_words *a, const county_words *b);

#endif
