// Splits a phrase or a description into the words that matter. This is private to the library.
#ifndef COUNTY_WORDS_H
#define COUNTY_WORDS_H

#include "text.h"

// The words that matter in a text, sorted, and each one once. Start with {0}.
typedef struct { county_word *items; size_t count, room; char *respelled; } county_words;

// Replaces the words with those of `text`. They point into that, or into its plain spelling if it has
// a sign such as ½ or ×. Returns false if memory runs out.
bool county_split(county_words *words, const char *text, size_t size);

void county_free_words(county_words *words);

#endif
