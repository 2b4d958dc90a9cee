// Says where a monument's name ends in a respelled text. This is private to the library.
//
// The name is the text's first words, which say what the monument is: "white oak" in "a white oak on
// the bank" or "a white oak 2 rods west of a stone". The rest only say where or how it stands.
#ifndef COUNTY_NAMES_H
#define COUNTY_NAMES_H

#include "text.h"

// Whether it's a word such as "near" or "whence", which is never part of a name.
bool county_is_ending_word(county_word word);

// Takes the words that matter in a text, as they're written and in order. Sets `is_in_name` and
// `is_in_kind` on those that make up its name.
void county_mark_name(county_word *words, size_t count, const char *end);

#endif
