// Tells when two words are the same, whatever their case, plurals and synonyms. This is private to
// the library.
#ifndef COUNTY_FORMS_H
#define COUNTY_FORMS_H

#include "text.h"

// Makes "Rocks" and "stone" the same word, and "hickories" and "hickory".
void county_put_in_usual_form(county_word *word);

// Orders two county_words, as qsort needs. Those that differ only in case are equal.
int county_compare_words(const void *left, const void *right);

#endif
