// Compares a phrase with a monument's description. This is private to the library.
#ifndef COUNTY_SCORE_H
#define COUNTY_SCORE_H

#include "words.h"

// Returns 0 unless the two names share more than half of the shorter one's words, and neither is
// just "point". Sizes are left out of that, unless a name is only a size. Otherwise it's the
// percentage of all their words that the two texts share, rounded up.
int county_score(const county_words *a, const county_words *b);

#endif
