// Respells a word processor's fractions, dashes and times signs, so that the rest of the library
// knows only their plain forms. This is private to the library.
#ifndef COUNTY_SPELLING_H
#define COUNTY_SPELLING_H

#include "text.h"

// If the text has such a sign, this writes its plain spelling to `*buffer`, which it reallocates,
// and points the text at that. Returns false if memory runs out.
bool county_respell(county_span *text, char **buffer);

#endif
