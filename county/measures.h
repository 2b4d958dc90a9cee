// Recognizes the sizes and distances in a respelled text. This is private to the library.
#ifndef COUNTY_MEASURES_H
#define COUNTY_MEASURES_H

#include "text.h"

// Returns the end of a size such as "2 in.", "24-inch", "5/8", "4x4" or "2 ft by 3 ft", or `at` if
// none starts there. The number in "post 7" is no size. `is_opening` is whether it opens a name.
const char *county_skip_size(const char *at, const char *end, bool is_opening);

// A distance is a number that has a unit or a foot mark after it. Returns `at` if none starts there.
const char *county_skip_distance(const char *at, const char *end);

typedef struct { const char *start, *number_end; } county_distance;

// If there's none, the result is empty and at `end`.
county_distance county_next_distance(const char *at, const char *end);

#endif
