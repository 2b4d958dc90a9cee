// Reads the lines of a catalog's file. This is private to the library.
#ifndef COUNTY_ROWS_H
#define COUNTY_ROWS_H

#include "county.h"

// These take one line without its ending, and split it in place. They return NULL, or else what's
// wrong with it.
const char *county_read_header(char *line);
const char *county_read_row(char *line, county_monument *monument);

#endif
