#include "measures.h"

// The units of length that a call may use, as in src/lengths.stet. Only feet can give a size too.
static const char *const foot_words[] = {"foot", "feet", "ft", NULL};
static const char *const survey_units[] = {
  "chain", "chains", "ch", "chs", "rod", "rods", "pole", "poles", "perch", "perches", "link",
  "links", "lk", "lks", NULL,
};

// One of these is feet, and two together are inches.
static const char *const foot_marks[] = {"'", "’", "′", NULL};

// The words and marks of a size, such as "24 inch", 1/2" or "4 by 4".
static const char *const inch_words[] = {"in", "inch", "inches", NULL};
static const char *const inch_marks[] = {"\"", "”", "“", "″", NULL};
static const char *const size_joins[] = {"by", "x", NULL};

// Returns the size of the space at `at`, or 0. The kinds are those of src/tokens.stet: a tab, and
// the plain, no-break and fixed-width spaces.
static size_t space_size(const char *at, const char *end) {
  if (*at == ' ' || *at == '\t') return 1;
  if (end - at >= 2 && memcmp(at, "\xc2\xa0", 2) == 0) return 2;
  if (end - at < 3 || memcmp(at, "\xe2\x80", 2) != 0) return 0;
  unsigned char last = at[2];
  return last <= 0x8a || last == 0xaf ? 3 : 0;
}

// Each skip_ function returns the end of what it names, or `at` if that doesn't come next.
static const char *skip_spaces_and(const char *at, const char *end, const char *signs) {
  while (at < end) {
    size_t size = *at != '\0' && strchr(signs, *at) ? 1 : space_size(at, end);
    if (size == 0) break;
    at += size;
  }
  return at;
}

static const char *skip_digits(const char *at, const char *end) {
  while (at < end && is_digit(*at)) at++;
  return at;
}

static const char *skip_fraction(const char *at, const char *end) {
  const char *slash = skip_digits(at, end);
  if (slash == at || slash == end || *slash != '/') return at;
  const char *after = skip_digits(slash + 1, end);
  return after > slash + 1 ? after : at;
}

// "15" or "1,320.5". A comma belongs to it only if it sets off thousands.
static const char *skip_decimal(const char *at, const char *end) {
  const char *after = skip_digits(at, end);
  if (after == at) return at;

  while (after < end && *after == ',' && skip_digits(after + 1, end) - after == 4) after += 4;
  return after < end && *after == '.' ? skip_digits(after + 1, end) : after;
}

// A decimal, "1/2" or "12 1/2".
static const char *skip_number(const char *at, const char *end) {
  const char *after = skip_fraction(at, end);
  if (after > at) return after;
  after = skip_decimal(at, end);
  if (after == at) return at;

  const char *fraction = skip_spaces_and(after, end, ".-");
  const char *after_fraction = skip_fraction(fraction, end);
  return after_fraction > fraction ? after_fraction : after;
}

// In UTF-8, 0xc2 begins signs such as ° and ±.
static bool is_digit_or_sign(char byte) { return is_digit(byte) || byte == '\xc2'; }

// A listed word and the space before it. A number or a sign may follow at once, as in "2rods5links"
// or "15 feet±".
static const char *skip_word(const char *at, const char *end, const char *const *list) {
  const char *start = skip_spaces_and(at, end, "."), *after = start;
  while (after < end && gap_size(after, end) == 0 && !is_digit_or_sign(*after)) after++;
  return is_one_of((county_word){.start = start, .size = after - start}, list) ? after : at;
}

static const char *skip_mark(const char *at, const char *end, const char *const *marks) {
  for (; at < end && *marks; marks++) {
    if (*at != **marks) continue;
    size_t size = strlen(*marks);
    if ((size_t)(end - at) >= size && memcmp(at, *marks, size) == 0) return at + size;
  }
  return at;
}

// Whether the "s" of "12's stone" comes next. In "15'S of an oak" it's south.
static bool is_possessive(const char *at, const char *end) {
  static const char *const of[] = {"of", NULL};
  if (at == end || (*at | 0x20) != 's') return false;
  return at + 1 == end || (gap_size(at + 1, end) > 0 && skip_word(at + 1, end, of) == at + 1);
}

static const char *skip_foot_mark(const char *at, const char *end) {
  const char *after = skip_mark(at, end, foot_marks);
  return after > at && skip_mark(after, end, foot_marks) == after && !is_possessive(after, end) ? after : at;
}

static const char *skip_inch_mark(const char *at, const char *end) {
  const char *first = skip_mark(at, end, foot_marks), *second = skip_mark(first, end, foot_marks);
  return second > first ? second : skip_mark(at, end, inch_marks);
}

static const char *skip_feet(const char *at, const char *end) {
  const char *mark_end = skip_foot_mark(at, end);
  if (mark_end > at) return mark_end;
  const char *start = skip_spaces_and(at, end, "-"), *after = skip_word(start, end, foot_words);
  return after > start ? after : at;
}

static const char *skip_inches(const char *at, const char *end, bool is_opening) {
  const char *mark_end = skip_inch_mark(at, end);
  if (mark_end > at) return mark_end;
  const char *start = skip_spaces_and(at, end, "-"), *after = skip_word(start, end, inch_words);

  // Once a name has begun, "in" needs its point, since "post 7 in concrete" gives no size.
  bool is_link = is((county_word){.start = start, .size = after - start}, "in") && !is_opening &&
                 (after == end || *after != '.');
  return after > start && !is_link ? after : at;
}

// Feet take in any inches that come next, as in "2 ft. 6 in." or 2'-6".
static const char *skip_size_unit(const char *at, const char *end, bool is_opening) {
  static const char *const and[] = {"and", NULL};
  const char *feet_end = skip_feet(at, end);
  if (feet_end == at) return skip_inches(at, end, is_opening);

  const char *and_end = skip_word(skip_spaces_and(feet_end, end, ".-"), end, and);
  const char *number = skip_spaces_and(and_end, end, ".-"), *number_end = skip_number(number, end);
  const char *inches_end = skip_inches(number_end, end, is_opening);
  return number_end > number && inches_end > number_end ? inches_end : feet_end;
}

// " by" or "-by-". It takes both hyphens, since the dash in "a 4x4—by 2 oaks" joins nothing.
static const char *skip_join(const char *at, const char *end) {
  const char *hyphen = skip_spaces_and(at, end, ".");
  if (hyphen == end || *hyphen != '-') return skip_word(at, end, size_joins);
  const char *after = skip_word(hyphen + 1, end, size_joins);
  return after > hyphen + 1 && after < end && *after == '-' ? after + 1 : at;
}

// Returns the end of the number at `at`, which comes after a size's "by" or "x". It leaves out the
// fraction in "4x4 1/2 chain", which is a distance. The one in "2 x 4 1/2 foot" stays in the size.
static const char *skip_joined_number(const char *at, const char *end) {
  const char *after = skip_number(at, end);
  bool has_whole = skip_fraction(at, end) == at;
  return has_whole && skip_word(after, end, survey_units) > after ? skip_decimal(at, end) : after;
}

const char *county_skip_size(const char *at, const char *end, bool is_opening) {
  if (at == end || !is_digit(*at)) return at;
  const char *number_end = skip_number(at, end), *size_end = skip_size_unit(number_end, end, is_opening);
  bool is_size = size_end > number_end || memchr(at, '/', number_end - at) != NULL;
  for (const char *join_end; (join_end = skip_join(size_end, end)) > size_end; is_size = true) {
    const char *number = skip_spaces_and(join_end, end, "");
    number_end = skip_joined_number(number, end);
    if (number_end == number) break;
    size_end = skip_size_unit(number_end, end, is_opening);
  }
  return is_size ? size_end : at;
}

static const char *skip_distance_unit(const char *at, const char *end) {
  const char *after = skip_foot_mark(at, end);
  if (after == at) after = skip_word(at, end, foot_words);
  return after > at ? after : skip_word(at, end, survey_units);
}

const char *county_skip_distance(const char *at, const char *end) {
  if (at == end || !is_digit(*at)) return at;
  const char *number_end = skip_number(at, end), *unit_end = skip_distance_unit(number_end, end);
  return unit_end > number_end ? unit_end : at;
}

county_distance county_next_distance(const char *at, const char *end) {
  while (at < end) {
    // This runs on every byte of every description in reach, so it rules most of them out first.
    if (!is_digit(*at)) {
      at++;
      continue;
    }

    const char *number_end = skip_number(at, end);
    if (skip_distance_unit(number_end, end) > number_end) return (county_distance){at, number_end};
    at = number_end;
  }
  return (county_distance){end, end};
}
