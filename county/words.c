#include "words.h"

#include <ctype.h>
#include <stdlib.h>
#include <string.h>
#include <strings.h>

// These tell nothing apart, since what's small and new in a deed may be large and old by now, and
// what one surveyor set another found. The "s" is what's left of "Miller's".
static const char *const fillers[] = {
  "a", "an", "the", "of", "and", "s", "said", "certain", "old", "ancient", "new", "large", "big",
  "small", "little", "found", "set", "marked", NULL,
};

// Each of these ends a name.
static const char *const links[] = {
  "at", "on", "in", "by", "near", "beside", "along", "under", "from", "with", "being", "standing",
  "which", "where", "whence", NULL,
};

// The units of length that a call may use, as in src/lengths.stet. Only feet can give a size too.
static const char *const foot_words[] = {"foot", "feet", "ft", NULL};
static const char *const survey_units[] = {
  "chain", "chains", "ch", "chs", "rod", "rods", "pole", "poles", "perch", "perches", "link",
  "links", "lk", "lks", NULL,
};

// One of these is feet, and two together are inches.
static const char *const foot_marks[] = {"'", "’", "′", NULL};

// The words and marks of a size, such as "24 inch", 1/2" or "4 by 4".
static const char *const inch_words[] = {"in", "inch", "inches", NULL};
static const char *const inch_marks[] = {"\"", "”", "“", "″", NULL};
static const char *const size_joins[] = {"by", "x", NULL};

// A text is respelled by these before it's read, so the rest of this file knows only the plain
// forms. A fraction's space parts it from the 1 of "1½". None grows to over three times its size.
typedef struct { char sign[4], plain[6]; } spelling;
static const spelling spellings[] = {
  {"¼", " 1/4"}, {"½", " 1/2"}, {"¾", " 3/4"}, {"⅐", " 1/7"}, {"⅑", " 1/9"}, {"⅒", " 1/10"},
  {"⅓", " 1/3"}, {"⅔", " 2/3"}, {"⅕", " 1/5"}, {"⅖", " 2/5"}, {"⅗", " 3/5"}, {"⅘", " 4/5"},
  {"⅙", " 1/6"}, {"⅚", " 5/6"}, {"⅛", " 1/8"}, {"⅜", " 3/8"}, {"⅝", " 5/8"}, {"⅞", " 7/8"},
  {"\u2010", "-"}, {"\u2011", "-"}, {"\u2012", "-"}, {"\u2013", "-"}, {"\u2014", "-"},
  {"×", "x"}, {"\u2044", "/"},
};

static const char *const synonyms[][2] = {
  {"rock", "stone"}, {"heap", "pile"}, {"cairn", "pile"}, {"mound", "pile"}, {"rod", "pin"},
};

// `text` is in lower case. Its first letter rules out most words, so that's looked at first.
static inline bool is(county_word word, const char *text) {
  if (word.size == 0 || (*word.start | 0x20) != *text || word.ends_in_y) return false;
  return word.size == strlen(text) && strncasecmp(word.start, text, word.size) == 0;
}

static bool is_one_of(county_word word, const char *const *list) {
  while (*list && !is(word, *list)) list++;
  return *list != NULL;
}

static inline bool ends_with(county_word word, const char *end) {
  size_t size = strlen(end);
  return word.size > size && strncasecmp(word.start + word.size - size, end, size) == 0;
}

static bool ends_with_one_of(county_word word, const char *const *list) {
  while (*list && !ends_with(word, *list)) list++;
  return *list != NULL;
}

static county_word without_s(county_word word) {
  word.size -= ends_with(word, "s") && !ends_with(word, "ss");
  return word;
}

// Nothing shows whether the "e" of "birches" or "niches" is the plural's, so it's taken off both,
// and off "niche". A short word keeps it after a vowel, so that "toe" isn't "to", nor "nose" "no".
static county_word without_plural(county_word word) {
  static const char *const always[] = {"che", "she", "sse", "xe", "ze", NULL};
  static const char *const if_long[] = {"oe", "ase", "ise", "ose", "use", NULL};
  word = without_s(word);
  if (!ends_with(word, "e")) return word;
  word.size -= ends_with_one_of(word, always) || (word.size > 4 && ends_with_one_of(word, if_long));
  return without_s(word);  // "Cactuses" ends up as "cactus" does.
}

// Makes "Rocks" and "stone" the same word, and "hickories" and "hickory".
static county_word usual_form(county_word word) {
  word = without_plural(word);
  for (size_t i = 0; i < sizeof synonyms / sizeof *synonyms; i++) {
    const char *usual = synonyms[i][1];
    if (is(word, synonyms[i][0])) return (county_word){.start = usual, .size = strlen(usual)};
  }

  size_t y_size = ends_with(word, "ie") ? 2 : ends_with(word, "y") ? 1 : 0;
  word.ends_in_y = y_size > 0;
  word.size -= y_size;
  return word;
}

static bool is_digit(char byte) { return byte >= '0' && byte <= '9'; }

// Returns how many bytes at `at` come between words, which is 0 for a letter or a digit. Outside
// ASCII, all is a letter but the no-break space and the block of dashes and curly quotes.
static inline size_t gap_size(const char *at, const char *end) {
  unsigned char byte = *at;
  if (byte < 0x80) return !is_digit(byte) && ((byte | 0x20) < 'a' || (byte | 0x20) > 'z');
  if (end - at >= 2 && memcmp(at, "\xc2\xa0", 2) == 0) return 2;
  if (end - at >= 3 && memcmp(at, "\xe2\x80", 2) == 0) return 3;
  return 0;
}

// Returns the size of the space at `at`, or 0. The kinds are those of src/tokens.stet: a tab, and
// the plain, no-break and fixed-width spaces.
static size_t space_size(const char *at, const char *end) {
  if (*at == ' ' || *at == '\t') return 1;
  if (end - at >= 2 && memcmp(at, "\xc2\xa0", 2) == 0) return 2;
  if (end - at < 3 || memcmp(at, "\xe2\x80", 2) != 0) return 0;
  unsigned char last = at[2];
  return last <= 0x8a || last == 0xaf ? 3 : 0;
}

// Each skip_ function returns the end of what it names, or `at` if that doesn't come next.
static const char *skip_spaces_and(const char *at, const char *end, const char *signs) {
  while (at < end) {
    size_t size = *at != '\0' && strchr(signs, *at) ? 1 : space_size(at, end);
    if (size == 0) break;
    at += size;
  }
  return at;
}

static const char *skip_digits(const char *at, const char *end) {
  while (at < end && is_digit(*at)) at++;
  return at;
}

static const char *skip_fraction(const char *at, const char *end) {
  const char *slash = skip_digits(at, end);
  if (slash == at || slash == end || *slash != '/') return at;
  const char *after = skip_digits(slash + 1, end);
  return after > slash + 1 ? after : at;
}

// "15" or "1,320.5". A comma belongs to it only if it sets off thousands.
static const char *skip_decimal(const char *at, const char *end) {
  const char *after = skip_digits(at, end);
  if (after == at) return at;

  while (after < end && *after == ',' && skip_digits(after + 1, end) - after == 4) after += 4;
  return after < end && *after == '.' ? skip_digits(after + 1, end) : after;
}

// A decimal, "1/2" or "12 1/2".
static const char *skip_number(const char *at, const char *end) {
  const char *after = skip_fraction(at, end);
  if (after > at) return after;
  after = skip_decimal(at, end);
  if (after == at) return at;

  const char *fraction = skip_spaces_and(after, end, ".-");
  const char *after_fraction = skip_fraction(fraction, end);
  return after_fraction > fraction ? after_fraction : after;
}

// In UTF-8, 0xc2 begins signs such as ° and ±.
static bool is_digit_or_sign(char byte) { return is_digit(byte) || byte == '\xc2'; }

// A listed word and the space before it. A number or a sign may follow at once, as in "2rods5links"
// or "15 feet±".
static const char *skip_word(const char *at, const char *end, const char *const *list) {
  const char *start = skip_spaces_and(at, end, "."), *after = start;
  while (after < end && gap_size(after, end) == 0 && !is_digit_or_sign(*after)) after++;
  return is_one_of((county_word){.start = start, .size = after - start}, list) ? after : at;
}

static const char *skip_mark(const char *at, const char *end, const char *const *marks) {
  for (; at < end && *marks; marks++) {
    if (*at != **marks) continue;
    size_t size = strlen(*marks);
    if ((size_t)(end - at) >= size && memcmp(at, *marks, size) == 0) return at + size;
  }
  return at;
}

// Whether the "s" of "12's stone" comes next. In "15'S of an oak" it's south.
static bool is_possessive(const char *at, const char *end) {
  static const char *const of[] = {"of", NULL};
  if (at == end || (*at | 0x20) != 's') return false;
  return at + 1 == end || (gap_size(at + 1, end) > 0 && skip_word(at + 1, end, of) == at + 1);
}

static const char *skip_foot_mark(const char *at, const char *end) {
  const char *after = skip_mark(at, end, foot_marks);
  return after > at && skip_mark(after, end, foot_marks) == after && !is_possessive(after, end) ? after : at;
}

static const char *skip_inch_mark(const char *at, const char *end) {
  const char *first = skip_mark(at, end, foot_marks), *second = skip_mark(first, end, foot_marks);
  return second > first ? second : skip_mark(at, end, inch_marks);
}

static const char *skip_feet(const char *at, const char *end) {
  const char *mark_end = skip_foot_mark(at, end);
  if (mark_end > at) return mark_end;
  const char *start = skip_spaces_and(at, end, "-"), *after = skip_word(start, end, foot_words);
  return after > start ? after : at;
}

static const char *skip_inches(const char *at, const char *end, bool is_opening) {
  const char *mark_end = skip_inch_mark(at, end);
  if (mark_end > at) return mark_end;
  const char *start = skip_spaces_and(at, end, "-"), *after = skip_word(start, end, inch_words);

  // Once a name has begun, "in" needs its point, since "post 7 in concrete" gives no size.
  bool is_link = is((county_word){.start = start, .size = after - start}, "in") && !is_opening &&
                 (after == end || *after != '.');
  return after > start && !is_link ? after : at;
}

// Feet take in any inches that come next, as in "2 ft. 6 in." or 2'-6".
static const char *skip_size_unit(const char *at, const char *end, bool is_opening) {
  static const char *const and[] = {"and", NULL};
  const char *feet_end = skip_feet(at, end);
  if (feet_end == at) return skip_inches(at, end, is_opening);

  const char *and_end = skip_word(skip_spaces_and(feet_end, end, ".-"), end, and);
  const char *number = skip_spaces_and(and_end, end, ".-"), *number_end = skip_number(number, end);
  const char *inches_end = skip_inches(number_end, end, is_opening);
  return number_end > number && inches_end > number_end ? inches_end : feet_end;
}

// " by" or "-by-". It takes both hyphens, since the dash in "a 4x4—by 2 oaks" joins nothing.
static const char *skip_join(const char *at, const char *end) {
  const char *hyphen = skip_spaces_and(at, end, ".");
  if (hyphen == end || *hyphen != '-') return skip_word(at, end, size_joins);
  const char *after = skip_word(hyphen + 1, end, size_joins);
  return after > hyphen + 1 && after < end && *after == '-' ? after + 1 : at;
}

// "2 in.", "24-inch", "5/8", "4x4" or "2 ft by 3 ft". The number in "post 7" is no size.
static const char *skip_size(const char *at, const char *end, bool is_opening) {
  const char *size_end = at;
  for (const char *start = at, *number_end; (number_end = skip_number(start, end)) > start;) {
    // The fraction in "4x4 1/2 chain" begins a distance.
    bool is_joined = start > at, has_whole = skip_fraction(start, end) == start;
    if (is_joined && has_whole && skip_word(number_end, end, survey_units) > number_end) {
      return skip_decimal(start, end);
    }

    const char *unit_end = skip_size_unit(number_end, end, is_opening);
    bool has_fraction = memchr(start, '/', number_end - start) != NULL;
    if (unit_end > number_end || has_fraction || is_joined) size_end = unit_end;
    const char *join_end = skip_join(unit_end, end);
    if (join_end == unit_end) break;
    start = skip_spaces_and(join_end, end, "");
  }
  return size_end;
}

typedef struct { const char *start, *end; } span;

// Finds the next number that has a unit or a foot mark after it. If there's none, the span is empty
// and at `end`.
static span next_distance(const char *at, const char *end) {
  while (at < end) {
    // This runs on every byte of every description in reach, so it rules most of them out first.
    const char *number_end = is_digit(*at) ? skip_number(at, end) : at;
    if (number_end == at) {
      at++;
      continue;
    }

    const char *unit_end = skip_foot_mark(number_end, end);
    if (unit_end == number_end) unit_end = skip_word(number_end, end, foot_words);
    if (unit_end == number_end) unit_end = skip_word(number_end, end, survey_units);
    if (unit_end > number_end) return (span){at, unit_end};
    at = number_end;
  }
  return (span){end, end};
}

// Covers the accented letters of Latin-1 and Latin Extended-A, such as Ñ and Œ.
static unsigned lower_accented(unsigned code) {
  if (code >= 0xc0 && code <= 0xde && code != 0xd7) return code + 0x20;
  if (code == 0x178) return 0xff;
  if ((code >= 0x139 && code <= 0x148) || (code >= 0x179 && code <= 0x17e)) return code + code % 2;
  return code >= 0x100 && code <= 0x177 && code != 0x130 ? code | 1 : code;
}

// Moves past a byte or an accented letter, and returns a number that's the same in either case.
static unsigned next_letter(county_word word, size_t *at) {
  unsigned char byte = word.start[(*at)++];
  if (byte < 0xc3 || byte > 0xc5 || *at == word.size) return tolower(byte);
  return 0x100 + lower_accented((byte & 0x1f) << 6 | (word.start[(*at)++] & 0x3f));
}

static int by_spelling(const void *left, const void *right) {
  const county_word *a = left, *b = right;
  if (a->size != b->size) return a->size < b->size ? -1 : 1;
  if (a->ends_in_y != b->ends_in_y) return a->ends_in_y - b->ends_in_y;
  for (size_t i = 0, j = 0; i < a->size;) {
    unsigned a_letter = next_letter(*a, &i), b_letter = next_letter(*b, &j);
    if (a_letter != b_letter) return a_letter < b_letter ? -1 : 1;
  }
  return 0;
}

static bool add(county_words *words, county_word word) {
  if (words->count == words->room) {
    size_t room = words->room * 2 + 16;
    county_word *larger = realloc(words->items, room * sizeof *larger);
    if (!larger) return false;
    words->items = larger;
    words->room = room;
  }
  words->items[words->count++] = word;
  return true;
}

static void sort_and_merge(county_words *words) {
  if (words->count == 0) return;
  qsort(words->items, words->count, sizeof *words->items, by_spelling);
  county_word *last = words->items;
  for (size_t i = 1; i < words->count; i++) {
    if (by_spelling(last, &words->items[i]) == 0) {
      last->is_in_name |= words->items[i].is_in_name;
      last->is_in_kind |= words->items[i].is_in_kind;
    } else {
      *++last = words->items[i];
    }
  }
  words->count = last - words->items + 1;
}

// Returns the spelling of the sign at `at`, or NULL. A slash has to be between figures.
static inline const spelling *spelling_at(const char *at, span text) {
  size_t left = text.end - at, size = *at == '\xe2' ? 3 : 2;
  if ((unsigned char)*at < 0xc2 || left < size) return NULL;
  const char sign[4] = {at[0], at[1], size == 3 ? at[2] : '\0'};
  for (const spelling *each = spellings; each < spellings + sizeof spellings / sizeof *each; each++) {
    if (memcmp(sign, each->sign, sizeof sign) != 0) continue;
    bool is_between_figures = at > text.start && is_digit(at[-1]) && left > size && is_digit(at[size]);
    return *each->plain != '/' || is_between_figures ? each : NULL;
  }
  return NULL;
}

static bool needs_respelling(span text) {
  for (const char *at = text.start; at < text.end; at++) {
    if ((unsigned char)*at >= 0x80 && spelling_at(at, text)) return true;
  }
  return false;
}

// Writes the text to `plain` in its plain spelling, and returns the size of that.
static size_t respell(span text, char *plain) {
  char *out = plain;
  for (const char *at = text.start; at < text.end;) {
    const spelling *found = spelling_at(at, text);
    if (!found) {
      *out++ = *at++;
      continue;
    }

    for (const char *byte = found->plain; *byte; byte++) *out++ = *byte;
    at += strlen(found->sign);

    // A fraction is parted from the word in "½pipe", but not from the mark in ½".
    if (*found->plain == ' ' && at < text.end && gap_size(at, text.end) == 0) *out++ = ' ';
  }
  return out - plain;
}

bool county_split(county_words *words, const char *text, size_t size) {
  span written = {text, text + size};
  if (needs_respelling(written)) {
    char *plain = realloc(words->respelled, 3 * size);
    if (!plain) return false;
    size = respell(written, plain);
    text = words->respelled = plain;
  }

  words->count = 0;
  bool is_in_name = true, has_kind = false;
  const char *end = text + size, *last_distance_end = text, *size_end = text, *opening_end = text;
  span distance = next_distance(text, end);
  for (const char *at = text; at < end;) {
    county_word word = {.start = at};
    while (at < end && gap_size(at, end) == 0) at++;
    word.size = at - word.start;

    bool is_opening = words->count == 0;
    if (is_in_name && word.start >= size_end && is_digit(*word.start)) {
      size_end = skip_size(word.start, end, is_opening);
    }
    bool is_size = word.start < size_end;

    // Where a size ends inside a number, as in "4x4 1/2 chain", the distance is only the rest.
    if (is_in_name && word.start >= distance.start && distance.start < size_end &&
        size_end < skip_number(distance.start, end)) {
      distance.start = size_end;
    }

    // A name can't end before it has a word, or inside a size that opens it.
    if (is_opening) opening_end = size_end;
    bool has_begun = !is_opening && word.start >= opening_end;
    if (is_in_name && word.start >= distance.start) {
      if (has_begun && distance.start >= opening_end) is_in_name = false;
      last_distance_end = distance.end;
      distance = next_distance(distance.end, end);
    }

    if (word.size == 0) {
      // The comma in "a 1,320 foot wall" is part of the distance.
      bool is_break = at >= last_distance_end && (*at == ',' || *at == ';' || *at == '(');
      if (has_begun && is_break) is_in_name = false;
      at += gap_size(at, end);
    } else if (is_one_of(word, links)) {
      if (has_begun) is_in_name = false;
    } else if (!is_one_of(word, fillers)) {
      word = usual_form(word);
      word.is_in_name = is_in_name;
      word.is_in_kind = is_in_name && !is_size;

      // An oak tree is an oak, but a 24 inch tree is a tree.
      bool is_implied = (has_kind || !is_in_name) && is(word, "tree");
      has_kind |= word.is_in_kind;
      if (!is_implied && !add(words, word)) return false;
    }
  }
  sort_and_merge(words);
  return true;
}

void county_free_words(county_words *words) {
  free(words->items);
  free(words->respelled);
}

static size_t count_words(const county_words *words, bool (*counts)(county_word)) {
  size_t count = 0;
  for (size_t i = 0; i < words->count; i++) count += counts(words->items[i]);
  return count;
}

static size_t count_shared(const county_words *a, const county_words *b, bool (*counts)(county_word)) {
  size_t shared = 0;
  for (size_t i = 0, j = 0; i < a->count && j < b->count;) {
    int order = by_spelling(&a->items[i], &b->items[j]);
    shared += order == 0 && counts(a->items[i]) && counts(b->items[j]);
    i += order <= 0;
    j += order >= 0;
  }
  return shared;
}

static bool share_most(const county_words *a, const county_words *b, bool (*counts)(county_word)) {
  size_t a_count = count_words(a, counts), b_count = count_words(b, counts);
  return 2 * count_shared(a, b, counts) > (a_count < b_count ? a_count : b_count);
}

static bool in_text(county_word word) { return (void)word, true; }
static bool in_name(county_word word) { return word.is_in_name; }
static bool in_kind(county_word word) { return word.is_in_kind; }
static bool in_kind_and_no_point(county_word word) { return in_kind(word) && !is(word, "point"); }

// "A point in the road" is a place, and names no kind of monument.
static bool is_mere_point(const county_words *words) {
  return count_words(words, in_kind) > 0 && count_words(words, in_kind_and_no_point) == 0;
}

int county_score(const county_words *a, const county_words *b) {
  // Trees grow, and a pipe and a rebar can have the same size. So a size decides only where a name
  // has nothing else.
  bool have_kinds = count_words(a, in_kind) > 0 && count_words(b, in_kind) > 0;
  if (!(have_kinds ? share_most(a, b, in_kind) : share_most(a, b, in_name))) return 0;
  if (is_mere_point(a) || is_mere_point(b)) return 0;

  size_t total = a->count + b->count;
  return (200 * count_shared(a, b, in_text) + total - 1) / total;
}
