#include "forms.h"

#include <ctype.h>

static const char *const synonyms[][2] = {
  {"rock", "stone"}, {"heap", "pile"}, {"cairn", "pile"}, {"mound", "pile"}, {"rod", "pin"},
};

static inline bool ends_with(county_word word, const char *end) {
  size_t size = strlen(end);
  return word.size > size && spells(word.start + word.size - size, size, end);
}

static bool ends_with_one_of(county_word word, const char *const *list) {
  while (*list && !ends_with(word, *list)) list++;
  return *list != NULL;
}

static county_word without_s(county_word word) {
  word.size -= ends_with(word, "s") && !ends_with(word, "ss");
  return word;
}

// Nothing shows whether the "e" of "birches" or "niches" is the plural's, so it's taken off both,
// and off "niche". A short word keeps it after a vowel, so that "toe" isn't "to", nor "nose" "no".
static county_word without_plural(county_word word) {
  static const char *const always[] = {"che", "she", "sse", "xe", "ze", NULL};
  static const char *const if_long[] = {"oe", "ase", "ise", "ose", "use", NULL};
  word = without_s(word);
  if (!ends_with(word, "e")) return word;
  word.size -= ends_with_one_of(word, always) || (word.size > 4 && ends_with_one_of(word, if_long));
  return without_s(word);  // "Cactuses" ends up as "cactus" does.
}

void county_put_in_usual_form(county_word *word) {
  word->size = without_plural(*word).size;
  for (size_t i = 0; i < sizeof synonyms / sizeof *synonyms; i++) {
    if (!is(*word, synonyms[i][0])) continue;
    word->start = synonyms[i][1];
    word->size = strlen(word->start);
    return;
  }

  size_t y_size = ends_with(*word, "ie") ? 2 : ends_with(*word, "y") ? 1 : 0;
  word->ends_in_y = y_size > 0;
  word->size -= y_size;
}

// Covers the accented letters of Latin-1 and Latin Extended-A, such as Ñ and Œ.
static unsigned lower_accented(unsigned code) {
  if (code >= 0xc0 && code <= 0xde && code != 0xd7) return code + 0x20;
  if (code == 0x178) return 0xff;
  if ((code >= 0x139 && code <= 0x148) || (code >= 0x179 && code <= 0x17e)) return code + code % 2;
  return code >= 0x100 && code <= 0x177 && code != 0x130 ? code | 1 : code;
}

// Moves past a byte or an accented letter, and returns a number that's the same in either case.
static unsigned next_letter(county_word word, size_t *at) {
  unsigned char byte = word.start[(*at)++];
  if (byte < 0xc3 || byte > 0xc5 || *at == word.size) return tolower(byte);
  return 0x100 + lower_accented((byte & 0x1f) << 6 | (word.start[(*at)++] & 0x3f));
}

int county_compare_words(const void *left, const void *right) {
  const county_word *a = left, *b = right;
  if (a->size != b->size) return a->size < b->size ? -1 : 1;
  if (a->ends_in_y != b->ends_in_y) return a->ends_in_y - b->ends_in_y;
  for (size_t i = 0, j = 0; i < a->size;) {
    unsigned a_letter = next_letter(*a, &i), b_letter = next_letter(*b, &j);
    if (a_letter != b_letter) return a_letter < b_letter ? -1 : 1;
  }
  return 0;
}
