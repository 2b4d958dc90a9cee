#include "score.h"

#include "forms.h"

static size_t count_words(const county_words *words, bool (*counts)(county_word)) {
  size_t count = 0;
  for (size_t i = 0; i < words->count; i++) count += counts(words->items[i]);
  return count;
}

static size_t count_shared(const county_words *a, const county_words *b, bool (*counts)(county_word)) {
  size_t shared = 0;
  for (size_t i = 0, j = 0; i < a->count && j < b->count;) {
    int order = county_compare_words(&a->items[i], &b->items[j]);
    shared += order == 0 && counts(a->items[i]) && counts(b->items[j]);
    i += order <= 0;
    j += order >= 0;
  }
  return shared;
}

static bool share_most(const county_words *a, const county_words *b, bool (*counts)(county_word)) {
  size_t a_count = count_words(a, counts), b_count = count_words(b, counts);
  return 2 * count_shared(a, b, counts) > (a_count < b_count ? a_count : b_count);
}

static bool in_text(county_word word) { return (void)word, true; }
static bool in_name(county_word word) { return word.is_in_name; }
static bool in_kind(county_word word) { return word.is_in_kind; }
static bool in_kind_and_no_point(county_word word) { return in_kind(word) && !is(word, "point"); }

// "A point in the road" is a place, and names no kind of monument.
static bool is_mere_point(const county_words *words) {
  return count_words(words, in_kind) > 0 && count_words(words, in_kind_and_no_point) == 0;
}

int county_score(const county_words *a, const county_words *b) {
  // Trees grow, and a pipe and a rebar can have the same size. So a size decides only where a name
  // has nothing else.
  bool have_kinds = count_words(a, in_kind) > 0 && count_words(b, in_kind) > 0;
  if (!(have_kinds ? share_most(a, b, in_kind) : share_most(a, b, in_name))) return 0;
  if (is_mere_point(a) || is_mere_point(b)) return 0;

  size_t total = a->count + b->count;
  return (200 * count_shared(a, b, in_text) + total - 1) / total;
}
