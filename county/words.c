#include "words.h"

#include <stdlib.h>

#include "forms.h"
#include "names.h"
#include "spelling.h"

// These tell nothing apart, since what's small and new in a deed may be large and old by now, and
// what one surveyor set another found. The "s" is what's left of "Miller's".
static const char *const fillers[] = {
  "a", "an", "the", "of", "and", "s", "said", "certain", "old", "ancient", "new", "large", "big",
  "small", "little", "found", "set", "marked", NULL,
};

static bool add(county_words *words, county_word word) {
  if (words->count == words->room) {
    size_t room = words->room * 2 + 16;
    county_word *larger = realloc(words->items, room * sizeof *larger);
    if (!larger) return false;
    words->items = larger;
    words->room = room;
  }
  words->items[words->count++] = word;
  return true;
}

static bool add_words_that_matter(county_words *words, county_span text) {
  for (const char *at = text.start; at < text.end;) {
    county_word word = word_at(at, text.end);
    at += word.size > 0 ? word.size : gap_size(at, text.end);
    if (word.size == 0 || county_is_ending_word(word) || is_one_of(word, fillers)) continue;
    if (!add(words, word)) return false;
  }
  return true;
}

// An oak tree is an oak, but a 24 inch tree is a tree.
static void drop_implied_trees(county_words *words) {
  size_t kept = 0;
  bool has_kind = false;
  for (size_t i = 0; i < words->count; i++) {
    county_word word = words->items[i];
    bool is_implied = (has_kind || !word.is_in_name) && is(word, "tree");
    has_kind |= word.is_in_kind;
    if (!is_implied) words->items[kept++] = word;
  }
  words->count = kept;
}

static void sort_and_merge(county_words *words) {
  if (words->count == 0) return;
  qsort(words->items, words->count, sizeof *words->items, county_compare_words);
  county_word *last = words->items;
  for (size_t i = 1; i < words->count; i++) {
    if (county_compare_words(last, &words->items[i]) == 0) {
      last->is_in_name |= words->items[i].is_in_name;
      last->is_in_kind |= words->items[i].is_in_kind;
    } else {
      *++last = words->items[i];
    }
  }
  words->count = last - words->items + 1;
}

bool county_split(county_words *words, const char *text, size_t size) {
  county_span plain = {text, text + size};
  words->count = 0;
  if (!county_respell(&plain, &words->respelled) || !add_words_that_matter(words, plain)) return false;

  county_mark_name(words->items, words->count, plain.end);
  for (size_t i = 0; i < words->count; i++) county_put_in_usual_form(&words->items[i]);
  drop_implied_trees(words);
  sort_and_merge(words);
  return true;
}

void county_free_words(county_words *words) {
  free(words->items);
  free(words->respelled);
}
