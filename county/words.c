#include "words.h"

#include <stdlib.h>

#include "forms.h"
#include "measures.h"
#include "spelling.h"

// These tell nothing apart, since what's small and new in a deed may be large and old by now, and
// what one surveyor set another found. The "s" is what's left of "Miller's".
static const char *const fillers[] = {
  "a", "an", "the", "of", "and", "s", "said", "certain", "old", "ancient", "new", "large", "big",
  "small", "little", "found", "set", "marked", NULL,
};

// Each of these ends a name.
static const char *const links[] = {
  "at", "on", "in", "by", "near", "beside", "along", "under", "from", "with", "being", "standing",
  "which", "where", "whence", NULL,
};

static bool add(county_words *words, county_word word) {
  if (words->count == words->room) {
    size_t room = words->room * 2 + 16;
    county_word *larger = realloc(words->items, room * sizeof *larger);
    if (!larger) return false;
    words->items = larger;
    words->room = room;
  }
  words->items[words->count++] = word;
  return true;
}

static void sort_and_merge(county_words *words) {
  if (words->count == 0) return;
  qsort(words->items, words->count, sizeof *words->items, county_compare_words);
  county_word *last = words->items;
  for (size_t i = 1; i < words->count; i++) {
    if (county_compare_words(last, &words->items[i]) == 0) {
      last->is_in_name |= words->items[i].is_in_name;
      last->is_in_kind |= words->items[i].is_in_kind;
    } else {
      *++last = words->items[i];
    }
  }
  words->count = last - words->items + 1;
}

bool county_split(county_words *words, const char *text, size_t size) {
  county_span plain = {text, text + size};
  if (!county_respell(&plain, &words->respelled)) return false;
  text = plain.start;

  words->count = 0;
  bool is_in_name = true, has_kind = false;
  const char *end = plain.end, *last_distance_end = text, *size_end = text, *opening_end = text;
  county_span distance = county_next_distance(text, end);
  for (const char *at = text; at < end;) {
    county_word word = {.start = at};
    while (at < end && gap_size(at, end) == 0) at++;
    word.size = at - word.start;

    bool is_opening = words->count == 0;
    if (is_in_name && word.start >= size_end && is_digit(*word.start)) {
      size_end = county_skip_size(word.start, end, is_opening);
    }
    bool is_size = word.start < size_end;

    // Where a size ends inside a number, as in "4x4 1/2 chain", the distance is only the rest.
    if (is_in_name && word.start >= distance.start && distance.start < size_end &&
        size_end < county_skip_number(distance.start, end)) {
      distance.start = size_end;
    }

    // A name can't end before it has a word, or inside a size that opens it.
    if (is_opening) opening_end = size_end;
    bool has_begun = !is_opening && word.start >= opening_end;
    if (is_in_name && word.start >= distance.start) {
      if (has_begun && distance.start >= opening_end) is_in_name = false;
      last_distance_end = distance.end;
      distance = county_next_distance(distance.end, end);
    }

    if (word.size == 0) {
      // The comma in "a 1,320 foot wall" is part of the distance.
      bool is_break = at >= last_distance_end && (*at == ',' || *at == ';' || *at == '(');
      if (has_begun && is_break) is_in_name = false;
      at += gap_size(at, end);
    } else if (is_one_of(word, links)) {
      if (has_begun) is_in_name = false;
    } else if (!is_one_of(word, fillers)) {
      word = county_usual_form(word);
      word.is_in_name = is_in_name;
      word.is_in_kind = is_in_name && !is_size;

      // An oak tree is an oak, but a 24 inch tree is a tree.
      bool is_implied = (has_kind || !is_in_name) && is(word, "tree");
      has_kind |= word.is_in_kind;
      if (!is_implied && !add(words, word)) return false;
    }
  }
  sort_and_merge(words);
  return true;
}

void county_free_words(county_words *words) {
  free(words->items);
  free(words->respelled);
}
