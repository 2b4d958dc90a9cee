#include "names.h"

#include "measures.h"

static const char *const ending_words[] = {
  "at", "on", "in", "by", "near", "beside", "along", "under", "from", "with", "being", "standing",
  "which", "where", "whence", NULL,
};

bool county_is_ending_word(county_word word) { return is_one_of(word, ending_words); }

static bool has_ending(const char *at, const char *end) {
  while (at < end) {
    county_word word = word_at(at, end);
    if (*at == ',' || *at == ';' || *at == '(' || county_is_ending_word(word)) return true;
    at += word.size > 0 ? word.size : gap_size(at, end);
  }
  return false;
}

// Whether a distance has begun by `at`. A size that has only part of its number keeps that part.
static bool has_begun(county_distance distance, const char *at, const char *size_end) {
  return at >= distance.start && (at >= size_end || distance.number_end <= size_end);
}

// A name ends at the first comma, semicolon, "(", ending word or distance after its first word. But
// nothing ends it inside a size or a distance that opens it, as in "a 2 in. pipe" or "a 1,320 rod wall".
void county_mark_name(county_word *words, size_t count, const char *end) {
  if (count == 0) return;
  const char *start = words[0].start, *size_end = county_skip_size(start, end, true);
  const char *opening_end = size_end > start ? size_end : county_skip_distance(start, end);
  county_distance distance = county_next_distance(opening_end, end);

  const char *read_end = opening_end;
  for (county_word *word = words; word < words + count; word++) {
    if (has_ending(read_end, word->start) || has_begun(distance, word->start, size_end)) return;
    if (word->start + word->size > read_end) read_end = word->start + word->size;

    if (word->start >= size_end) size_end = county_skip_size(word->start, end, false);
    word->is_in_name = true;
    word->is_in_kind = word->start >= size_end;
  }
}
