// Why a search has just one right answer, which is the start of all its matches in order.

part of soundkeys

proof fn answers_carry_over(a: Index, b: Index, matches: Matches, heard: ParsedName, limit: Int) {
  require b.is_answer(matches, heard, limit), every id: Int { a.filed.get(id) == b.filed.get(id) }
  claim a.is_answer(matches, heard, limit)
}

proof fn has_one_answer(index: Index, a: Matches, b: Matches, heard: ParsedName, limit: Int) {
  require index.is_answer(a, heard, limit), index.is_answer(b, heard, limit)
  claim a == b

  start_alike(index, heard, a.ranked, b.ranked, min(a.ranked.size, b.ranked.size))
  prove if b.ranked.get(a.ranked.size) is some(next) { index.is_left_out(next.id, heard, a.ranked) }
}

proof fn first_are_the_best(index: Index, heard: ParsedName, all: [Match], count: Size) {
  require count <= all.size,
    index.are_ranked(all, heard),
    every found in all { index.is_match(found, heard) }
  require every id: Int { not index.is_left_out(id, heard, all) }
  claim index.are_the_best(all[..count], heard)
  claim (count < all.size) == any id: Int { index.is_left_out(id, heard, all[..count]) }
}

proof fn start_alike(index: Index, heard: ParsedName, a: [Match], b: [Match], count: Int) {
  require index.are_the_best(a, heard),
    index.are_the_best(b, heard),
    0 <= count <= min(a.size, b.size)
  claim every i in 0..count { a[i] == b[i] }

  if count > 0 {
    start_alike(index, heard, a, b, count - 1)
    none_is_skipped(index, heard, a, b, count - 1)
    none_is_skipped(index, heard, b, a, count - 1)
  }
}

proof fn none_is_skipped(index: Index, heard: ParsedName, a: [Match], b: [Match], at: Int) {
  require index.are_the_best(a, heard), index.are_the_best(b, heard), 0 <= at < min(a.size, b.size)
  require every i in 0..at { a[i] == b[i] }
  claim not index.comes_before(b[at], a[at], heard)

  has_one_match(index, heard, b[at])
}

proof fn better_comes_earlier(index: Index, heard: ParsedName, ranked: [Match], better: Match) {
  require index.are_the_best(ranked, heard), index.is_match(better, heard)
  claim every at, found in ranked {
    if index.comes_before(better, found, heard) {
      any earlier in ranked[..at] { earlier.id == better.id }
    }
  }

  has_one_match(index, heard, better)
}

proof fn has_one_match(index: Index, heard: ParsedName, known: Match) {
  require index.is_match(known, heard)

  claim every found: Match {
    if found.id == known.id and index.is_match(found, heard) { found.figures == known.figures }
  }
}
