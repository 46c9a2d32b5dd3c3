// Why a search has just one right answer, which is the start of all its matches in order.

part of soundkeys

spec fn Index.is_rank(self, rank: Rank, heard: ParsedName) -> Bool {
  @filed.has(rank.id)
    and @is_match(@match_for(rank), heard)
    and rank.needs_titles == @needs_titles(rank.id, heard)
}

// Whether these are the ranks of all the matches, each once and in any order.
spec fn Index.are_all_ranks(self, ranks: [Rank], heard: ParsedName) -> Bool {
  (every rank in ranks { @is_rank(rank, heard) })
    and ranks.all_distinct(rank => rank.id)
    and every id: Int {
      not @is_found(id, heard) or any rank in ranks { rank.id == id }
    }
}

spec fn Index.are_first_of(self, matches: Matches, ranks: [Rank], limit: Int) -> Bool {
  matches.ranked.size == min(limit, ranks.size)
    and matches.is_cut_off == (ranks.size > limit)
    and every at, found in matches.ranked {
      @filed.has(ranks[at].id) and found == @match_for(ranks[at])
    }
}

proof fn any_order_has_all_ranks(index: Index, heard: ParsedName, a: [Rank], b: [Rank]) {
  require index.are_all_ranks(a, heard), is_permutation(a, b)
  claim index.are_all_ranks(b, heard)
}

proof fn first_ranks_are_the_answer(
  index: Index,
  heard: ParsedName,
  ranks: [Rank],
  matches: Matches,
  limit: Limit,
) {
  require index.are_all_ranks(ranks, heard), ranks.is_sorted()
  require index.are_first_of(matches, ranks, limit)
  claim index.is_answer(matches, heard, limit)

  all = ranks.map(rank => index.match_for(rank))
  first_are_the_best(index, heard, all, matches.ranked.size)
}

proof fn first_are_the_best(index: Index, heard: ParsedName, all: [Match], count: Size) {
  require count <= all.size,
    index.are_ranked(all, heard),
    every found in all { index.is_match(found, heard) }
  require every id: Int { not index.is_left_out(id, heard, all) }
  claim index.are_the_best(all[..count], heard)
  claim (count < all.size) == any id: Int { index.is_left_out(id, heard, all[..count]) }
}

proof fn answers_carry_over(a: Index, b: Index, matches: Matches, heard: ParsedName, limit: Int) {
  require b.is_answer(matches, heard, limit), every id: Int { a.filed.get(id) == b.filed.get(id) }
  claim a.is_answer(matches, heard, limit)
}

proof fn has_one_answer(index: Index, a: Matches, b: Matches, heard: ParsedName, limit: Int) {
  require index.is_answer(a, heard, limit), index.is_answer(b, heard, limit)
  claim a == b

  start_alike(index, heard, a.ranked, b.ranked, min(a.ranked.size, b.ranked.size))
}

proof fn start_alike(index: Index, heard: ParsedName, a: [Match], b: [Match], count: Int) {
  require index.are_the_best(a, heard),
    index.are_the_best(b, heard),
    0 <= count <= min(a.size, b.size)
  claim every i in 0..count { a[i] == b[i] }

  if count > 0 {
    start_alike(index, heard, a, b, count - 1)
    none_is_skipped(index, heard, a, b, count - 1)
    none_is_skipped(index, heard, b, a, count - 1)
  }
}

proof fn none_is_skipped(index: Index, heard: ParsedName, a: [Match], b: [Match], at: Int) {
  require index.are_the_best(a, heard), index.are_the_best(b, heard), 0 <= at < min(a.size, b.size)
  require every i in 0..at { a[i] == b[i] }
  claim not index.comes_before(b[at], a[at], heard)

  has_one_match(index, heard, b[at])
}

proof fn better_comes_earlier(index: Index, heard: ParsedName, ranked: [Match], better: Match) {
  require index.are_the_best(ranked, heard), index.is_match(better, heard)
  claim every at, found in ranked {
    if index.comes_before(better, found, heard) {
      any earlier in ranked[..at] { earlier.id == better.id }
    }
  }

  has_one_match(index, heard, better)
}

proof fn words_decide(index: Index, heard: ParsedName, matches: Matches, limit: Int, id: Int) {
  require index.is_answer(matches, heard, limit), index.filed.has(id)
  require not heard.has_letters_of(index.filed[id])

  spec filed = index.filed[id].words

  claim if matches.ranked.first_where(found => found.id == id) is some(found) {
    pieces.have_a_pair(heard.words.pieces, filed.pieces)
      and query.are_best(found.figures, heard.words, filed)
  } else {
    matches.is_cut_off or not pieces.have_a_pair(heard.words.pieces, filed.pieces)
  }
}

proof fn has_one_match(index: Index, heard: ParsedName, known: Match) {
  require index.is_match(known, heard)

  claim every found: Match {
    if found.id == known.id and index.is_match(found, heard) { found.figures == known.figures }
  }
}
