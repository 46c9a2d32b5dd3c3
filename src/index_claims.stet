// What's proved about a search beyond the claims on the calls, and the terms that all of those are
// stated in. None of this runs.

part of soundkeys

// A name's own letters match it with all three figures 0, so only other such matches can cut it
// off.
pub proof fn same_letters_match(index: Index, id: Int, filed: Str, heard: Str, limit: Limit) {
  spec book = index.rules.book

  require index.is_current(), index.name_under(id) == filed
  require book.letters_of(heard) == book.letters_of(filed), not book.letters_of(filed).is_empty()

  claim if index.search(heard, limit) returns matches {
    (any found in matches.ranked { found.id == id and found.figures == exact })
      or (matches.is_cut_off and every found in matches.ranked { found.figures == exact })
  }

  if pieces.read_name(heard, book, index.key_limit) returns parsed
      and index.search(heard, limit) returns matches {
    prove index.is_answer(matches, parsed, limit)
    prove index.is_found(id, parsed)
    prove every found in matches.ranked { pairing.none_is_negative(found.figures) }
  }
}

// Names with different letters match just as what's left of them does without their titles. So a
// title never makes a match, loses one or changes its figures.
pub proof fn titles_are_left_out(index: Index, id: Int, filed: Str, heard: Str, limit: Limit) {
  spec book = index.rules.book

  require index.is_current(), index.name_under(id) == filed
  require book.letters_of(heard) != book.letters_of(filed)

  claim if index.search(heard, limit) returns matches
      and pieces.read_words(pieces.without_titles(heard, book), book, index.key_limit) returns a
      and pieces.read_words(pieces.without_titles(filed, book), book, index.key_limit) returns b {
    if matches.ranked.first_where(found => found.id == id) is some(found) {
      pieces.have_a_pair(a.pieces, b.pieces) and query.are_best(found.figures, a, b)
    } else {
      matches.is_cut_off or not pieces.have_a_pair(a.pieces, b.pieces)
    }
  }

  if pieces.read_name(heard, book, index.key_limit) returns parsed
      and index.search(heard, limit) returns matches {
    // These steps spare the prover a long search.
    spec stored = index.filed[id]
    prove stored == pieces.read_name(filed, book, index.key_limit)
    prove not parsed.has_letters_of(stored)
    words_decide(index, parsed, matches, limit, id)
  }
}

// A name that's exact without titles comes before each one that isn't, so no such name can push it
// past the limit.
pub proof fn exact_names_come_first(index: Index, id: Int, filed: Str, heard: Str, limit: Limit) {
  require index.is_current(), index.name_under(id) == filed
  require index.is_exact_without_titles(heard, filed)

  claim if index.search(heard, limit) returns matches {
    every at, found in matches.ranked {
      index.is_exact_without_titles(heard, found.name)
        or any earlier in matches.ranked[..at] { earlier.id == id }
    }
  }

  if pieces.read_name(heard, index.rules.book, index.key_limit) returns parsed
      and index.search(heard, limit) returns matches {
    prove index.is_answer(matches, parsed, limit)
    query.best_need_a_pair(exact, parsed.words, index.filed[id].words)
    spec wanted = Match { id, name: filed, figures: exact }

    // No match has lower figures, and one that has the same ones needs its titles.
    prove every found in matches.ranked {
      index.is_exact_without_titles(heard, found.name) or index.comes_before(wanted, found, parsed)
    } by {
      prove pairing.none_is_negative(found.figures)
      prove index.is_exact_without_titles(heard, found.name)
        == query.are_best(exact, parsed.words, index.filed[found.id].words)
    }

    better_comes_earlier(index, parsed, matches.ranked, wanted)
  }
}

// That covers a name with the heard one's letters, once both have lost their titles.
pub proof fn same_untitled_letters_are_exact(index: Index, filed: Str, heard: Str) {
  spec book = index.rules.book
  spec spelling = book.letters_of(pieces.without_titles(heard, book))

  require book.letters_of(pieces.without_titles(filed, book)) == spelling, not spelling.is_empty()

  claim if pieces.read_name(heard, book, index.key_limit) returns a
      and pieces.read_name(filed, book, index.key_limit) returns b
      and Query.new(a.words).compare(b.words) returns _ {
    index.is_exact_without_titles(heard, filed)
  }

  if pieces.read_name(heard, book, index.key_limit) returns a
      and pieces.read_name(filed, book, index.key_limit) returns b {
    query.wholes_pair_exactly(a.words, b.words, Text.from_chars(spelling))
  }
}

// It doesn't matter how two indexes came to have the same names.
pub proof fn history_is_ignored(a: Index, b: Index, heard: Str, limit: Limit) {
  require a.is_current(), b.is_current(), a.reads_by(b.rules, b.key_limit)
  require every id: Int { a.name_under(id) == b.name_under(id) }
  claim if a.search(heard, limit) returns in_a and b.search(heard, limit) returns in_b {
    in_a == in_b
  }

  if pieces.read_name(heard, a.rules.book, a.key_limit) returns parsed
      and a.search(heard, limit) returns in_a
      and b.search(heard, limit) returns in_b {
    answers_carry_over(a, b, in_b, parsed, limit)
    has_one_answer(a, in_a, in_b, parsed, limit)
  }
}

// Whether each name is parsed by the index's own rules. A new index is, and every method keeps it
// so. As a plain claim on Index, this would stop the guards in reading a name from being proved.
spec fn Index.is_current(self) -> Bool {
  every _, filed in @filed {
    pieces.read_name(filed.name, @rules.book, @key_limit) returns _
      and filed == pieces.read_name(filed.name, @rules.book, @key_limit)
  }
}

spec fn Index.name_under(self, id: Int) -> Text? { @filed.get(id)?.name }

spec fn Index.reads_by(self, rules: Rules, key_limit: Limit) -> Bool {
  identical(@rules, rules) and @key_limit == key_limit
}

spec fn Index.differs_only_in(self, id: Int, before: Index) -> Bool {
  @reads_by(before.rules, before.key_limit) and every other: Int {
    other == id or @name_under(other) == before.name_under(other)
  }
}

spec fn Index.is_answer(self, matches: Matches, heard: ParsedName, limit: Int) -> Bool {
  @are_the_best(matches.ranked, heard)
    and matches.ranked.size <= limit
    and (matches.ranked.size == limit or not matches.is_cut_off)
    and matches.is_cut_off == any id: Int { @is_left_out(id, heard, matches.ranked) }
}

// Whether these are matches, in order, with no id twice, and any that's left out comes after them.
spec fn Index.are_the_best(self, ranked: [Match], heard: ParsedName) -> Bool {
  (every found in ranked { @is_match(found, heard) })
    and @are_ranked(ranked, heard)
    and every id: Int {
      not @is_left_out(id, heard, ranked) or any left: Match {
        left.id == id
          and @is_match(left, heard)
          and every found in ranked { @comes_before(found, left, heard) }
      }
    }
}

// Whether a match has the name that's filed under its id, and the right figures. Those are 0 for
// the same letters, and otherwise those of the best pairing.
spec fn Index.is_match(self, found: Match, heard: ParsedName) -> Bool {
  filed = @filed.get(found.id) else return false
  found.name == filed.name
    and @is_found(found.id, heard)
    and if heard.has_letters_of(filed) {
      found.figures == exact
    } else {
      query.are_best(found.figures, heard.words, filed.words)
    }
}

// One pair is enough for a pairing.
spec fn Index.is_found(self, id: Int, heard: ParsedName) -> Bool {
  filed = @filed.get(id) else return false
  heard.has_letters_of(filed) or pieces.have_a_pair(heard.words.pieces, filed.words.pieces)
}

// Whether only a title's letters make the name exact.
spec fn Index.needs_titles(self, id: Int, heard: ParsedName) -> Bool {
  filed = @filed.get(id) else return false
  heard.has_letters_of(filed) and not query.are_best(exact, heard.words, filed.words)
}

// Whether the best pairing has all three figures 0.
spec fn Index.is_exact_without_titles(self, heard: Str, filed: Str) -> Bool {
  a = pieces.read_name(heard, @rules.book, @key_limit)
  b = pieces.read_name(filed, @rules.book, @key_limit)
  query.are_best(exact, a.words, b.words)
}

spec fn Index.is_left_out(self, id: Int, heard: ParsedName, ranked: [Match]) -> Bool {
  @is_found(id, heard) and every found in ranked { found.id != id }
}

spec fn have_distinct_ids(matches: [Match]) -> Bool {
  every j, later in matches {
    every i in 0..j { matches[i].id != later.id }
  }
}

spec fn Index.are_ranked(self, matches: [Match], heard: ParsedName) -> Bool {
  have_distinct_ids(matches) and every j, later in matches {
    every i in 0..j { @comes_before(matches[i], later, heard) }
  }
}

spec fn Index.comes_before(self, a: Match, b: Match, heard: ParsedName) -> Bool {
  (a.figures.missed, a.figures.cost, a.figures.spare, @needs_titles(a.id, heard), a.id)
    < (b.figures.missed, b.figures.cost, b.figures.spare, @needs_titles(b.id, heard), b.id)
}
