// Finds people by their full names. README.md says how names are compared.

part of soundkeys

// Names, each under an id of the caller's.
pub type Index { rules: Rules, key_limit: Limit, filed: Map<Int, Filed>, catalog: Catalog }
  // The catalog has what's filed now, and nothing that was removed or replaced.
  claim every id, entry in @filed { @catalog.holds(id, entry.name.pieces) }
  claim every id: Int { @filed.has(id) or @catalog.holds(id, []) }
  claim every pub method {
    if (old self).is_current() { @is_current() }
  }

data Filed { text: Text, name: Name }

pub data Match {
  id: Int,
  // This is exactly as it was filed.
  name: Text,
  figures: Figures,
}

pub data Matches {
  // The best comes first, and in a tie, the lower id.
  ranked: List<Match>,
  // Whether there were more matches than the search's limit allowed.
  is_cut_off: Bool,
}

pub const default_search_limit: Limit = 10

// Each piece of a name gets at most `key_limit` keys, and a key beyond that finds nobody.
pub fn Index.new(take rules: Rules, key_limit: Limit = default_limit) -> Index {
  claim result.reads_by(rules, key_limit) and result.is_current()
  claim every id: Int { result.name_under(id) is none }

  Index { rules, key_limit, filed: Map(), catalog: Catalog.new() }
}

// Files a name, in place of any that the id has.
pub fn Index.file(edit self, id: Int, name: Str) {
  claim terminates
  claim @name_under(id) == name and @differs_only_in(id, old self)

  @remove(id)
  entry = Filed { text: name, name: pieces.read_name(name, @rules.book, @key_limit) }
  @catalog.add(id, entry.name.pieces)
  @filed[id] = entry
}

// Returns whether the id was there.
pub fn Index.remove(edit self, id: Int) -> ignorable Bool {
  claim terminates
  claim result == ((old self).name_under(id) is not none)
  claim @name_under(id) is none and @differs_only_in(id, old self)

  entry = @filed.swap_remove(id) else return false
  @catalog.remove(id, entry.name.pieces)
  true
}

// Returns the filed names that are most like the one that was heard.
pub fn Index.search(self, heard: Str, limit: Limit = default_search_limit) -> Matches {
  spec name = pieces.read_name(heard, @rules.book, @key_limit)

  claim terminates
  claim @is_answer(result, name, limit)

  // This lets a proof about a search speak of the heard name's pieces.
  claim pieces.read_name(heard, @rules.book, @key_limit) returns _

  wanted = Query.new(pieces.read_name(heard, @rules.book, @key_limit))

  var ranked = List<Match>()
  ids = @catalog.find(wanted.heard.pieces)

  // Looking only at these names misses no match.
  prove every id: Int { ids.has(id) == @has_a_pair(id, name) }
  for id in ids {
    invariant every found in ranked {
      @is_match(found, name) and ids.has(found.id) and not _rest.has(found.id)
    }

    entry = @filed[id]
    if wanted.compare(entry.name) is some(figures) {
      ranked.push(Match { id, name: entry.text, figures })
    }
  }

  ranked.sort_by(found => (found.figures, found.id))
  prove have_distinct_ids(ranked)
  prove every id in ids {
    any found in ranked { found.id == id }
  }

  is_cut_off = ranked.size > limit
  proof first_are_the_best(self, name, ranked, min(limit, ranked.size))
  ranked.truncate(limit)
  Matches { ranked, is_cut_off }
}

// A name's own letters match it with all three figures 0, so only other such matches can cut it
// off.
pub proof fn same_letters_match(index: Index, id: Int, filed: Str, heard: Str, limit: Limit) {
  spec book = index.rules.book
  spec exact = Figures { missed: 0, cost: 0, spare: 0 }

  require index.is_current(), index.name_under(id) == filed
  require book.letters_of(heard) == book.letters_of(filed), not book.letters_of(filed).is_empty()

  claim if index.search(heard, limit) returns matches {
    (any found in matches.ranked { found.id == id and found.figures == exact })
      or (matches.is_cut_off and every found in matches.ranked { found.figures == exact })
  }

  if pieces.read_name(heard, book, index.key_limit) returns name
      and index.search(heard, limit) returns matches
      and index.filed.get(id) is some(entry) {
    prove index.is_answer(matches, name, limit)
    query.wholes_pair_exactly(
      name,
      entry.name,
      :as_written(Text.from_chars(book.letters_of(filed))),
    )
    prove index.has_a_pair(id, name)
    prove every found in matches.ranked { pairing.none_is_negative(found.figures) }
  }
}

// Names with different letters match just as what's left of them does without their titles. So a
// title never makes a match, loses one or changes its figures.
pub proof fn titles_are_left_out(index: Index, id: Int, filed: Str, heard: Str, limit: Limit) {
  spec book = index.rules.book

  require index.is_current(), index.name_under(id) == filed
  require book.letters_of(heard) != book.letters_of(filed)

  claim if index.search(heard, limit) returns matches
      and pieces.read_words(pieces.without_titles(heard, book), book, index.key_limit) returns a
      and pieces.read_words(pieces.without_titles(filed, book), book, index.key_limit) returns b {
    if matches.ranked.first_where(found => found.id == id) is some(found) {
      pieces.have_a_pair(a.pieces, b.pieces) and query.are_best(found.figures, a, b)
    } else {
      matches.is_cut_off or not pieces.have_a_pair(a.pieces, b.pieces)
    }
  }

  if pieces.read_name(heard, book, index.key_limit) returns name
      and index.search(heard, limit) returns matches
      and index.filed.get(id) is some(entry)
      and pieces.read_words(pieces.without_titles(heard, book), book, index.key_limit) returns a
      and pieces.read_words(pieces.without_titles(filed, book), book, index.key_limit) returns b {
    prove index.is_answer(matches, name, limit)
    query.only_words_pair(name, entry.name, a, b, book.letters_of(heard), book.letters_of(filed))
  }
}

// A name that's exact without titles comes before each one that isn't, so no such name can push it
// past the limit.
pub proof fn exact_names_come_first(index: Index, id: Int, filed: Str, heard: Str, limit: Limit) {
  require index.is_current(), index.name_under(id) == filed
  require index.is_exact_without_titles(heard, filed)

  claim if index.search(heard, limit) returns matches {
    every at, found in matches.ranked {
      index.is_exact_without_titles(heard, found.name)
        or any earlier in matches.ranked[..at] { earlier.id == id }
    }
  }
}

spec fn Index.is_exact_without_titles(self, heard: Str, filed: Str) -> Bool {
  book = @rules.book
  a = pieces.read_words(pieces.without_titles(heard, book), book, @key_limit)
  b = pieces.read_words(pieces.without_titles(filed, book), book, @key_limit)
  query.are_best(Figures { missed: 0, cost: 0, spare: 0 }, a, b)
}

// It doesn't matter how two indexes came to have the same names.
pub proof fn history_is_ignored(a: Index, b: Index, heard: Str, limit: Limit) {
  require a.is_current(), b.is_current(), a.reads_by(b.rules, b.key_limit)
  require every id: Int { a.name_under(id) == b.name_under(id) }
  claim if a.search(heard, limit) returns in_a and b.search(heard, limit) returns in_b {
    in_a == in_b
  }

  if pieces.read_name(heard, a.rules.book, a.key_limit) returns name
      and a.search(heard, limit) returns in_a
      and b.search(heard, limit) returns in_b {
    answers_carry_over(a, b, in_b, name, limit)
    has_one_answer(a, in_a, in_b, name, limit)
  }
}

// Whether each name's pieces are those of its text. A new index is, and every method keeps it so.
// As a plain claim on Index, this would stop the guards in reading a name from being proved.
spec fn Index.is_current(self) -> Bool {
  every _, entry in @filed {
    pieces.read_name(entry.text, @rules.book, @key_limit) returns _
      and entry.name == pieces.read_name(entry.text, @rules.book, @key_limit)
  }
}

spec fn Index.name_under(self, id: Int) -> Text? { @filed.get(id)?.text }

spec fn Index.reads_by(self, rules: Rules, key_limit: Limit) -> Bool {
  identical(@rules, rules) and @key_limit == key_limit
}

spec fn Index.differs_only_in(self, id: Int, before: Index) -> Bool {
  @reads_by(before.rules, before.key_limit) and every other: Int {
    other == id or @name_under(other) == before.name_under(other)
  }
}

spec fn Index.is_answer(self, matches: Matches, heard: Name, limit: Int) -> Bool {
  @are_the_best(matches.ranked, heard)
    and matches.ranked.size <= limit
    and (matches.ranked.size == limit or not matches.is_cut_off)
    and matches.is_cut_off == any id: Int { @is_left_out(id, heard, matches.ranked) }
}

// Whether these are matches, in order, with no id twice, and any that's left out comes after them.
spec fn Index.are_the_best(self, ranked: [Match], heard: Name) -> Bool {
  (every found in ranked { @is_match(found, heard) }) and are_ranked(ranked) and every id: Int {
    not @is_left_out(id, heard, ranked) or any left: Match {
      left.id == id
        and @is_match(left, heard)
        and every found in ranked { comes_before(found, left) }
    }
  }
}

// Whether a match has the name that's filed under its id, and the figures of its best pairing.
spec fn Index.is_match(self, found: Match, heard: Name) -> Bool {
  entry = @filed.get(found.id) else return false
  found.name == entry.text
    and @has_a_pair(found.id, heard)
    and query.are_best(found.figures, heard, entry.name)
}

// One pair is enough for a pairing.
spec fn Index.has_a_pair(self, id: Int, heard: Name) -> Bool {
  @filed.get(id) is some(entry) and pieces.have_a_pair(heard.pieces, entry.name.pieces)
}

spec fn Index.is_left_out(self, id: Int, heard: Name, ranked: [Match]) -> Bool {
  @has_a_pair(id, heard) and every found in ranked { found.id != id }
}

spec fn have_distinct_ids(matches: [Match]) -> Bool {
  every j, later in matches {
    every i in 0..j { matches[i].id != later.id }
  }
}

spec fn are_ranked(matches: [Match]) -> Bool {
  have_distinct_ids(matches) and every j, later in matches {
    every i in 0..j { comes_before(matches[i], later) }
  }
}

spec fn comes_before(a: Match, b: Match) -> Bool {
  (a.figures.missed, a.figures.cost, a.figures.spare, a.id)
    < (b.figures.missed, b.figures.cost, b.figures.spare, b.id)
}
