// Finds people by their full names. README.md says how names are compared.

part of soundkeys

// Names, each under an id of the caller's.
pub type Index { rules: Rules, key_limit: Limit, filed: Map<Int, Filed>, catalog: Catalog }

data Filed { text: Text, name: Name }

pub data Match {
  id: Int,
  // This is exactly as it was filed.
  name: Text,
  figures: Figures,
}

pub data Matches {
  // The best comes first, and in a tie, the lower id.
  ranked: List<Match>,
  // Whether there were more matches than the search's limit allowed.
  is_cut_off: Bool,
}

pub const default_search_limit: Limit = 10

// Each piece of a name gets at most `key_limit` keys, and a key beyond that finds nobody.
pub fn Index.new(take rules: Rules, key_limit: Limit = default_limit) -> Index {
  Index { rules, key_limit, filed: Map(), catalog: Catalog.new() }
}

// Files a name, in place of any that the id has.
pub fn Index.file(edit self, id: Int, name: Str) {
  @remove(id)
  entry = Filed { text: name, name: pieces.read_name(name, @rules.book, @key_limit) }
  @catalog.add(id, entry.name.pieces)
  @filed[id] = entry
}

// Returns whether the id was there.
pub fn Index.remove(edit self, id: Int) -> ignorable Bool {
  entry = @filed.swap_remove(id) else return false
  @catalog.remove(id, entry.name.pieces)
  true
}

// Returns the filed names that are most like the one that was heard.
pub fn Index.search(self, heard: Str, limit: Limit = default_search_limit) -> Matches {
  wanted = Query.new(pieces.read_name(heard, @rules.book, @key_limit))

  var ranked = List<Match>()
  for id in @catalog.find(wanted.heard.pieces) {
    entry = @filed[id]
    if wanted.compare(entry.name) is some(figures) {
      ranked.push(Match { id, name: entry.text, figures })
    }
  }

  ranked.sort_by(found => (found.figures, found.id))
  is_cut_off = ranked.size > limit
  ranked.truncate(limit)
  Matches { ranked, is_cut_off }
}
