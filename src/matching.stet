// The steps of an index's search: finding the names that match, scoring them, and keeping the best.

part of soundkeys

// Where a match stands. The fields are compared in this order, and lower is better.
data Rank {
  figures: Figures,
  // Whether only a title's letters make the name exact.
  needs_titles: Bool,
  id: Int,
}

Rank is Ordered

// Returns the ids of the names that match, without looking at any others.
fn Index.candidates(self, heard: ParsedName) -> Set<Int> {
  claim every id: Int { result.has(id) == @is_found(id, heard) } by {
    if @filed.get(id) is some(filed) { terms.match_by_a_term(heard, filed) }
  }

  @catalog.find(terms_of_name(heard))
}

fn Index.score_all(self, ids: Set<Int>, heard: ParsedName) -> List<Rank> {
  proved require every id: Int { ids.has(id) == @is_found(id, heard) }
  claim @are_all_ranks(result, heard)

  wanted = Query.new(heard.words)
  var ranks = List<Rank>()
  for id in ids {
    invariant every rank in ranks {
      @is_rank(rank, heard) and ids.has(rank.id) and not _rest.has(rank.id)
    }

    if @score(id, heard, wanted) is some(rank) { ranks.push(rank) }
  }

  ranks
}

// Returns none if the name under the id doesn't match. `wanted` is the query for the heard words.
fn Index.score(self, id: Int, heard: ParsedName, wanted: Query) -> Rank? {
  proved require @filed.has(id) and wanted.heard == heard.words
  claim (result is not none) == @is_found(id, heard)
  claim if result is some(rank) { rank.id == id and @is_rank(rank, heard) }

  filed = @filed[id]
  paired = wanted.compare(filed.words)

  // A name's own letters have to find it, so "Drlee" finds "Dr Lee", and "Mrs" finds "Mrs".
  if paired != exact and heard.has_letters_of(filed) {
    return Rank { figures: exact, needs_titles: true, id }
  }

  Rank { figures: try paired, needs_titles: false, id }
}

fn Index.first_matches(self, ranks: [Rank], limit: Limit) -> Matches {
  proved require every rank in ranks { @filed.has(rank.id) }
  claim @are_first_of(result, ranks, limit)

  Matches {
    ranked: ranks.first_items(limit).map(rank => @match_for(rank)),
    is_cut_off: ranks.size > limit,
  }
}

fn Index.match_for(self, rank: Rank) -> Match {
  proved require @filed.has(rank.id)

  Match { id: rank.id, name: @filed[rank.id].name, figures: rank.figures }
}
