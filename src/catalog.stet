// Finds the ids that are listed under some terms, without looking at any others.
import ./terms { Term }

pub type Catalog { ids: Map<Term, Set<Int>> }

pub fn Catalog.new() -> Catalog {
  claim every id: Int {
    every term: Term { not result.lists(id, term) }
  }

  Catalog { ids: Map() }
}

pub fn Catalog.add(edit self, id: Int, added: [Term]) {
  claim @is_with(old self, id, added)

  for done, term in added {
    invariant @is_with(old self, id, added[..done])

    @ids.get_or_insert(term, Set()).add(id)
  }
}

pub fn Catalog.remove(edit self, id: Int, removed: [Term]) {
  claim @is_without(old self, id, removed)

  for done, term in removed {
    invariant @is_without(old self, id, removed[..done])

    // The term is gone already if it's given twice, and no other id has it.
    edit ids = @ids.get(term) else continue
    ids.swap_remove(id)
    if ids.is_empty() { @ids.swap_remove(term) }
  }
}

// Returns the ids that are listed under any of these terms.
pub fn Catalog.find(self, wanted: [Term]) -> Set<Int> {
  claim every id: Int {
    result.has(id) == any listed in wanted { @lists(id, listed) }
  }

  var found = Set<Int>()
  for done, term in wanted {
    invariant every id: Int {
      found.has(id) == any listed in wanted[..done] { @lists(id, listed) }
    }

    if @ids.get(term) is some(ids) { found.add_all(ids) }
  }

  found
}

pub spec fn Catalog.lists(self, id: Int, term: Term) -> Bool {
  @ids.get(term) is some(ids) and ids.has(id)
}

// Whether this lists just what `before` does, and the id under the added terms too.
pub spec fn Catalog.is_with(self, before: Catalog, id: Int, added: [Term]) -> Bool {
  every other: Int {
    every term: Term {
      @lists(other, term) == (before.lists(other, term) or (other == id and added.has(term)))
    }
  }
}

// Whether this lists just what `before` does, apart from the id under the removed terms.
pub spec fn Catalog.is_without(self, before: Catalog, id: Int, removed: [Term]) -> Bool {
  every other: Int {
    every term: Term {
      @lists(other, term) == (before.lists(other, term) and not (other == id and removed.has(term)))
    }
  }
}
