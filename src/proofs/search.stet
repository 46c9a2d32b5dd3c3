// Why the search misses nothing. Take any pronunciation whose key is new, meaning that it isn't one
// of `limit` known keys. Each layer then has a stand-in for it: a branch that's as good, and that
// would also get a new key if it were finished in the same way.

part of search

// Whether the branch is a way to say the first `count` steps in the language, with its own cost and
// key.
spec fn Branch.says(self, steps: [Step], count: Int, language: Str) -> Bool {
  @choices.size == count
    and count <= steps.size
    and (every i, choice in @choices { allows(steps[i].sounds, choice, language) })
    and @cost == @choices.sum()
    and @prefix.key == merged(spoken(steps, @choices, count))
}

spec fn Branch.continues(self, parent: Branch, sounds: [Sound], language: Str) -> Bool {
  allows(sounds, @choice, language)
    and @choices == parent.choices + [@choice]
    and @cost == parent.cost + @choice
    and @prefix.key == merged(parent.prefix.key + sounds[@choice].symbols.char_list())
}

// Whether each branch's choices are its parent's and one more.
spec fn are_linked(layers: [List<Branch>]) -> Bool {
  every i, layer in layers {
    every branch in layer {
      if i == 0 {
        branch.choices.size == 0
      } else {
        branch.parent < layers[i - 1].size
          and branch.choices == layers[i - 1][branch.parent].choices + [branch.choice]
      }
    }
  }
}

proof fn says_one_more(steps: [Step], at: Size, language: Str, parent: Branch, branch: Branch) {
  require at < steps.size, parent.says(steps, at, language)
  require branch.continues(parent, steps[at].sounds, language)
  claim branch.says(steps, at + 1, language)

  ignores_later_choices(steps, parent.choices, [branch.choice], at)
  merges_in_parts(
    spoken(steps, parent.choices, at),
    steps[at].sounds[branch.choice].symbols.char_list(),
  )
}

spec fn has_child(branches: [Branch], parent: Int, choice: Int) -> Bool {
  any branch in branches { branch.parent == parent and branch.choice == choice }
}

spec fn are_in_loop_order(branches: [Branch]) -> Bool {
  every j, b in branches {
    every i in 0..j {
      branches[i].choice < b.choice
        or (branches[i].choice == b.choice and branches[i].parent < b.parent)
    }
  }
}

spec fn have_true_ids(branches: [Branch]) -> Bool {
  every a in branches {
    a.prefix.last == a.prefix.key.last() and every b in branches {
      (a.prefix.id == b.prefix.id) == (a.prefix.key == b.prefix.key)
    }
  }
}

spec fn have_ties_in_order(branches: [Branch]) -> Bool {
  (every branch in branches { branch.cost == branch.choices.sum() }) and every j, b in branches {
    every i in 0..j {
      branches[i].cost != b.cost or is_better(branches[i].choices, b.choices)
    }
  }
}

spec fn are_ranked(branches: [Branch]) -> Bool {
  every j, b in branches {
    every i in 0..j { is_better(branches[i].choices, b.choices) }
  }
}

spec fn have_distinct_keys(branches: [Branch]) -> Bool {
  every j, b in branches {
    every i in 0..j { branches[i].prefix.key != b.prefix.key }
  }
}

// Whether these branches make another one needless: one as good has its key, or too many are ahead.
spec fn cover(branches: [Branch], choices: [Size], key: [Char], limit: Int) -> Bool {
  (any branch in branches {
    branch.prefix.key == key and is_as_good(branch.choices, choices)
  }) or count_ahead(branches, choices, key) > limit
}

// How many of the branches are better than these choices, and end in the same sound as their key.
spec fn count_ahead(branches: [Branch], choices: [Size], key: [Char]) -> Int {
  branches.count(
    branch => branch.prefix.key.last() == key.last() and is_better(branch.choices, choices)
  )
}

proof fn ties_are_in_order(parents: [Branch], branches: [Branch], sounds: [Sound], language: Str) {
  require are_ranked(parents), are_in_loop_order(branches)
  require every parent in parents { parent.cost == parent.choices.sum() }
  require every branch in branches {
    branch.parent < parents.size and branch.continues(parents[branch.parent], sounds, language)
  }

  claim have_ties_in_order(branches)
}

// Whether a layer covers each way to continue the one before it, and has no key twice.
spec fn follows(
  layer: [Branch],
  parents: [Branch],
  sounds: [Sound],
  language: Str,
  limit: Int,
) -> Bool {
  opaque
  have_distinct_keys(layer)
    and (every branch in layer { has_no_repeats(branch.prefix.key) })
    and every parent in parents {
      every choice, sound in sounds {
        not allows(sounds, choice, language)
          or cover(
            layer,
            parent.choices + [choice],
            merged(parent.prefix.key + sound.symbols.char_list()),
            limit,
          )
      }
    }
}

// Whether a branch is as good as these choices, and would have a new key if `rest` came after it.
spec fn has_stand_in(branches: [Branch], choices: [Size], rest: [Char], known: [Text]) -> Bool {
  any branch in branches {
    is_as_good(branch.choices, choices) and not is_among(merged(branch.prefix.key + rest), known)
  }
}

proof fn kept_branches_follow(
  kept: [Branch],
  all: [Branch],
  parents: [Branch],
  sounds: [Sound],
  language: Str,
  limit: Int,
) {
  require have_distinct_keys(kept), every branch in kept { all.has(branch) }
  require every branch in all {
    branch.parent < parents.size
      and branch.continues(parents[branch.parent], sounds, language)
      and cover(kept, branch.choices, branch.prefix.key, limit)
  }

  require every choice in 0..sounds.size {
    not allows(sounds, choice, language)
      or every parent in 0..parents.size { has_child(all, parent, choice) }
  }

  claim follows(kept, parents, sounds, language, limit)
}

// A pronunciation with a new key has a stand-in in every layer. `rest` is its sounds after `count`
// steps.
proof fn survives(
  layers: [List<Branch>],
  steps: [Step],
  language: Str,
  limit: Int,
  choices: [Size],
  count: Int,
  rest: [Char],
  known: [Text],
) {
  require 0 <= count <= steps.size, layers.size == steps.size + 1
  require layers[0] is [first] and first.says(steps, 0, language)
  require every i in 0..steps.size {
    follows(layers[i + 1], layers[i], steps[i].sounds, language, limit)
  }

  require is_in_language(steps, choices, language), known.size <= limit
  require not is_among(merged(spoken(steps, choices, count) + rest), known)
  decreases count
  claim has_stand_in(layers[count], choices[..count], rest, known)

  if count > 0 {
    at = count - 1
    symbols = steps[at].sounds[choices[at]].symbols.char_list()
    survives(layers, steps, language, limit, choices, at, symbols + rest, known)
    survives_a_step(
      layers[count],
      layers[at],
      steps[at].sounds,
      language,
      limit,
      choices[..at],
      choices[at],
      rest,
      known,
    )
  }
}

proof fn survives_a_step(
  layer: [Branch],
  parents: [Branch],
  sounds: [Sound],
  language: Str,
  limit: Int,
  choices: [Size],
  choice: Size,
  rest: [Char],
  known: [Text],
) {
  require follows(layer, parents, sounds, language, limit),
    allows(sounds, choice, language),
    known.size <= limit
  require has_stand_in(parents, choices, sounds[choice].symbols.char_list() + rest, known)
  claim has_stand_in(layer, choices + [choice], rest, known)

  symbols = sounds[choice].symbols.char_list()
  if parents.first_where(
    branch => is_as_good(branch.choices, choices)
      and not is_among(merged(branch.prefix.key + (symbols + rest)), known)
  ) is some(parent) {
    key = merged(parent.prefix.key + symbols)
    merges_in_parts(parent.prefix.key + symbols, rest)
    stays_better(parent.choices, choices, choice)
    cover_has_stand_in(layer, parent.choices + [choice], key, limit, rest, known)
  }
}

// More than `limit` branches that end in the same sound can't all lead to known keys.
proof fn cover_has_stand_in(
  layer: [Branch],
  choices: [Size],
  key: [Char],
  limit: Int,
  rest: [Char],
  known: [Text],
) {
  require have_distinct_keys(layer), every branch in layer { has_no_repeats(branch.prefix.key) }
  require cover(layer, choices, key, limit),
    known.size <= limit,
    not is_among(merged(key + rest), known)
  claim has_stand_in(layer, choices, rest, known)

  if count_ahead(layer, choices, key) > limit {
    ahead = layer.filter(
      branch => branch.prefix.key.last() == key.last() and is_better(branch.choices, choices)
    )
    finished = ahead.map(branch => merged(branch.prefix.key + rest))
    prove every j in 0..ahead.size {
      every i in 0..j { finished[i] != finished[j] }
    } by {
      merges_nothing(ahead[i].prefix.key)
      stay_distinct(ahead[i].prefix.key, ahead[j].prefix.key, rest)
    }

    one_is_new(finished, known)
  }
}

// The best branch with a new key only has known ones ahead of it.
proof fn is_near_the_front(layer: [Branch], choices: [Size], known: [Text]) {
  require are_ranked(layer), have_distinct_keys(layer), has_stand_in(layer, choices, [], known)
  require every branch in layer { has_no_repeats(branch.prefix.key) }
  claim any i in 0..min(layer.size, known.size + 1) {
    is_as_good(layer[i].choices, choices) and not is_among(layer[i].prefix.key, known)
  }

  prove every branch in layer { merged(branch.prefix.key + []) == branch.prefix.key } by {
    merges_nothing(branch.prefix.key)
  }

  if layer.size > known.size {
    one_is_new(layer[..known.size + 1].map(branch => branch.prefix.key), known)
  }
}
