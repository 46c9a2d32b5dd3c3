// Finds the best ways to say a name in one language, without trying them all.
//
// A name of n letters can have 2^n pronunciations or more, so branches are dropped after each
// step, but only those that can't matter. Two branches that end in the same sound gain the same
// sounds from whatever follows, so they stay distinct and keep their order. If more than `limit`
// such branches are ahead of one, it can neither give a key nor be needed to show a cut.

part proofs/search

import ./pronunciation {
  allows, ends_likelier, has_no_repeats, ignores_later_choices, is_among, is_as_good, is_better,
  is_in_language, key_of, merged, merges_in_parts, merges_nothing, one_is_new, spoken,
  stay_distinct, stays_better,
}
import ./rule { Sound }
import ./rulebook { Step }

// How unlikely a pronunciation is: the sum of its choices. An Int could overflow, and this can't.
type PronunciationCost = i128

// One way to say a name: for each step, the position of the sound that was chosen.
pub data Pronunciation { choices: List<Size>, cost: PronunciationCost }

// A pronunciation of the steps so far. It continues the branch at `parent` in the layer before.
data Branch {
  prefix: Prefix,
  cost: PronunciationCost,
  parent: Size,
  choice: Size,
  choices: ProofOnly<List<Size>>,
}

// The start of a key. Equal ones have the same id, so even long ones are quick to copy and compare.
data Prefix { id: Size, last: Char?, key: ProofOnly<List<Char>> }

type Prefixes {
  // The id of each prefix, by the id of the one that's a sound shorter, and that sound.
  ids: Map<(Size, Char), Size> = Map(),
  // The key that each id stands for.
  keys: ProofOnly<List<List<Char>>> = proof_only([[]]),
}
  claim @keys.size == @ids.size + 1 and @keys[0].size == 0
  claim every (shorter, symbol), id in @ids {
    shorter < @keys.size and id < @keys.size and @keys[id] == @keys[shorter] + [symbol]
  }
  claim every id in 1..@keys.size {
    any _, found in @ids { found == id }
  }
  claim every j in 0..@keys.size {
    every i in 0..j { @keys[i] != @keys[j] }
  }

fn silence() -> Prefix { Prefix { id: 0, last: none, key: proof_only([]) } }

fn Prefixes.extended(edit self, start: Prefix, symbols: Str) -> Prefix {
  proved require @knows(start)
  claim @knows(result) and result.key == merged(start.key + symbols.char_list())
  claim (old @keys).is_prefix_of(@keys)

  var prefix = start
  spec var done: [Char] = []
  proof merges_nothing(start.key)
  for symbol in symbols.chars {
    invariant done + _rest.chars.remaining() == symbols.char_list()
    invariant @knows(prefix) and prefix.key == merged(start.key + done)

    spec done = done + [symbol]
    if prefix.last != symbol { prefix = @followed_by(prefix, symbol) }
  }

  prefix
}

fn Prefixes.followed_by(edit self, prefix: Prefix, symbol: Char) -> Prefix {
  proved require @knows(prefix) and prefix.last != symbol
  claim @knows(result) and result.key == prefix.key + [symbol]
  claim (old @keys).is_prefix_of(@keys)

  unused_id = @ids.size + 1
  id = @ids.get_or_insert((prefix.id, symbol), unused_id)
  spec key = prefix.key + [symbol]
  @keys = proof_only(if id == unused_id { @keys + [key] } else { @keys })
  Prefix { id, last: symbol, key: proof_only(key) }
}

spec fn Prefixes.knows(self, prefix: Prefix) -> Bool {
  prefix.id < @keys.size
    and @keys[prefix.id] == prefix.key
    and prefix.last == prefix.key.last()
    and has_no_repeats(prefix.key)
}

// Returns the best pronunciation of each of the best keys, in order. There's one more than `limit`
// if the language has that many keys.
pub fn best_pronunciations(steps: [Step], language: Str, limit: Int) -> List<Pronunciation> {
  claim every way in result {
    is_in_language(steps, way.choices, language) and way.cost == way.choices.sum()
  }

  claim miss_nothing(result, steps, language, limit)

  var prefixes = Prefixes {}
  start = Branch { prefix: silence(), cost: 0, parent: 0, choice: 0, choices: proof_only([]) }
  var layers: List<List<Branch>> = [[start]]
  for at, step in steps {
    // A layer is in order, and has no key twice.
    invariant are_ranked(layers[at]) and have_distinct_keys(layers[at])

    // It covers every way to continue the layer before, which is what `survives` builds on.
    invariant every i in 0..at {
      follows(layers[i + 1], layers[i], steps[i].sounds, language, limit)
    }

    // A choice is a Size, which is at most 2^56, so a cost can't overflow.
    invariant every branch in layers[at] { 0 <= branch.cost <= at << 56 }

    invariant every branch in layers[at] {
      prefixes.knows(branch.prefix) and branch.says(steps, at, language)
    }

    var branches = branch_out(layers[at], step.sounds, language, edit prefixes)
    prove every branch in branches { branch.says(steps, at + 1, language) } by {
      says_one_more(steps, at, language, layers[at][branch.parent], branch)
    }

    proof ties_are_in_order(layers[at], branches, step.sounds, language)
    spec all = branches
    keep_best(edit branches, limit)
    proof kept_branches_follow(branches, all, layers[at], step.sounds, language, limit)
    layers.push(branches)
  }

  var ways = List<Pronunciation>()
  for rank, branch in layers[steps.size] {
    invariant ways.size == rank and rank <= max(limit + 1, 0)
    invariant every i, way in ways {
      way.choices == layers[steps.size][i].choices and way.cost == layers[steps.size][i].cost
    }

    if rank > limit { break }
    ways.push(Pronunciation { choices: trace_back(layers, rank), cost: branch.cost })
  }

  prove every choices: List<Size> {
    every known: List<Text> {
      if is_in_language(steps, choices, language)
          and known.size <= limit
          and not is_among(key_of(steps, choices), known) {
        any i in 0..ways.size {
          is_as_good(layers[steps.size][i].choices, choices)
            and not is_among(layers[steps.size][i].prefix.key, known)
        }
      }
    }
  } by {
    survives(layers, steps, language, limit, choices, steps.size, [], known)
    is_near_the_front(layers[steps.size], choices, known)
  }

  ways
}

// Continues each branch by each sound that the language allows. The loops are nested this way so
// that branches of equal cost come out in the order of `Pronunciation.is_better_than`.
fn branch_out(
  parents: [Branch],
  sounds: [Sound],
  language: Str,
  edit prefixes: Prefixes,
) -> List<Branch> {
  proved require every branch in parents { prefixes.knows(branch.prefix) }

  // That's 2^56 steps that each cost 2^56, the largest Size. One more can't overflow an i128.
  proved require every branch in parents { branch.cost <= 1 << 112 }

  claim every branch in result {
    prefixes.knows(branch.prefix)
      and branch.parent < parents.size
      and branch.continues(parents[branch.parent], sounds, language)
  }

  claim every choice in 0..sounds.size {
    not allows(sounds, choice, language)
      or every parent in 0..parents.size { has_child(result, parent, choice) }
  }

  claim are_in_loop_order(result)

  var branches = List<Branch>()
  for choice, sound in sounds {
    if not sound.suits(language) { continue }
    branches.reserve(parents.size)
    for parent, branch in parents {
      invariant are_in_loop_order(branches) and every other in branches {
        other.choice < choice or (other.choice == choice and other.parent < parent)
      }

      invariant every done in 0..choice {
        not allows(sounds, done, language)
          or every i in 0..parents.size { has_child(branches, i, done) }
      }

      invariant every i in 0..parent { has_child(branches, i, choice) }

      branches.push(Branch {
        prefix: prefixes.extended(branch.prefix, sound.symbols),
        cost: branch.cost + choice,
        parent,
        choice,
        choices: proof_only(branch.choices + [choice]),
      })
    }
  }

  branches
}

// Ranks the branches, and drops those that repeat a better one or are too far behind.
fn keep_best(edit branches: List<Branch>, limit: Int) {
  proved require have_true_ids(branches) and have_ties_in_order(branches)
  claim every branch in branches { (old branches).has(branch) }
  claim are_ranked(branches) and have_distinct_keys(branches)
  claim every branch in old branches { cover(branches, branch.choices, branch.prefix.key, limit) }

  if branches.size <= 1 { return }
  branches.sort_by(branch => branch.cost)
  branches = needed(branches, limit)
}

// Leaves out a branch if a better one has its key, or more than `limit` end in its last sound.
fn needed(ranked: [Branch], limit: Int) -> List<Branch> {
  proved require have_true_ids(ranked) and are_ranked(ranked)
  claim every branch in result { ranked.has(branch) }
  claim are_ranked(result) and have_distinct_keys(result)
  claim every branch in ranked { cover(result, branch.choices, branch.prefix.key, limit) }

  var kept = List<Branch>(), seen = Set<Size>(), kept_ending_in = Map<Char?, Int>()
  kept.reserve(ranked.size)
  for done, branch in ranked {
    invariant every other in kept { ranked[..done].has(other) }
    invariant are_ranked(kept) and have_distinct_keys(kept)
    invariant every other in kept { seen.has(other.prefix.id) }
    invariant every id in seen {
      any other in kept { other.prefix.id == id }
    }

    invariant every last: Char? {
      (kept_ending_in.get(last) else 0) == kept.count(other => other.prefix.last == last)
    }

    invariant every other in ranked[..done] { cover(kept, other.choices, other.prefix.key, limit) }

    edit ahead = kept_ending_in.get_or_insert(branch.prefix.last, 0)
    prove every other in kept { is_better(other.choices, branch.choices) }
    prove ahead == count_ahead(kept, branch.choices, branch.prefix.key)
    if ahead > limit or not seen.add(branch.prefix.id) { continue }
    ahead += 1
    kept.push(branch)
  }

  kept
}

// Returns the choices that led to the branch at `rank` in the last layer.
fn trace_back(layers: [List<Branch>], rank: Size) -> List<Size> {
  proved require layers.size > 0 and rank < layers[layers.size - 1].size and are_linked(layers)
  claim result == layers[layers.size - 1][rank].choices

  var choices = List<Size>.filled(layers.size - 1, 0), position = rank
  for at in reverse 0..layers.size - 1 {
    invariant layers[at][position].choices + choices[at..] == layers[layers.size - 1][rank].choices

    branch = layers[at + 1][position]
    choices[at] = branch.choice
    position = branch.parent
  }

  choices
}

// The cheaper pronunciation is better. In a tie, it's the one with the likelier sound at the last
// step where they differ, so that the limit cuts off variants of a name's end before those of its
// start.
pub fn Pronunciation.is_better_than(self, other: Pronunciation) -> Bool {
  require @choices.size == other.choices.size
  claim if @cost == @choices.sum() and other.cost == other.choices.sum() {
    result == is_better(@choices, other.choices)
  }

  if @cost != other.cost { return @cost < other.cost }
  for at, choice in reverse @choices {
    if choice != other.choices[at] { return choice < other.choices[at] }
  }

  false
}

// Whichever keys a caller has already, the best way to get another one is among the pronunciations.
pub spec fn miss_nothing(ways: [Pronunciation], steps: [Step], language: Str, limit: Int) -> Bool {
  every choices: List<Size> {
    every known: List<Text> {
      if is_in_language(steps, choices, language)
          and known.size <= limit
          and not is_among(key_of(steps, choices), known) {
        any way in ways {
          is_as_good(way.choices, choices) and not is_among(key_of(steps, way.choices), known)
        }
      }
    }
  }
}
