// Finds the best ways to say a name in one language, without trying them all.
//
// A name of n letters can have 2^n pronunciations or more, so branches are dropped after each
// step, but only those that can't matter. Two branches that end in the same sound gain the same
// sounds from whatever follows, so they stay distinct and keep their order. If more than `limit`
// such branches are ahead of one, it can neither give a key nor be needed to show a cut.
import ./pronunciation { allows, is_in_language }
import ./rule { Sound }
import ./rulebook { Step }

// A pronunciation: for each step, the position of the sound that was chosen. The cost is their sum.
pub data Reading { choices: List<Size>, cost: Int }

// A pronunciation of the steps so far. It continues the branch at `parent` in the layer before.
data Branch { prefix: Prefix, cost: Int, parent: Size, choice: Size }

// The start of a key. Equal ones have the same id, so even long ones are quick to copy and compare.
data Prefix { id: Size, last: Char? }

// The id of each prefix, by the id of the one that's a sound shorter, and that sound.
type Prefixes { ids: Map<(Size, Char), Size> }

const silence = Prefix { id: 0, last: none }

fn Prefixes.extended(edit self, start: Prefix, symbols: Str) -> Prefix {
  var prefix = start
  for symbol in symbols.chars {
    if prefix.last == symbol { continue }
    unused_id = @ids.size + 1
    prefix = Prefix { id: @ids.get_or_insert((prefix.id, symbol), unused_id), last: symbol }
  }

  prefix
}

// Returns the best reading of each of the best keys, in order. There's one more than `limit` if
// the language has that many keys.
pub fn best_readings(steps: [Step], language: Str, limit: Int) -> List<Reading> {
  claim every reading in result { is_in_language(steps, reading.choices, language) }

  var prefixes = Prefixes { ids: Map() }
  var layers: List<List<Branch>> = [[Branch { prefix: silence, cost: 0, parent: 0, choice: 0 }]]
  for at, step in steps {
    invariant every i in 0..at {
      every branch in layers[i + 1] { allows(steps[i].sounds, branch.choice, language) }
    }

    var branches = branch_out(layers[at], step.sounds, language, edit prefixes)
    keep_best(edit branches, limit)
    layers.push(branches)
  }

  var readings = List<Reading>()
  for rank, branch in layers[steps.size] {
    if rank > limit { break }
    readings.push(Reading { choices: trace_back(layers, rank), cost: branch.cost })
  }

  readings
}

// Continues each branch by each sound that the language allows. The loops are nested this way so
// that branches of equal cost come out in the order of `Reading.is_better_than`.
fn branch_out(
  parents: [Branch],
  sounds: [Sound],
  language: Str,
  edit prefixes: Prefixes,
) -> List<Branch> {
  claim every branch in result { allows(sounds, branch.choice, language) }

  var branches = List<Branch>()
  for choice, sound in sounds {
    if not sound.suits(language) { continue }
    for parent, branch in parents {
      prefix = prefixes.extended(branch.prefix, sound.symbols)
      branches.push(Branch { prefix, cost: branch.cost + choice, parent, choice })
    }
  }

  branches
}

// Ranks the branches, and drops those that repeat a better one or are too far behind.
fn keep_best(edit branches: List<Branch>, limit: Int) {
  claim every branch in branches { (old branches).has(branch) }

  if branches.size <= 1 { return }
  branches.sort_by(branch => branch.cost)

  var seen = Set<Size>(), kept_ending_in = Map<Char?, Int>()
  branches.retain(branch => {
    edit ahead = kept_ending_in.get_or_insert(branch.prefix.last, 0)
    if ahead > limit or not seen.add(branch.prefix.id) { return false }
    ahead += 1
    true
  })
}

// Returns the choices that led to the branch at `rank` in the last layer.
fn trace_back(layers: [List<Branch>], rank: Size) -> List<Size> {
  claim result.size == layers.size - 1
  claim every i, choice in result {
    any branch in layers[i + 1] { branch.choice == choice }
  }

  var choices = List<Size>.filled(layers.size - 1, 0), position = rank
  for at in reverse 0..layers.size - 1 {
    branch = layers[at + 1][position]
    choices[at] = branch.choice
    position = branch.parent
  }

  choices
}

// The cheaper reading is better. In a tie, it's the one with the likelier sound at the last step
// where they differ, so that the limit cuts off variants of a name's end before those of its start.
pub fn Reading.is_better_than(self, other: Reading) -> Bool {
  if @cost != other.cost { return @cost < other.cost }
  for at, choice in reverse @choices {
    if choice != other.choices[at] { return choice < other.choices[at] }
  }

  false
}
