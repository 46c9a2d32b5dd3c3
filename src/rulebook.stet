// Holds a table of rules, and splits a name into the letter groups that they match.
import ./alphabet { Alphabet }
import ./context { Context }
import ./folding
import ./rule { Problem, Rule, Sound, is_sound, is_tag, is_visible }

// A rule that has been checked, with its letters folded and its contexts parsed.
data Entry { group: List<Char>, before: Context, after: Context, sounds: List<Sound> }
  where group.size > 0

pub type Rulebook {
  entries: List<Entry>,
  // The positions in `entries` of the rules that start with each letter, in order.
  by_initial: Map<Char, List<Size>>,
  // The same for each whole letter group, so that a new rule is only compared with its rivals.
  by_group: Map<List<Char>, List<Size>>,
  // Every letter that a rule names. These keep their marks.
  alphabet: Alphabet,
}
  // However a rule was given, none of its sounds can put a stray character in a key.
  claim every entry in @entries {
    every sound in entry.sounds { sound.symbols.char_list().all(is_visible) }
  }
  claim every _, indexes in @by_initial {
    (every index in indexes { index < @entries.size }) and is_rising(indexes)
  }
  claim every _, indexes in @by_group {
    every index in indexes { index < @entries.size }
  }
  claim every index, entry in @entries {
    @by_initial.get(entry.group[0]) is some(indexes) and indexes.has(index)
  }

// The letters of a name from `start` up to `end`, and the sounds that they might make.
pub data Step { start: Size, end: Size, sounds: List<Sound> }

pub fn Rulebook.new() -> Rulebook {
  Rulebook { entries: [], by_initial: Map(), by_group: Map(), alphabet: Alphabet.new() }
}

pub fn Rulebook.add(edit self, rule: Rule) fails Problem {
  claim if succeeds {
    @entries.size == old @entries.size + 1
      and @entries[..old @entries.size] == old @entries
      and @entries[old @entries.size].is_from(rule)
  }

  claim if fails { not is_well_formed(rule) or @never_uses(rule) }
  claim if fails { identical(self, old self) }

  entry = compile(rule)

  // Someone who writes a row for each language expects a branch, and would lose all but the first.
  if @with_group(entry.group).any(index => @entries[index].hides(entry)) { fail :never_used }

  @alphabet.add(entry.group)
  for spelling in entry.before.spellings() + entry.after.spellings() { @alphabet.add(spelling) }
  @by_initial.get_or_insert(entry.group[0], []).push(@entries.size)
  @by_group.get_or_insert(entry.group, []).push(@entries.size)
  @entries.push(entry)
}

fn compile(rule: Rule) -> Entry fails Problem {
  claim succeeds == is_well_formed(rule)
  claim if succeeds { result.is_from(rule) }

  group = folding.fold_strictly(rule.letters) else fail :bad_letters
  if group.is_empty() { fail :bad_letters }
  before = context.parse(rule.before, :before) else fail :bad_before
  after = context.parse(rule.after, :after) else fail :bad_after
  if rule.sounds.is_empty() { fail :no_sounds }
  if not rule.sounds.all(sound => is_sound(sound.symbols)) { fail :bad_sound }
  if not rule.sounds.all(sound => sound.languages.all(tag => is_tag(tag))) { fail :bad_language }

  Entry { group, before, after, sounds: rule.sounds.map(sound => sound.normalized()) }
}

fn Entry.hides(self, later: Entry) -> Bool {
  claim if result { @applies_wherever(later) }

  @group == later.group and @before.covers(later.before) and @after.covers(later.after)
}

fn Entry.fits(self, name: [Char], at: Size) -> Bool {
  claim result == @applies(name, at)

  end = at + @group.size
  end <= name.size
    and name[at..end] == @group
    and @before.fits_before(name[..at])
    and @after.fits_after(name[end..])
}

fn Rulebook.starting_with(self, letter: Char) -> [Size] {
  if @by_initial.get(letter) is some(indexes) { indexes[..] } else { [] }
}

fn Rulebook.with_group(self, group: [Char]) -> [Size] {
  if @by_group.get(group) is some(indexes) { indexes[..] } else { [] }
}

// Whether every rule has a sound that suits the language.
pub fn Rulebook.speaks(self, language: Str) -> Bool {
  @entries.all(entry => entry.sounds.any(sound => sound.suits(language)))
}

// Returns the letters of a name, as these rules see them.
pub fn Rulebook.letters_of(self, name: Str) -> List<Char> { @alphabet.simplify(folding.fold(name)) }

// Splits a name from left to right. A letter that no rule fits stands for itself, so that names in
// an alphabet that the table doesn't cover still get keys, and don't all get the same one.
pub fn Rulebook.split(self, name: [Char]) -> List<Step> {
  claim @is_split(name, result)
  claim every language: Text {
    not @speaks(language) or every step in result {
      any sound in step.sounds { sound.suits(language) }
    }
  }

  var steps = List<Step>(), at: Size = 0
  while at < name.size {
    decreases name.size - at

    // Each step starts where the last one ended.
    invariant at <= name.size and at == end_of(steps, steps.size)

    step = @step_at(name, at)
    at = step.end
    steps.push(step)
  }

  steps
}

fn Rulebook.step_at(self, name: [Char], at: Size) -> Step {
  require at < name.size
  claim at < result.end <= name.size
  claim result.start == at and @is_step(name, result)

  if @longest_fit(name, at) is some(index) {
    entry = @entries[index]
    return Step { start: at, end: at + entry.group.size, sounds: entry.sounds }
  }

  Step { start: at, end: at + 1, sounds: [Sound { symbols: "{name[at]}" }] }
}

// Returns the position of the longest rule that fits, or of the first of several that are as long.
fn Rulebook.longest_fit(self, name: [Char], at: Size) -> Size? {
  require at < name.size
  claim if result is some(index) { @wins(index, name, at) } else { @has_no_rule(name, at) }

  var best: Size? = none, longest = 0
  candidates = @starting_with(name[at])

  // Looking only at the rules that start with this letter misses none that fit.
  prove every index, entry in @entries {
    if entry.applies(name, at) { candidates.has(index) }
  }

  for done, index in candidates {
    invariant if best is some(found) {
      found < @entries.size
        and candidates[..done].has(found)
        and @entries[found].applies(name, at)
        and @entries[found].group.size == longest
    } else {
      longest == 0
    }

    invariant every tried in candidates[..done] {
      tried < @entries.size
        and if @entries[tried].applies(name, at) {
          best is some(found)
            and (@entries[tried].group.size < longest
              or (@entries[tried].group.size == longest and found <= tried))
        }
    }

    entry = @entries[index]
    if entry.group.size > longest and entry.fits(name, at) {
      best = index
      longest = entry.group.size
    }
  }

  best
}

// Whether the book has just these rules, in this order.
pub spec fn Rulebook.holds(self, rules: [Rule]) -> Bool {
  @entries.size == rules.size and every i, rule in rules { @entries[i].is_from(rule) }
}

spec fn Entry.is_from(self, rule: Rule) -> Bool {
  folding.fold_strictly(rule.letters) == @group
    and context.parse(rule.before, :before) == @before
    and context.parse(rule.after, :after) == @after
    and @sounds.size == rule.sounds.size
    and every i, sound in rule.sounds {
      (if sound.symbols == "-" {
        @sounds[i].symbols == ""
      } else {
        @sounds[i].symbols == sound.symbols
      })
        and @sounds[i].languages.size == sound.languages.size
        and every j, tag in sound.languages { @sounds[i].languages[j] == folding.fold_tag(tag) }
    }
}

pub spec fn is_well_formed(rule: Rule) -> Bool {
  (folding.fold_strictly(rule.letters) is some(group) and group.size > 0)
    and context.parse(rule.before, :before) is not none
    and context.parse(rule.after, :after) is not none
    and rule.sounds.size > 0
    and every sound in rule.sounds {
      is_sound(sound.symbols) and every tag in sound.languages { is_tag(tag) }
    }
}

// Whether a rule that came after the book's own would lose to one of them in every name.
pub spec fn Rulebook.never_uses(self, rule: Rule) -> Bool {
  any later: Entry {
    later.is_from(rule) and any earlier in @entries { earlier.applies_wherever(later) }
  }
}

spec fn Entry.applies_wherever(self, later: Entry) -> Bool {
  @group == later.group and every name: List<Char> {
    every at in 0..name.size { @applies(name, at) or not later.applies(name, at) }
  }
}

// Whether the steps cover the name from start to end, and each is right for its position.
spec fn Rulebook.is_split(self, name: [Char], steps: [Step]) -> Bool {
  end_of(steps, steps.size) == name.size
    and every i, step in steps { step.start == end_of(steps, i) and @is_step(name, step) }
}

// Where the first `count` steps end.
spec fn end_of(steps: [Step], count: Int) -> Int {
  if 1 <= count <= steps.size { steps[count - 1].end } else { 0 }
}

// A step has the letters and the sounds of the rule that wins where it starts. If there's none,
// it's one letter, which stands for itself in every language.
spec fn Rulebook.is_step(self, name: [Char], step: Step) -> Bool {
  step.start < step.end <= name.size
    and if @has_no_rule(name, step.start) {
      step.end == step.start + 1
        and step.sounds is [sound]
        and sound.symbols.char_list() == [name[step.start]]
        and sound.languages.size == 0
    } else {
      any index, entry in @entries {
        @wins(index, name, step.start)
          and step.end == step.start + entry.group.size
          and step.sounds == entry.sounds
      }
    }
}

spec fn Rulebook.has_no_rule(self, name: [Char], at: Int) -> Bool {
  every entry in @entries { not entry.applies(name, at) }
}

// The rule at `index` applies, and any other that does is shorter, or is as long and comes later.
spec fn Rulebook.wins(self, index: Int, name: [Char], at: Int) -> Bool {
  winner = @entries.get(index) else return false
  winner.applies(name, at) and every other, entry in @entries {
    not entry.applies(name, at)
      or entry.group.size < winner.group.size
      or (entry.group.size == winner.group.size and index <= other)
  }
}

// The name has the rule's letters at `at`, and its contexts describe what's on each side of them.
spec fn Entry.applies(self, name: [Char], at: Int) -> Bool {
  end = at + @group.size
  0 <= at
    and end <= name.size
    and name[at..end] == @group
    and @before.describes_end_of(name[..at])
    and @after.describes_start_of(name[end..])
}

spec fn is_rising(indexes: [Size]) -> Bool {
  every j in 0..indexes.size {
    every i in 0..j { indexes[i] < indexes[j] }
  }
}
