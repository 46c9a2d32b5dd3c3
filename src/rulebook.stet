// Holds a table of rules, and splits a name into the letter groups that they match.
import unicode
import ./context { Context }
import ./letters
import ./rule { Problem, Rule, Sound }

// A rule that has been checked, with its letters folded and its contexts parsed.
data Entry { group: List<Char>, before: Context, after: Context, sounds: List<Sound> }

pub type Rulebook {
  entries: List<Entry>,
  // The positions in `entries` of the rules that start with each letter, in order.
  by_initial: Map<Char, List<Size>>,
  // Every letter that a rule names. These keep their accents.
  alphabet: Set<Char>,
}
  claim every _, indexes in @by_initial {
    every index in indexes { index < @entries.size }
  }
  claim every index, entry in @entries {
    entry.group.size > 0 and @by_initial.get(entry.group[0]) is some(indexes) and indexes.has(index)
  }

// The letters of a name from `start` up to `end`, and the sounds that they might make.
pub data Step { start: Size, end: Size, sounds: List<Sound> }

pub fn Rulebook.new() -> Rulebook { Rulebook { entries: [], by_initial: Map(), alphabet: Set() } }

pub fn Rulebook.add(edit self, rule: Rule) fails Problem {
  claim if succeeds { @entries == old @entries + [compile(rule)] }

  entry = compile(rule)

  // Someone who writes a row for each language expects a branch, and would lose all but the first.
  if @starting_with(entry.group[0]).any(index => @entries[index].hides(entry)) { fail :never_used }

  @alphabet.extend(entry.group + entry.before.letters() + entry.after.letters())
  @by_initial.get_or_insert(entry.group[0], []).push(@entries.size)
  @entries.push(entry)
}

fn compile(rule: Rule) -> Entry fails Problem {
  group = letters.fold_strictly(rule.letters) else fail :bad_letters
  if group.is_empty() { fail :bad_letters }
  before = context.parse(rule.before, :before) else fail :bad_before
  after = context.parse(rule.after, :after) else fail :bad_after
  if rule.sounds.is_empty() { fail :no_sounds }
  if rule.sounds.any(sound => sound.languages.any(tag => tag.is_blank())) { fail :bad_language }

  sounds = rule.sounds.map(sound => Sound {
    symbols: sound.symbols,
    languages: sound.languages.map(tag => unicode.name_key(tag)),
  })

  Entry { group, before, after, sounds }
}

fn Entry.hides(self, later: Entry) -> Bool {
  @group == later.group and @before.covers(later.before) and @after.covers(later.after)
}

fn Entry.fits(self, name: [Char], at: Size) -> Bool {
  end = at + @group.size
  end <= name.size
    and name[at..end] == @group
    and @before.fits_before(name[..at])
    and @after.fits_after(name[end..])
}

fn Rulebook.starting_with(self, letter: Char) -> [Size] {
  if @by_initial.get(letter) is some(indexes) { indexes[..] } else { [] }
}

// Returns the letters of a name, as these rules see them.
pub fn Rulebook.letters_of(self, name: Str) -> List<Char> {
  letters.simplify(letters.fold(name), @alphabet)
}

// Splits a name from left to right. A letter that no rule fits stands for itself, so that names in
// an alphabet that the table doesn't cover still get keys, and don't all get the same one.
pub fn Rulebook.split(self, name: [Char]) -> List<Step> {
  claim @is_split(name, result)

  var steps = List<Step>(), at: Size = 0
  while at < name.size {
    decreases name.size - at
    invariant at <= name.size and at == end_of(steps, steps.size)

    step = @step_at(name, at)
    at = step.end
    steps.push(step)
  }

  steps
}

fn Rulebook.step_at(self, name: [Char], at: Size) -> Step {
  require at < name.size
  claim result.start == at and @is_step(name, result)

  if @longest_fit(name, at) is some(index) {
    entry = @entries[index]
    return Step { start: at, end: at + entry.group.size, sounds: entry.sounds }
  }

  Step { start: at, end: at + 1, sounds: [Sound { symbols: "{name[at]}" }] }
}

// Returns the position of the longest rule that fits, or of the first of several that are as long.
fn Rulebook.longest_fit(self, name: [Char], at: Size) -> Size? {
  require at < name.size
  claim if result is some(index) {
    index < @entries.size and @entries[index].fits(name, at) and every other in @entries {
      if other.fits(name, at) { other.group.size <= @entries[index].group.size }
    }
  } else {
    every entry in @entries { not entry.fits(name, at) }
  }

  var best: Size? = none, longest = 0
  candidates = @starting_with(name[at])

  // Looking only at the rules that start with this letter misses none that fit.
  prove every index, entry in @entries {
    if entry.fits(name, at) { candidates.has(index) }
  }

  for done, index in candidates {
    invariant if best is some(found) {
      found < @entries.size
        and @entries[found].fits(name, at)
        and @entries[found].group.size == longest
    } else {
      longest == 0
    }

    invariant every tried in candidates[..done] {
      tried < @entries.size
        and if @entries[tried].fits(name, at) { @entries[tried].group.size <= longest }
    }

    entry = @entries[index]
    if entry.group.size > longest and entry.fits(name, at) {
      best = index
      longest = entry.group.size
    }
  }

  best
}

// Whether the steps cover the name from start to end, and each is right for its position.
spec fn Rulebook.is_split(self, name: [Char], steps: [Step]) -> Bool {
  end_of(steps, steps.size) == name.size
    and every i, step in steps { step.start == end_of(steps, i) and @is_step(name, step) }
}

// Where the first `count` steps end.
spec fn end_of(steps: [Step], count: Int) -> Int {
  if 1 <= count <= steps.size { steps[count - 1].end } else { 0 }
}

// A step is as long as any rule that fits there, and has the sounds of a fitting rule of its
// length. If no rule fits, it's one letter.
spec fn Rulebook.is_step(self, name: [Char], step: Step) -> Bool {
  step.start < step.end <= name.size
    and (every entry in @entries {
      if entry.fits(name, step.start) { entry.group.size <= step.end - step.start }
    })
    and if any entry in @entries { entry.fits(name, step.start) } {
      any entry in @entries {
        entry.fits(name, step.start)
          and step.end == step.start + entry.group.size
          and step.sounds == entry.sounds
      }
    } else {
      step.end == step.start + 1
    }
}
