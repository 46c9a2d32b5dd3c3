// Holds a table of rules, and splits a name into the letter groups that they match.
import unicode
import ./context { Context }
import ./letters
import ./rule { Problem, Rule, Sound }

// A rule that has been checked, with its letters folded and its contexts parsed.
data Entry { group: List<Char>, before: Context, after: Context, sounds: List<Sound> }

pub type Rulebook {
  entries: List<Entry>,
  // The positions in `entries` of the rules that start with each letter, in order.
  by_initial: Map<Char, List<Size>>,
  // Every letter that a rule names. These keep their accents.
  alphabet: Set<Char>,
}

// The letters of a name from `start` up to `end`, and the sounds that they might make.
pub data Step { start: Size, end: Size, sounds: List<Sound> }

pub fn Rulebook.new() -> Rulebook { Rulebook { entries: [], by_initial: Map(), alphabet: Set() } }

pub fn Rulebook.add(edit self, rule: Rule) fails Problem {
  entry = compile(rule)

  // Someone who writes a row for each language expects a branch, and would lose all but the first.
  if @starting_with(entry.group[0]).any(index => @entries[index].hides(entry)) { fail :never_used }

  @alphabet.extend(entry.group + entry.before.letters() + entry.after.letters())
  @by_initial.get_or_insert(entry.group[0], []).push(@entries.size)
  @entries.push(entry)
}

fn compile(rule: Rule) -> Entry fails Problem {
  group = letters.fold_strictly(rule.letters) else fail :bad_letters
  if group.is_empty() { fail :bad_letters }
  before = context.parse(rule.before, :before) else fail :bad_before
  after = context.parse(rule.after, :after) else fail :bad_after
  if rule.sounds.is_empty() { fail :no_sounds }
  if rule.sounds.any(sound => sound.languages.any(tag => tag.is_blank())) { fail :bad_language }

  sounds = rule.sounds.map(sound => Sound {
    symbols: sound.symbols,
    languages: sound.languages.map(tag => unicode.name_key(tag)),
  })

  Entry { group, before, after, sounds }
}

fn Entry.hides(self, later: Entry) -> Bool {
  @group == later.group and @before.covers(later.before) and @after.covers(later.after)
}

fn Entry.fits(self, name: [Char], at: Size) -> Bool {
  end = at + @group.size
  end <= name.size
    and name[at..end] == @group
    and @before.fits_before(name, at)
    and @after.fits_after(name, end)
}

fn Rulebook.starting_with(self, letter: Char) -> [Size] {
  if @by_initial.get(letter) is some(indexes) { indexes[..] } else { [] }
}

// Returns the letters of a name, as these rules see them.
pub fn Rulebook.letters_of(self, name: Str) -> List<Char> {
  letters.simplify(letters.fold(name), @alphabet)
}

// Splits a name from left to right. A letter that no rule fits stands for itself, so that names in
// an alphabet that the table doesn't cover still get keys, and don't all get the same one.
pub fn Rulebook.split(self, name: [Char]) -> List<Step> {
  var steps = List<Step>(), at: Size = 0
  while at < name.size {
    step = @step_at(name, at)
    at = step.end
    steps.push(step)
  }

  steps
}

fn Rulebook.step_at(self, name: [Char], at: Size) -> Step {
  require at < name.size

  if @longest_fit(name, at) is some(index) {
    entry = @entries[index]
    return Step { start: at, end: at + entry.group.size, sounds: entry.sounds }
  }

  Step { start: at, end: at + 1, sounds: [Sound { symbols: "{name[at]}" }] }
}

// Returns the position of the longest rule that fits, or of the first of several that are as long.
fn Rulebook.longest_fit(self, name: [Char], at: Size) -> Size? {
  require at < name.size

  var best: Size? = none, longest = 0
  for index in @starting_with(name[at]) {
    entry = @entries[index]
    if entry.group.size > longest and entry.fits(name, at) {
      best = index
      longest = entry.group.size
    }
  }

  best
}
