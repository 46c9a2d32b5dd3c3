// The terms that the claims about keys are made in, and some facts about them. None of this runs.
//
// A pronunciation is a list of choices: for each step, the position of one of its sounds.
import ./rule { Sound }
import ./rulebook { Step }

// Stet's lists have room for this many items. A proof's lists have no limit, so a lemma needs this
// bound to show that one of its lists is a `List` that code could hold.
pub const longest_list = 1 << 48

// Whether one language has all of the chosen sounds.
pub spec fn is_compatible(steps: [Step], choices: [Size]) -> Bool {
  any language: Text { is_in_language(steps, choices, language) }
}

// Whether each step has a chosen sound, and none of those is tagged only for other languages.
pub spec fn is_in_language(steps: [Step], choices: [Size], language: Str) -> Bool {
  choices.size == steps.size
    and every i, step in steps { allows(step.sounds, choices[i], language) }
}

pub spec fn allows(sounds: [Sound], choice: Size, language: Str) -> Bool {
  choice < sounds.size
    and (sounds[choice].languages.size == 0
      or any tag in sounds[choice].languages { tag == language })
}

// A pronunciation's key is its sounds, with repeats merged.
pub spec fn key_of(steps: [Step], choices: [Size]) -> [Char] {
  merged(spoken(steps, choices, steps.size))
}

// The chosen sounds of the first `count` steps.
pub spec fn spoken(steps: [Step], choices: [Size], count: Int) -> [Char] {
  if count <= 0 { return [] }
  step = steps.get(count - 1) else return []
  choice = choices.get(count - 1) else return []
  sound = step.sounds.get(choice) else return []
  spoken(steps, choices, count - 1) + sound.symbols.char_list()
}

// Leaves out each sound that's the same as the one before it.
pub spec fn merged(symbols: [Char]) -> [Char] {
  claim has_no_repeats(result) and result.last() == symbols.last()

  last = symbols.last() else return []
  earlier = symbols[..symbols.size - 1]
  if earlier.last() == last { merged(earlier) } else { merged(earlier) + [last] }
}

pub spec fn has_no_repeats(symbols: [Char]) -> Bool {
  every i in 1..symbols.size { symbols[i - 1] != symbols[i] }
}

pub spec fn can_sound(steps: [Step], symbol: Char) -> Bool {
  any step in steps {
    any sound in step.sounds { sound.symbols.char_list().has(symbol) }
  }
}

pub spec fn is_among(key: [Char], keys: [Text]) -> Bool {
  any text in keys { text.char_list() == key }
}

// The better pronunciation has the lower sum. In a tie, it has the likelier sound at the last step
// where they differ.
pub spec fn is_better(a: [Size], b: [Size]) -> Bool {
  opaque
  a.sum() < b.sum() or (a.sum() == b.sum() and ends_likelier(a, b))
}

pub spec fn ends_likelier(a: [Size], b: [Size]) -> Bool {
  last_of_a = a.last() else return false
  last_of_b = b.last() else return false
  if last_of_a != last_of_b { return last_of_a < last_of_b }
  ends_likelier(a[..a.size - 1], b[..b.size - 1])
}

pub spec fn is_as_good(a: [Size], b: [Size]) -> Bool { a == b or is_better(a, b) }

pub proof fn better_is_transitive(a: [Size], b: [Size], c: [Size]) {
  require is_better(a, b), is_better(b, c)

  about is_better(a, b), is_better(b, c)
  claim is_better(a, c)
}

// Of two different pronunciations of a name, just one is the better.
pub proof fn one_is_better(a: [Size], b: [Size]) {
  require a.size == b.size
  claim if a == b { not is_better(a, b) } else { is_better(a, b) != is_better(b, a) }
}

// Making the same choice next doesn't change which is better.
pub proof fn stays_better(a: [Size], b: [Size], choice: Size) {
  claim is_better(a + [choice], b + [choice]) == is_better(a, b)
}

pub proof fn ignores_later_choices(steps: [Step], choices: [Size], later: [Size], count: Int) {
  require count <= choices.size
  claim spoken(steps, choices + later, count) == spoken(steps, choices, count)
}

pub proof fn speaks_only_its_sounds(steps: [Step], choices: [Size], count: Int) {
  claim every symbol in spoken(steps, choices, count) { can_sound(steps, symbol) }

  if count > 0 { speaks_only_its_sounds(steps, choices, count - 1) }
}

pub proof fn merging_adds_nothing(symbols: [Char]) {
  claim every symbol in merged(symbols) { symbols.has(symbol) }

  if symbols.size > 0 { merging_adds_nothing(symbols[..symbols.size - 1]) }
}

// Merging the start of a key early changes nothing.
pub proof fn merges_in_parts(start: [Char], rest: [Char]) {
  claim merged(merged(start) + rest) == merged(start + rest)

  if rest.size > 0 {
    merges_in_parts(start, rest[..rest.size - 1])
  } else {
    merges_nothing(merged(start))
  }
}

pub proof fn merges_nothing(key: [Char]) {
  require has_no_repeats(key)
  claim merged(key) == key
}

// Two keys that end in the same sound gain the same sounds from whatever follows.
pub proof fn stay_distinct(a: [Char], b: [Char], rest: [Char]) {
  require merged(a) != merged(b), a.last() == b.last()
  claim merged(a + rest) != merged(b + rest)

  if rest.size > 0 { stay_distinct(a, b, rest[..rest.size - 1]) }
}

pub proof fn one_is_new(keys: [List<Char>], known: [Text]) {
  require keys.size > known.size, keys.all_distinct(key => key)
  claim any key in keys { not is_among(key, known) }

  if every key in keys { is_among(key, known) } {
    pigeonhole(keys, key => key, known.map(text => text.chars.remaining()))
  }
}

pub proof fn can_be_said(steps: [Step], language: Str) {
  require steps.size <= longest_list
  require every step in steps {
    any sound in step.sounds { sound.suits(language) }
  }

  claim any choices: List<Size> { is_in_language(steps, choices, language) }

  choices = steps.map(step => step.sounds.find_where(sound => sound.suits(language)) else 0)
  prove is_in_language(steps, choices, language)
}
