// Turns the best pronunciations in each language into one ranked set of keys.
import ./pronunciation { has_no_repeats, is_compatible, key_of, merged, spoken }
import ./rulebook { Step }
import ./search { Reading }

// The most keys that a caller wants.
pub type Limit = Int where it >= 1

pub data Keys {
  // The likeliest comes first.
  ranked: List<Text>,
  // Whether the name has more keys than the limit allowed.
  is_cut_off: Bool,
}

pub fn best_keys(steps: [Step], limit: Limit) -> Keys {
  claim every key in result.ranked { is_key(steps, key) and has_no_repeats(key.char_list()) }
  claim are_distinct(result.ranked)
  claim result.ranked.size <= limit
  claim if result.is_cut_off {
    result.ranked.size == limit and has_another_key(steps, result.ranked)
  }

  var ranked = List<Text>(), seen = Set<Text>()
  for reading in candidates(steps, limit) {
    invariant ranked.size <= limit and are_distinct(ranked)
    invariant every key in ranked {
      seen.has(key) and is_key(steps, key) and has_no_repeats(key.char_list())
    }

    key = Text.from_chars(spell(steps, reading.choices))
    if seen.has(key) { continue }
    if ranked.size == limit { return Keys { ranked, is_cut_off: true } }
    seen.add(key)
    ranked.push(key)
  }

  Keys { ranked, is_cut_off: false }
}

// Sounds are compatible if one language has them all, so each language is searched by itself.
fn candidates(steps: [Step], limit: Limit) -> List<Reading> {
  claim every reading in result { is_compatible(steps, reading.choices) }

  var readings = List<Reading>()
  for language in languages_to_try(steps) {
    readings.append(search.best_readings(steps, language, limit))
  }

  readings.sort_with((a, b) => a.is_better_than(b))
  readings
}

// A language that no step mentions could only use the untagged sounds, as all the others can.
fn languages_to_try(steps: [Step]) -> List<Str> {
  var languages = List<Str>()
  for step in steps {
    for sound in step.sounds {
      for tag in sound.languages { languages.push_unique(tag) }
    }
  }

  if languages.is_empty() { languages.push("any") }
  languages
}

// Joins the chosen sounds, and merges each run of one sound.
fn spell(steps: [Step], choices: [Size]) -> List<Char> {
  claim result == key_of(steps, choices)
  claim has_no_repeats(result)

  var key = List<Char>()
  for at, step in steps {
    invariant key == merged(spoken(steps, choices, at))

    symbols = step.sounds[choices[at]].symbols.char_list()
    for done, symbol in symbols {
      invariant key == merged(spoken(steps, choices, at) + symbols[..done])

      if key.last() != symbol { key.push(symbol) }
    }
  }

  key
}

// Whether a key is one sound from each step, all in one language, with repeats merged.
pub spec fn is_key(steps: [Step], key: Str) -> Bool {
  any choices: List<Size> {
    is_compatible(steps, choices) and key.char_list() == key_of(steps, choices)
  }
}

pub spec fn has_another_key(steps: [Step], keys: [Text]) -> Bool {
  any key: Text { is_key(steps, key) and not keys.has(key) }
}

pub spec fn are_distinct(keys: [Text]) -> Bool {
  every i in 0..keys.size {
    every j in 0..i { keys[i] != keys[j] }
  }
}
