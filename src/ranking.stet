// Turns the best pronunciations in each language into one ranked set of keys.
import ./rulebook { Step }
import ./search { Reading }

// The most keys that a caller wants.
pub type Limit = Int where it >= 1

pub data Keys {
  // The likeliest comes first.
  ranked: List<Text>,
  // Whether the name has more keys than the limit allowed.
  is_cut_off: Bool,
}

pub fn best_keys(steps: [Step], limit: Limit) -> Keys {
  var ranked = List<Text>(), seen = Set<Text>()
  for reading in candidates(steps, limit) {
    key = Text.from_chars(spell(steps, reading.choices))
    if seen.has(key) { continue }
    if ranked.size == limit { return Keys { ranked, is_cut_off: true } }
    seen.add(key)
    ranked.push(key)
  }

  Keys { ranked, is_cut_off: false }
}

// Sounds are compatible if one language has them all, so each language is searched by itself.
fn candidates(steps: [Step], limit: Limit) -> List<Reading> {
  var readings = List<Reading>()
  for language in languages_to_try(steps) {
    readings.append(search.best_readings(steps, language, limit))
  }

  readings.sort_with((a, b) => a.is_better_than(b))
  readings
}

// A language that no step mentions could only use the untagged sounds, as all the others can.
fn languages_to_try(steps: [Step]) -> List<Str> {
  var languages = List<Str>()
  for step in steps {
    for sound in step.sounds {
      for tag in sound.languages { languages.push_unique(tag) }
    }
  }

  if languages.is_empty() { languages.push("any") }
  languages
}

// Joins the chosen sounds, and merges each run of one sound.
fn spell(steps: [Step], choices: [Size]) -> List<Char> {
  var key = List<Char>()
  for at, step in steps {
    for symbol in step.sounds[choices[at]].symbols.chars {
      if key.last() != symbol { key.push(symbol) }
    }
  }

  key
}
