// Turns the best pronunciations in each language into one ranked set of keys.
import ./pronunciation {
  has_no_repeats, is_among, is_as_good, is_better, is_compatible, key_of, longest_list, merged,
  one_is_better, spoken,
}
import ./rulebook { Step }
import ./search { Pronunciation }

// The most keys that a caller wants.
pub type Limit = Int where it >= 1

pub data Keys {
  // The likeliest comes first.
  ranked: List<Text>,
  // Whether the name has more keys than the limit allowed.
  is_cut_off: Bool,
}

pub fn best_keys(steps: [Step], limit: Limit) -> Keys {
  claim every key in result.ranked { is_key(steps, key) and has_no_repeats(key.char_list()) }
  claim are_distinct(result.ranked)
  claim result.ranked.size <= limit
  claim if result.is_cut_off {
    result.ranked.size == limit and has_another_key(steps, result.ranked)
  }

  claim result.is_cut_off or has_every_key(steps, result.ranked)
  claim are_best_first(steps, result.ranked)

  var ranked = List<Text>(), seen = Set<Text>()
  ways = candidates(steps, limit)
  for done, way in ways {
    invariant are_best_first(steps, ranked)
    invariant every key in seen { ranked.has(key) }
    invariant every earlier in ways[..done] { is_among(key_of(steps, earlier.choices), ranked) }
    invariant ranked.size <= limit and are_distinct(ranked)
    invariant every key in ranked {
      seen.has(key) and is_key(steps, key) and has_no_repeats(key.char_list())
    }

    key = Text.from_chars(spell(steps, way.choices))

    // Stating these here keeps the proof quick.
    prove key.char_list() == key_of(steps, way.choices) and is_key(steps, key)
    if seen.has(key) { continue }
    if ranked.size == limit { return Keys { ranked, is_cut_off: true } }
    proof next_way_is_best(steps, ways, done, ranked, limit)
    proof best_comes_next(steps, ranked, key, way.choices)
    seen.add(key)
    ranked.push(key)
  }

  proof next_way_is_best(steps, ways, ways.size, ranked, limit)
  Keys { ranked, is_cut_off: false }
}

// Sounds are compatible if one language has them all, so each language is searched by itself.
fn candidates(steps: [Step], limit: Limit) -> List<Pronunciation> {
  claim every way in result { is_compatible(steps, way.choices) }
  claim are_in_order(result) and lead_to_every_key(result, steps, limit)

  var ways = List<Pronunciation>()
  languages = languages_to_try(steps)
  for language in languages {
    invariant every way in ways {
      is_compatible(steps, way.choices)
        and way.choices.size == steps.size
        and way.cost == way.choices.sum()
    }

    ways.append(search.best_pronunciations(steps, language, limit))
  }

  prove every a in ways {
    every b in ways {
      is_as_good(a.choices, b.choices) != is_better(b.choices, a.choices)
    }
  } by {
    one_is_better(a.choices, b.choices)
  }

  ways.sort_with((a, b) => a.is_better_than(b))
  prove every tried in languages { search.miss_nothing(ways, steps, tried, limit) }
  ways
}

// A language that no step mentions could only use the untagged sounds, as all the others can.
fn languages_to_try(steps: [Step]) -> List<Str> {
  claim result.size > 0
  claim every step in steps {
    every sound in step.sounds {
      every tag in sound.languages { result.has(tag) }
    }
  }

  var languages = List<Str>()
  for step in steps {
    for sound in step.sounds {
      for tag in sound.languages { languages.push_unique(tag) }
    }
  }

  if languages.is_empty() { languages.push("any") }
  languages
}

// Joins the chosen sounds, and merges each run of one sound.
fn spell(steps: [Step], choices: [Size]) -> List<Char> {
  proved require is_compatible(steps, choices)
  claim result == key_of(steps, choices)
  claim has_no_repeats(result)

  var key = List<Char>()
  for at, step in steps {
    invariant key == merged(spoken(steps, choices, at))

    symbols = step.sounds[choices[at]].symbols.char_list()
    for done, symbol in symbols {
      invariant key == merged(spoken(steps, choices, at) + symbols[..done])

      if key.last() != symbol { key.push(symbol) }
    }
  }

  key
}

// Whether a key is one sound from each step, all in one language, with repeats merged.
pub spec fn is_key(steps: [Step], key: Str) -> Bool {
  opaque
  any choices: List<Size> {
    is_compatible(steps, choices) and key.char_list() == key_of(steps, choices)
  }
}

// Whether each way to say the name in one language has its key here.
pub spec fn has_every_key(steps: [Step], keys: [Text]) -> Bool {
  opaque
  every choices: List<Size> {
    not is_compatible(steps, choices) or is_among(key_of(steps, choices), keys)
  }
}

// Whether each key is that of the best pronunciation that doesn't give an earlier one.
pub spec fn are_best_first(steps: [Step], keys: [Text]) -> Bool {
  opaque
  every i, key in keys {
    any best: List<Size> {
      key.char_list() == key_of(steps, best) and is_best_of_the_rest(steps, best, keys[..i])
    }
  }
}

spec fn is_best_of_the_rest(steps: [Step], best: [Size], earlier: [Text]) -> Bool {
  opaque
  is_compatible(steps, best) and every other: List<Size> {
    not is_compatible(steps, other)
      or is_among(key_of(steps, other), earlier)
      or is_as_good(best, other)
  }
}

pub spec fn has_another_key(steps: [Step], keys: [Text]) -> Bool {
  any key: Text { is_key(steps, key) and not keys.has(key) }
}

pub spec fn are_distinct(keys: [Text]) -> Bool {
  every i in 0..keys.size {
    every j in 0..i { keys[i] != keys[j] }
  }
}

spec fn are_in_order(ways: [Pronunciation]) -> Bool {
  opaque
  every j, way in ways {
    every i in 0..j { is_as_good(ways[i].choices, way.choices) }
  }
}

// Whichever keys a caller has already, the best way to get another one, in any language, is here.
spec fn lead_to_every_key(ways: [Pronunciation], steps: [Step], limit: Int) -> Bool {
  opaque
  every choices: List<Size> {
    every known: List<Text> {
      if is_compatible(steps, choices)
          and known.size <= limit
          and not is_among(key_of(steps, choices), known) {
        any way in ways {
          is_as_good(way.choices, choices) and not is_among(key_of(steps, way.choices), known)
        }
      }
    }
  }
}

proof fn next_way_is_best(
  steps: [Step],
  ways: [Pronunciation],
  done: Size,
  keys: [Text],
  limit: Int,
) {
  require are_in_order(ways), lead_to_every_key(ways, steps, limit)
  require done <= ways.size, keys.size <= min(limit, longest_list)
  require every way in ways { is_compatible(steps, way.choices) }
  require every earlier in ways[..done] { is_among(key_of(steps, earlier.choices), keys) }
  claim if ways.get(done) is some(next) {
    is_best_of_the_rest(steps, next.choices, keys)
  } else {
    has_every_key(steps, keys)
  }

  unfold are_in_order(ways)
}

proof fn best_comes_next(steps: [Step], keys: [Text], key: Text, best: [Size]) {
  require are_best_first(steps, keys), is_best_of_the_rest(steps, best, keys)
  require key.char_list() == key_of(steps, best), best.size <= longest_list
  claim are_best_first(steps, keys + [key])
}

pub proof fn has_only_their_sounds(steps: [Step], key: Str) {
  require is_key(steps, key)
  claim every symbol in key.char_list() { pronunciation.can_sound(steps, symbol) }

  prove every choices: List<Size> {
    every symbol in key_of(steps, choices) { pronunciation.can_sound(steps, symbol) }
  } by {
    pronunciation.speaks_only_its_sounds(steps, choices, steps.size)
    pronunciation.merging_adds_nothing(spoken(steps, choices, steps.size))
  }
}
