// Compares the package with a plain model that follows every pronunciation to its end.
import random { Rng }
import soundkeys { InvalidRule, Keys, Rule, Rules, Sound }

const languages: List<Text> = ["dutch", "german", "polish"]

// The model doesn't parse contexts. It knows what each of these few means.
const befores: List<Text> = ["", "", "", "^", "a", "[^a]", "^b c"]
const afters: List<Text> = ["", "", "", "$", "[ab]", "bc", "a$ c"]

fn fits(rule: Rule, left: Str, rest: Str) -> Bool {
  right = rest.strip_prefix(rule.letters) else return false
  fits_left = match rule.before {
    "^" => left == ""
    "a" => left.ends_with("a")
    "[^a]" => left != "" and not left.ends_with("a")
    "^b c" => left == "b" or left.ends_with("c")
    else => true
  }

  fits_right = match rule.after {
    "$" => right == ""
    "[ab]" => right.starts_with("a") or right.starts_with("b")
    "bc" => right.starts_with("bc")
    "a$ c" => right == "a" or right.starts_with("c")
    else => true
  }

  fits_left and fits_right
}

data Pronunciation { symbols: Text, choices: List<Int>, languages: List<Text> }

fn pronunciations(rules: [Rule], name: Str) -> List<Pronunciation> {
  var all: List<Pronunciation> = [Pronunciation { symbols: "", choices: [], languages }]
  var at = 0
  while at < name.size {
    fitting = rules.filter(rule => fits(rule, name[..at], name[at..]))
    letter = name[at..at + 1]
    rule = fitting.sorted_by(rule => -rule.letters.size).first()
      else Rule { letters: letter, sounds: [Sound { symbols: letter }] }

    var longer = List<Pronunciation>()
    for start in all {
      for choice, sound in rule.sounds {
        longer.push(Pronunciation {
          symbols: start.symbols + sound.symbols,
          choices: start.choices + [choice],
          languages: start.languages.filter(
            tag => sound.languages.is_empty() or sound.languages.has(tag)
          ),
        })
      }
    }

    all = longer
    at += rule.letters.size
  }

  all
}

fn all_keys(rules: [Rule], name: Str) -> List<Text> {
  var compatible = pronunciations(rules, name).filter(way => not way.languages.is_empty())
  compatible.sort_by(way => (way.choices.sum(), way.choices.reversed()))

  var keys = List<Text>()
  for way in compatible {
    var symbols = way.symbols.char_list()
    symbols.dedup()
    keys.push_unique(Text.from_chars(symbols))
  }

  keys
}

// Tables and names use so few letters and sounds that rules often compete and branches often meet.

fn pick(edit rng: Rng, options: [Text]) -> Text { options[rng.below(options.size)] }

fn word(edit rng: Rng, alphabet: [Text], size: Int) -> Text {
  var text = ""
  for _ in 0..size { text.add(pick(edit rng, alphabet)) }
  text
}

fn random_rule(edit rng: Rng) -> Rule {
  var sounds = List<Sound>()
  for _ in 0..=rng.below(3) {
    size = rng.below(3)
    symbols = word(edit rng, ["K", "S", "ʃ"], size)
    is_tagged = rng.below(3) == 0
    sounds.push(Sound {
      symbols,
      languages: languages.filter(_ => is_tagged and rng.below(2) == 0),
    })
  }

  size = [1, 1, 1, 1, 2, 2, 3][rng.below(7)]
  letters = word(edit rng, ["a", "b", "c"], size)
  Rule { letters, before: pick(edit rng, befores), after: pick(edit rng, afters), sounds }
}

fn random_table(edit rng: Rng) -> List<Rule> {
  var rules = List<Rule>()
  for _ in 0..14 {
    rule = random_rule(edit rng)
    is_hidden = rules.any(
      earlier => earlier.letters == rule.letters
        and (earlier.before == "" or earlier.before == rule.before)
        and (earlier.after == "" or earlier.after == rule.after)
    )

    if is_hidden {
      expect Rules.new(rules + [rule]) fails InvalidRule { problem: :never_used, .. }
    } else {
      rules.push(rule)
    }
  }

  rules
}

test "the keys are the model's best, and a cut is reported exactly when it has more" (seed: u32) {
  set_time_limit(120s)
  var rng = random.new(seed)
  table_rows = random_table(edit rng)
  rules = Rules.new(table_rows)
  for size in 1..=8 {
    name = word(edit rng, ["a", "b", "c"], size)
    keys = all_keys(table_rows, name)
    for limit in [1, 2, 3, 8, max(keys.size - 1, 1), max(keys.size, 1)] {
      expected = Keys { ranked: copy keys.first_items(limit), is_cut_off: keys.size > limit }
      expect rules.keys(name, limit) == expected
    }
  }
}
