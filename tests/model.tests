// Compares the package with a plain model that follows every pronunciation to its end.
import random { Rng }
import soundkeys { InvalidRule, Keys, Rule, Rules, Sound }
import ./draw { word }

const languages: List<Text> = ["dutch", "german", "polish"]

const alphabet = "abc"

// The model doesn't parse patterns. It spells out every text that one stands for, with a ^ or a $
// for the edge of the name.
data Pattern { written: Text, texts: List<Text> }

data Row { letters: Text, before: List<Pattern>, after: List<Pattern>, sounds: List<Sound> }

fn fits(row: Row, left: Str, rest: Str) -> Bool {
  right = rest.strip_prefix(row.letters) else return false
  fits_left = row.before.any(pattern => pattern.texts.any(text => "^{left}".ends_with(text)))
  fits_right = row.after.any(pattern => pattern.texts.any(text => "{right}$".starts_with(text)))
  (fits_left or row.before.is_empty()) and (fits_right or row.after.is_empty())
}

data Pronunciation { symbols: Text, choices: List<Int>, languages: List<Text> }

fn pronunciations(rules: [Row], name: Str) -> List<Pronunciation> {
  var all: List<Pronunciation> = [Pronunciation { symbols: "", choices: [], languages }]
  var at = 0
  while at < name.size {
    fitting = rules.filter(rule => fits(rule, name[..at], name[at..]))
    letter = name[at..at + 1]
    rule = fitting.sorted_by(rule => -rule.letters.size).first()
      else Row { letters: letter, before: [], after: [], sounds: [Sound { symbols: letter }] }

    var longer = List<Pronunciation>()
    for start in all {
      for choice, sound in rule.sounds {
        longer.push(Pronunciation {
          symbols: start.symbols + sound.symbols,
          choices: start.choices + [choice],
          languages: start.languages.filter(
            tag => sound.languages.is_empty() or sound.languages.has(tag)
          ),
        })
      }
    }

    all = longer
    at += rule.letters.size
  }

  all
}

fn all_keys(rules: [Row], name: Str) -> List<Text> {
  var compatible = pronunciations(rules, name).filter(way => not way.languages.is_empty())
  compatible.sort_by(way => (way.choices.sum(), way.choices.reversed()))

  var keys = List<Text>()
  for way in compatible {
    var symbols = way.symbols.char_list()
    symbols.dedup()
    keys.push_unique(Text.from_chars(symbols))
  }

  keys
}

// Tables and names use so few letters and sounds that rules often compete and branches often meet.

fn random_pattern(edit rng: Rng, start: Str, end: Str) -> Pattern {
  is_anchored = rng.below(3) == 0
  var written = "", texts: List<Text> = [""]
  for _ in 0..rng.below(3) + if is_anchored { 0 } else { 1 } {
    size = 1 + rng.below(2)
    listed = word(edit rng, alphabet, size)
    is_negated = rng.below(3) == 0
    written.add(if is_negated { "[^{listed}]" } else if size > 1 { "[{listed}]" } else { listed })

    allowed = alphabet.char_list().filter(letter => listed.contains("{letter}") != is_negated)
    texts = texts.flat_map(text => allowed.map(letter => "{text}{letter}"))
  }

  if not is_anchored { return Pattern { written, texts } }
  Pattern { written: "{start}{written}{end}", texts: texts.map(text => "{start}{text}{end}") }
}

fn random_context(edit rng: Rng, start: Str, end: Str) -> List<Pattern> {
  var patterns = List<Pattern>()
  for _ in 0..[0, 0, 0, 1, 2, 3][rng.below(6)] {
    patterns.push(random_pattern(edit rng, start, end))
  }

  patterns
}

fn random_row(edit rng: Rng) -> Row {
  var sounds = List<Sound>()
  for _ in 0..=rng.below(3) {
    size = rng.below(3)
    symbols = word(edit rng, "KSʃ", size)
    is_tagged = rng.below(3) == 0
    sounds.push(Sound {
      symbols,
      languages: languages.filter(_ => is_tagged and rng.below(2) == 0),
    })
  }

  size = [1, 1, 1, 1, 2, 2, 3][rng.below(7)]
  letters = word(edit rng, alphabet, size)
  before = random_context(edit rng, "^", "")
  Row { letters, before, after: random_context(edit rng, "", "$"), sounds }
}

fn written(context: [Pattern]) -> Text { context.map(pattern => pattern.written).join(" ") }

fn Row.rule(self) -> Rule {
  Rule { letters: @letters, before: written(@before), after: written(@after), sounds: @sounds }
}

fn Row.line(self) -> Text {
  sounds = @sounds.map(sound => {
    symbols = if sound.symbols == "" { "-" } else { sound.symbols }
    if sound.languages.is_empty() { "{symbols}" } else { "{symbols} ({sound.languages.join(" ")})" }
  })

  "{@letters} | {written(@before)} | {written(@after)} | {sounds.join(", ")}"
}

fn covers(earlier: [Pattern], later: [Pattern]) -> Bool {
  earlier.is_empty() or (not later.is_empty() and later.all(pattern => earlier.has(pattern)))
}

fn random_table(edit rng: Rng) -> List<Row> {
  var rows = List<Row>()
  for _ in 0..18 {
    row = random_row(edit rng)
    is_hidden = rows.any(
      earlier => earlier.letters == row.letters
        and covers(earlier.before, row.before)
        and covers(earlier.after, row.after)
    )

    if is_hidden {
      refused = InvalidRule { row: rows.size + 1, problem: :never_used }
      expect Rules.new((rows + [row]).map(each_row => each_row.rule())) fails refused
    } else {
      rows.push(row)
    }
  }

  rows
}

test "the keys are the model's best, and a cut is reported exactly when it has more" (seed: u32) {
  set_time_limit(120s)
  var rng = random.new(seed)
  rows = random_table(edit rng)
  from_list = Rules.new(rows.map(row => row.rule()))
  from_text = Rules.parse(rows.map(row => row.line()).join("\n"))
  for size in 1..=8 {
    name = word(edit rng, alphabet, size)
    keys = all_keys(rows, name)
    for limit in [1, 2, 3, 8, max(keys.size - 1, 1), max(keys.size, 1)] {
      expected = Keys { ranked: copy keys.first_items(limit), is_cut_off: keys.size > limit }
      expect from_list.keys(name, limit) == expected and from_text.keys(name, limit) == expected
    }
  }
}
