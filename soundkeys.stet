// Rewrites names into phonetic keys, so that a name can be found by someone who has only heard it.
//
// A spelling that could be said in several ways gets several keys. Store a name under each of its
// keys, and look up each key of the name that you're searching for.

pub module

import ./src/ranking
import ./src/rows
import ./src/rule
import ./src/rulebook { Rulebook }

pub type Rule = rule.Rule
pub type Sound = rule.Sound
pub type Problem = rule.Problem
pub type Keys = ranking.Keys
pub type Limit = ranking.Limit

pub const default_limit: Limit = 8

// A table of rules, checked and ready to use.
pub type Rules { book: Rulebook }

const english_table: Str = embed "english.rules"

// Rules for names as an English speaker might say or hear them. They give every name that has a
// letter or a digit at least one key.
pub const english: Rules = Rules.parse(english_table) catch e { panic("{e}") }

// `row` is the position in a list of rules, or the line in a text. The first is 1.
pub data InvalidRule { row: Int, problem: Problem }

InvalidRule is Shown {
  fn text(self) -> Text { "row {@row} of the rules: {@problem}" }
}

// Where several rules for the same letters fit, the first of them is used.
pub fn Rules.new(rules: [Rule]) -> Rules fails InvalidRule {
  var book = Rulebook.new()
  for index, each_rule in rules {
    book.add(each_rule) catch problem { fail InvalidRule { row: index + 1, problem } }
  }

  Rules { book }
}

// Reads a table with a rule on each line, such as "c | | [eiy] | S, C (italian)". README.md has the
// format.
pub fn Rules.parse(text: Str) -> Rules fails InvalidRule {
  var book = Rulebook.new()

  // Some editors start a file with a byte order mark.
  for index, line in text.trim_prefix("\u{feff}").lines() {
    {
      if rows.parse(line) is some(parsed) { book.add(parsed) }
    } catch problem {
      fail InvalidRule { row: index + 1, problem }
    }
  }

  Rules { book }
}

// Returns the best keys for a name. There are none if it has no letters or digits, or if every way
// to say it would mix languages.
pub fn Rules.keys(self, name: Str, limit: Limit = default_limit) -> Keys {
  // `split` has its own claim, that these are the longest rules that fit.
  spec steps = @book.split(@book.letters_of(name))

  claim every key in result.ranked { ranking.is_key(steps, key) }
  claim every key in result.ranked { ranking.has_no_repeats(key.char_list()) }
  claim ranking.are_distinct(result.ranked)
  claim result.ranked.size <= limit
  claim if result.is_cut_off {
    result.ranked.size == limit and ranking.has_another_key(steps, result.ranked)
  }

  letters = @book.letters_of(name)

  // An empty key would make all blank names match each other.
  if letters.is_empty() { return Keys { ranked: [], is_cut_off: false } }
  ranking.best_keys(@book.split(letters), limit)
}
