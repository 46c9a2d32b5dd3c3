// Rewrites names into phonetic keys, so that a name can be found by someone who has only heard it.
//
// A spelling that could be said in several ways gets several keys. Store a name under each of its
// keys, and look up each key of the name that you're searching for. An Index does that for full
// names, and ranks what it finds.

pub module

// Names and tables may come from strangers.
must not panic

part src/index, src/index_claims, src/matching, src/proofs/index

import ./src/catalog { Catalog }
import ./src/folding
import ./src/pairing { exact }
import ./src/pieces { ParsedName }
import ./src/pronunciation
import ./src/query { Query }
import ./src/ranking
import ./src/rows
import ./src/rule
import ./src/rulebook { Rulebook }
import ./src/terms { Term, terms_of_name }

pub type Rule = rule.Rule
pub type Sound = rule.Sound
pub type Problem = rule.Problem
pub type Keys = ranking.Keys
pub type Limit = ranking.Limit
pub type Figures = pairing.Figures

pub const default_limit: Limit = 8

// A table of rules, checked and ready to use.
pub type Rules { book: Rulebook }

const english_table: Str = embed "english.rules"

// Rules for names as an English speaker might say or hear them. They give every name that has a
// letter or a digit at least one key.
pub const english: Rules = Rules.parse(english_table) catch e { panic("{e}") }

// `row` is the position in a list of rules, or the line in a text. The first is 1.
pub data InvalidRule { row: Int, problem: Problem }

InvalidRule is Shown {
  fn text(self) -> Text { "row {@row} of the rules: {@problem}" }
}

// Where several rules for the same letters fit, the first of them is used.
pub fn Rules.new(rules: [Rule]) -> Rules fails InvalidRule {
  claim terminates
  claim if succeeds { result.book.holds(rules) }
  claim if fails e {
    1 <= e.row <= rules.size and is_bad(rules[e.row - 1], rules[..e.row - 1])
  }

  var book = Rulebook.new()
  for index, each_rule in rules {
    // The book has the earlier rules, so those are what a refused one lost to.
    invariant book.holds(rules[..index])

    book.add(each_rule) catch problem {
      proof shows_bad(book, each_rule, rules[..index])
      fail InvalidRule { row: index + 1, problem }
    }
  }

  Rules { book }
}

// Reads a table with a rule on each line, such as "c | | [eiy] | S, C (italian)". README.md has the
// format.
pub fn Rules.parse(text: Str) -> Rules fails InvalidRule {
  spec written = rows.with_plain_endings(text).lines()

  claim terminates
  claim if succeeds { result.book.holds(rules_in(written)) }
  claim if fails e { 1 <= e.row <= written.size and ends_badly(written[..e.row]) }

  var book = Rulebook.new()
  plain = rows.with_plain_endings(text)
  lines = plain.lines()
  for index, line in lines {
    invariant book.holds(rules_in(lines[..index]))

    row = rows.parse(line) catch problem { fail InvalidRule { row: index + 1, problem } }
    parsed = row else continue
    book.add(parsed) catch problem {
      proof shows_bad(book, parsed, rules_in(lines[..index]))
      fail InvalidRule { row: index + 1, problem }
    }
  }

  Rules { book }
}

// Returns the best keys for a name. There are none if it has no letters or digits, or if every way
// to say it would mix languages.
pub fn Rules.keys(self, name: Str, limit: Limit = default_limit) -> Keys {
  // `split` has its own claim, that these are the longest rules that fit.
  spec steps = @book.split(@book.letters_of(name))

  claim terminates
  claim every key in result.ranked { ranking.is_key(steps, key) }
  claim every key in result.ranked { pronunciation.has_no_repeats(key.char_list()) }
  claim ranking.are_distinct(result.ranked)
  claim result.ranked.size <= limit
  claim if result.is_cut_off {
    result.ranked.size == limit and ranking.has_another_key(steps, result.ranked)
  }

  claim ranking.are_best_first(steps, result.ranked)
  claim if steps.is_empty() {
    result.ranked.is_empty() and not result.is_cut_off
  } else {
    result.is_cut_off or ranking.has_every_key(steps, result.ranked)
  }

  // If one language can say every rule, no name with a letter in it is left without a key.
  claim every language: Text {
    steps.is_empty() or not @book.speaks(language) or not result.ranked.is_empty()
  } by {
    if @book.speaks(language) { pronunciation.can_be_said(steps, language) }
  }

  spelling = @book.letters_of(name)

  // An empty key would make all blank names match each other.
  if spelling.is_empty() { return Keys { ranked: [], is_cut_off: false } }
  ranking.best_keys(@book.split(spelling), limit)
}

// Names have the same keys if their letters, marks and digits differ only in case.
pub proof fn capitals_are_ignored(rules: Rules, a: Str, b: Str, limit: Limit) {
  require folding.essence(a) == folding.essence(b)
  claim if rules.keys(a, limit) returns of_a and rules.keys(b, limit) returns of_b { of_a == of_b }

  // Both names are folded to the same letters.
  folding.only_essence_counts(a, b)
}

// Names have the same keys if they differ only in punctuation, symbols, spaces and tatweels.
pub proof fn punctuation_is_ignored(rules: Rules, a: Str, b: Str, limit: Limit) {
  require folding.unpunctuated(a.char_list()) == folding.unpunctuated(b.char_list())
  claim if rules.keys(a, limit) returns of_a and rules.keys(b, limit) returns of_b { of_a == of_b }

  // Both names are stripped to the same letters.
  folding.punctuation_is_not_spelling(a.char_list())

  // And only those count.
  capitals_are_ignored(rules, a, b, limit)
}

// No table puts white space or an invisible character in a key. A letter that no rule fits stands
// for itself, and it's only tested that a name's letters are all visible.
pub proof fn keys_are_visible(rules: Rules, name: Str, limit: Limit) {
  claim if rules.book.letters_of(name) returns spelling and rules.keys(name, limit) returns keys {
    every key in keys.ranked {
      every c in key.char_list() { rule.is_visible(c) or spelling.has(c) }
    }
  }

  if rules.book.letters_of(name) returns spelling
      and rules.book.split(spelling) returns steps
      and rules.keys(name, limit) returns keys {
    prove every key in keys.ranked {
      every c in key.char_list() { pronunciation.can_sound(steps, c) }
    } by {
      ranking.has_only_their_sounds(steps, key)
    }
  }
}

// The build tries each of the English rules.
const is_english_spoken: Bool = english.book.speaks("english")

pub proof fn english_gives_a_key(name: Str, limit: Limit) {
  claim if english.book.letters_of(name) returns spelling
      and english.keys(name, limit) returns keys {
    keys.ranked.is_empty() == spelling.is_empty()
  }

  prove is_english_spoken == english.book.speaks("english")
}

// The rules on these lines, in order.
spec fn rules_in(lines: [Str]) -> [Rule] {
  line = lines.last() else return []
  earlier = rules_in(lines[..lines.size - 1])
  if rows.parse(line) returns some(parsed) { earlier + [parsed] } else { earlier }
}

// Whether the last of these lines can't be read, or has a bad rule.
spec fn ends_badly(lines: [Str]) -> Bool {
  line = lines.last() else return false
  rows.parse(line) fails _
    or (rows.parse(line) returns some(parsed) and is_bad(parsed, rules_in(lines[..lines.size - 1])))
}

// Whether a rule makes no sense, or could never be used after the earlier ones.
spec fn is_bad(refused: Rule, earlier: [Rule]) -> Bool {
  opaque
  not rulebook.is_well_formed(refused)
    or any book: Rulebook { book.holds(earlier) and book.never_uses(refused) }
}

// Naming the book that refused a rule spares the prover a long search for one.
proof fn shows_bad(book: Rulebook, refused: Rule, earlier: [Rule]) {
  require book.holds(earlier), not rulebook.is_well_formed(refused) or book.never_uses(refused)
  claim is_bad(refused, earlier)
}
