// Fits a name's folded letters to those that a table names, and drops their other marks.
import unicode
import ./characters { composed, decomposed, is_mark, keeps_its_place }

// Marks, each with the character that it was written after, where Unicode has no one character for
// the two. Yoruba's ẹ́ is such a pair.
type Pairs = Set<(Char, Char)>

// The letters that a table names.
pub type Alphabet {
  // A mark is only here if it was named by itself.
  letters: Set<Char>,
  all_pairs: Pairs,
  // Those that were written on no letter, as a row for two Arabic marks is.
  loose_pairs: Pairs,
  // Each letter with all the marks that were written on it, such as ê and ẹ́ for e.
  by_base: Map<Char, Set<List<Char>>>,
  // Every mark that the table has, alone or on some letter.
  marks: Set<Char>,
  // The marks that were named by themselves and keep their place, as most vowel signs do. Each
  // counts as a letter, and ends the one before it.
  letter_marks: Set<Char>,
}

pub fn Alphabet.new() -> Alphabet {
  Alphabet {
    letters: Set(),
    all_pairs: Set(),
    loose_pairs: Set(),
    by_base: Map(),
    marks: Set(),
    letter_marks: Set(),
  }
}

// Adds some folded letters that were written next to each other.
pub fn Alphabet.add(edit self, spelling: [Char]) {
  // Most rows of a large table have nothing new.
  if spelling.all(c => @letters.has(c) and (is_basic(c) or not is_mark(c))) { return }

  for letter in split_before(spelling, c => not is_mark(c)) {
    [first, ..] = letter else continue
    if letter.size == 1 and @letters.has(first) { continue }

    @letters.add(first)
    @marks.extend(marks_of(letter))
    if not is_mark(first) {
      @by_base.get_or_insert(base_of(first), Set()).add(copy letter)
    } else if keeps_its_place(first) {
      @letter_marks.add(first)
    }

    for at in 1..letter.size {
      @all_pairs.add((letter[at - 1], letter[at]))
      if is_mark(first) { @loose_pairs.add((letter[at - 1], letter[at])) }
    }
  }
}

// Replaces each folded letter with the closest one that's named, such as ê for ễ, or else with its
// plain form, such as n for ñ.
pub fn Alphabet.simplify(self, take letters: List<Char>) -> List<Char> {
  if letters.all(is_basic) { return letters }
  if @has_only_basic_letters() { return @plain_form(letters, @all_pairs) }

  // Dropping these first means that adding one to a name can't change how the rest is read.
  relevant = @without_other_marks(letters)

  var plain = List<Char>()
  for letter in split_before(relevant, c => not is_mark(c) or @letter_marks.has(c)) {
    if letter is [c] and (is_basic(c) or @letters.has(c)) {
      plain.push(c)
    } else if @closest_to(letter) is some(fit) {
      plain.extend(fit.named)

      // The named letter has taken the marks that are its own. A pair that was written on a letter
      // would keep some other letter's, so only the loose pairs count for the marks that are left.
      plain.append(@plain_form(composed(fit.others), @loose_pairs))
    } else {
      // No named letter fits, so any pair may keep a mark. One of the `letter_marks` needs that, as
      // it's been split from the letter that its pairs were written on.
      plain.append(@plain_form(letter, @all_pairs))
    }
  }

  plain
}

// Whether a folded character is a to z or 0 to 9, since folding leaves nothing else up to z. Those
// have no marks and are their own plain form, so most names need none of Unicode's slow lookups.
fn is_basic(c: Char) -> Bool { c <= 'z' }

// Such a table has no pairs, and nothing closer to any letter than its plain form.
fn Alphabet.has_only_basic_letters(self) -> Bool {
  @marks.is_empty() and @letters.all(c => is_basic(c))
}

// Drops the marks that the table doesn't have.
fn Alphabet.without_other_marks(self, take letters: List<Char>) -> List<Char> {
  if letters.all(c => is_basic(c) or @letters.has(c)) { return letters }
  composed(decomposed(letters).filter(c => not is_mark(c) or @marks.has(c)))
}

// How a letter that the table names can stand for one of a name's.
data Fit {
  named: List<Char>,
  // The marks of the name's letter that aren't part of the named one.
  others: List<Char>,
  // For each of its marks, in canonical order, whether it's one of those.
  is_other: List<Bool>,
  // Whether the named letter stacks its marks in another order, as ǖ does those of ṻ.
  is_restacked: Bool,
}

// Finds the named letter that keeps the most of a letter's marks, and in a tie, the earliest.
fn Alphabet.closest_to(self, letter: [Char]) -> Fit? {
  base = base_of(try letter.first())
  candidates = try @by_base.get(base)
  marks = marks_of(letter)
  fits = candidates.filter_map(named => fit_of(named, base, marks))
  fits.min_by(fit => (fit.others.size, fit.is_other[..], fit.is_restacked))
}

// Uses as many of the named letter's characters as there are marks for, since a table that names ẹ́
// names ẹ too. It returns none if that isn't even one.
fn fit_of(named: [Char], base: Char, marks: [Char]) -> Fit? {
  // The positions of each mark, with the earliest on top.
  var free = Map<Char, List<Size>>()
  for at, mark in reverse marks { free.get_or_insert(mark, []).push(at) }

  var used = List<Char>(), taken = Set<Size>()
  for c in named {
    wanted = marks_of([c])
    found = wanted.filter_map(mark => free.get_or_insert(mark, []).pop())
    if found.size < wanted.size { break }
    taken.extend(found)
    used.push(c)
  }

  if used.is_empty() { return none }

  var kept: List<Char> = [base], others = List<Char>()
  for at, mark in marks {
    if taken.has(at) { kept.push(mark) } else { others.push(mark) }
  }

  is_other = List.filled_by(marks.size, at => not taken.has(at))
  Fit { is_restacked: used != composed(kept), named: used, others, is_other }
}

// Keeps what's named by itself or ends one of the `pairs`, and gives the rest its plain form.
fn Alphabet.plain_form(self, spelling: [Char], pairs: Pairs) -> List<Char> {
  var plain = List<Char>()
  for c in spelling {
    if @keeps(c, plain.last(), pairs) {
      plain.push(c)
      continue
    }

    for part in unicode.nfd("{c}").chars {
      if @keeps(part, plain.last(), pairs) {
        plain.push(part)
      } else if plain_spelling(part) is some(usual) {
        plain.extend(usual.char_list())
      } else if not is_mark(part) {
        plain.push(part)
      }
    }
  }

  plain
}

fn Alphabet.keeps(self, c: Char, after: Char?, pairs: Pairs) -> Bool {
  @letters.has(c) or (after is some(last) and pairs.has((last, c)))
}

fn split_before(chars: [Char], is_start: fn(Char) -> Bool) -> List<[Char]> {
  var parts = List<[Char]>(), start: Size = 0
  for end in 1..=chars.size {
    if end == chars.size or is_start(chars[end]) {
      parts.push(chars[start..end])
      start = end
    }
  }

  parts
}

// A Hangul syllable decomposes too, but has no marks, so it's its own base.
fn base_of(c: Char) -> Char {
  parts = decomposed([c])
  if parts is [base, second, ..] and is_mark(second) { base } else { c }
}

fn marks_of(letter: [Char]) -> List<Char> { decomposed(letter).filter(is_mark) }

// The usual spellings of Latin letters that Unicode doesn't split into a letter and a mark.
table plain_spelling(letter: Char) -> Str? {
  'æ'        => "ae"
  'œ'        => "oe"
  'ø'        => "o"
  'ə'        => "e"
  'đ' or 'ð' => "d"
  'ħ'        => "h"
  'ł'        => "l"
  'ŋ'        => "ng"
  'ŧ'        => "t"
  'þ'        => "th"
  else       => none
}
