// Fits a name's folded letters to those that a table names, and drops their other marks.
import unicode
import ./characters { composed, decomposed, is_mark, keeps_its_place }

// The letters that a table names.
pub type Alphabet {
  // An accent is only here if it was named by itself.
  letters: Set<Char>,
  // A letter and its accent, where Unicode has no one character for them, as in Yoruba's ẹ́.
  accented: Set<(Char, Char)>,
  // Those of the pairs above that were written on no letter, as a row for two Arabic marks is.
  stacked: Set<(Char, Char)>,
  // Each letter with all the accents that were written on it, such as ê and ẹ́ for e.
  by_base: Map<Char, Set<List<Char>>>,
  // Every accent that the table has, alone or on some letter.
  accents: Set<Char>,
  // The vowel signs that were named by themselves. Each is a letter, and ends the one before it.
  vowel_signs: Set<Char>,
}

pub fn Alphabet.new() -> Alphabet {
  Alphabet {
    letters: Set(),
    accented: Set(),
    stacked: Set(),
    by_base: Map(),
    accents: Set(),
    vowel_signs: Set(),
  }
}

// Adds some folded letters that were written next to each other.
pub fn Alphabet.add(edit self, spelling: [Char]) {
  // Most rows of a large table have nothing new.
  if spelling.all(c => @letters.has(c) and (c <= 'z' or not is_mark(c))) { return }

  for letter in split_before(spelling, c => not is_mark(c)) {
    [first, ..] = letter else continue
    if letter.size == 1 and @letters.has(first) { continue }

    @letters.add(first)
    @accents.extend(accents_of(letter))
    if not is_mark(first) {
      @by_base.get_or_insert(base_of(first), Set()).add(copy letter)
    } else if keeps_its_place(first) {
      @vowel_signs.add(first)
    }

    for at in 1..letter.size {
      @accented.add((letter[at - 1], letter[at]))
      if is_mark(first) { @stacked.add((letter[at - 1], letter[at])) }
    }
  }
}

// Replaces each folded letter with the closest one in `known`, such as ê for ễ, or else with its
// plain form, such as n for ñ.
pub fn simplify(take letters: List<Char>, known: Alphabet) -> List<Char> {
  if letters.all(letter => letter <= 'z') { return letters }
  if known.is_ascii() { return plain_form(letters, known.letters, known.accented) }

  // Dropping these first means that adding one to a name can't change how the rest is read.
  relevant = known.without_other_accents(letters)

  var plain = List<Char>()
  for letter in split_before(relevant, c => not is_mark(c) or known.vowel_signs.has(c)) {
    if letter is [c] and (c <= 'z' or known.letters.has(c)) {
      plain.push(c)
    } else if known.closest_to(letter) is some(reading) {
      plain.extend(reading.named)
      plain.append(plain_form(composed(reading.others), known.letters, known.stacked))
    } else {
      plain.append(plain_form(letter, known.letters, known.accented))
    }
  }

  plain
}

fn Alphabet.is_ascii(self) -> Bool { @accents.is_empty() and @letters.all(c => c <= 'z') }

// Drops the accents that the table doesn't have.
fn Alphabet.without_other_accents(self, take letters: List<Char>) -> List<Char> {
  if letters.all(c => c <= 'z' or @letters.has(c)) { return letters }
  composed(decomposed(letters).filter(c => not is_mark(c) or @accents.has(c)))
}

// A name's letter, read as one that the table names.
data Reading {
  named: List<Char>,
  // The accents of the name's letter that aren't part of the named one.
  others: List<Char>,
  // For each of its accents, in canonical order, whether it's one of those.
  is_other: List<Bool>,
  // Whether the named letter stacks its accents in another order, as ǖ does those of ṻ.
  is_restacked: Bool,
}

// Finds the named letter that keeps the most of a letter's accents, and in a tie, the earliest.
fn Alphabet.closest_to(self, letter: [Char]) -> Reading? {
  base = base_of(try letter.first())
  candidates = try @by_base.get(base)
  accents = accents_of(letter)
  readings = candidates.filter_map(named => read_as(named, base, accents))
  readings.min_by(reading => (reading.others.size, reading.is_other[..], reading.is_restacked))
}

// Uses as many of the named letter's characters as there are accents for, since a table that names
// ẹ́ names ẹ too. It returns none if that isn't even one.
fn read_as(named: [Char], base: Char, accents: [Char]) -> Reading? {
  // The positions of each accent, with the earliest on top.
  var free = Map<Char, List<Size>>()
  for at, accent in reverse accents { free.get_or_insert(accent, []).push(at) }

  var used = List<Char>(), taken = Set<Size>()
  for c in named {
    wanted = accents_of([c])
    found = wanted.filter_map(accent => free.get_or_insert(accent, []).pop())
    if found.size < wanted.size { break }
    taken.extend(found)
    used.push(c)
  }

  if used.is_empty() { return none }

  var kept: List<Char> = [base], others = List<Char>()
  for at, accent in accents {
    if taken.has(at) { kept.push(accent) } else { others.push(accent) }
  }

  is_other = List.filled_by(accents.size, at => not taken.has(at))
  Reading { is_restacked: used != composed(kept), named: used, others, is_other }
}

// Keeps what's in `letters` or ends one of the `pairs`, and gives the rest its plain form.
fn plain_form(spelling: [Char], letters: Set<Char>, pairs: Set<(Char, Char)>) -> List<Char> {
  var plain = List<Char>()
  for c in spelling {
    if is_known(c, plain.last(), letters, pairs) {
      plain.push(c)
      continue
    }

    for part in unicode.nfd("{c}").chars {
      if is_known(part, plain.last(), letters, pairs) {
        plain.push(part)
      } else if plain_spelling(part) is some(usual) {
        plain.extend(usual.char_list())
      } else if not is_mark(part) {
        plain.push(part)
      }
    }
  }

  plain
}

fn is_known(c: Char, after: Char?, letters: Set<Char>, pairs: Set<(Char, Char)>) -> Bool {
  letters.has(c) or (after is some(last) and pairs.has((last, c)))
}

fn split_before(chars: [Char], is_start: fn(Char) -> Bool) -> List<[Char]> {
  var parts = List<[Char]>(), start: Size = 0
  for end in 1..=chars.size {
    if end == chars.size or is_start(chars[end]) {
      parts.push(chars[start..end])
      start = end
    }
  }

  parts
}

// A Hangul syllable decomposes too, but has no accents, so it's its own base.
fn base_of(c: Char) -> Char {
  parts = decomposed([c])
  if parts is [base, accent, ..] and is_mark(accent) { base } else { c }
}

fn accents_of(letter: [Char]) -> List<Char> { decomposed(letter).filter(is_mark) }

// The usual spellings of Latin letters that Unicode doesn't split into a letter and an accent.
table plain_spelling(letter: Char) -> Str? {
  'æ'        => "ae"
  'œ'        => "oe"
  'ø'        => "o"
  'ə'        => "e"
  'đ' or 'ð' => "d"
  'ħ'        => "h"
  'ł'        => "l"
  'ŋ'        => "ng"
  'ŧ'        => "t"
  'þ'        => "th"
  else       => none
}
