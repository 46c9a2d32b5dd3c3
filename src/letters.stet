// Reduces a name to the letters that rules are matched against.
import unicode

const dotless_i: Char = '\u{131}'
const dot_above: Char = '\u{307}'
const iota_subscript: Char = '\u{345}'

// Unicode files the Arabic tatweel under letters, but it only stretches a word.
const tatweel: Char = '\u{640}'

// Returns the letters and digits of a text in lower case, with each accent joined to its letter.
pub fn fold(text: Str) -> List<Char> {
  stripped = if text.is_ascii() { strip_ascii(text) } else { strip_unicode(text) }
  if stripped.is_ascii() { stripped.char_list() } else { normalize(stripped) }
}

// Like `fold`, but returns none if it would drop anything. A rule for "o'" can never match, and
// reading it as one for "o" would change other names' keys.
pub fn fold_strictly(text: Str) -> List<Char>? {
  // Decomposing shows the punctuation inside a letter, such as the dot of ŀ.
  if text.chars.all(is_spelling) and unicode.nfkd(text).chars.all(is_spelling) {
    // Otherwise it would matter whether an accent was typed before an iota subscript or after it.
    fold(unicode.nfc(text))
  } else {
    none
  }
}

// Folds the members of a set, each by itself. It returns none if one would be read as several
// letters, as ß and ẹ́ are, since each of those would then count as a member.
pub fn fold_members(text: Str) -> List<Char>? {
  // Composing first means that it doesn't matter how the set was typed.
  var written = List<Text>()
  for c in composed(text.char_list()) {
    if edit written.last() is some(letter) and continues(letter, c) {
      letter.push_char(c)
    } else {
      written.push("{c}")
    }
  }

  var members = List<Char>()
  for letter in written {
    [member] = try fold_strictly(letter) else return none
    members.push(member)
  }

  members
}

// Whether a character is more of the letter before it. A vowel sign isn't, so a set can list those.
fn continues(letter: Str, c: Char) -> Bool {
  if is_accent(c) { return not letter.chars.all(is_accent) }
  tibetan_pairs.has("{letter}{c}")
}

// Unicode has one character for each of these, but composing leaves them as two.
const tibetan_pairs: List<Text> = List
  .filled_by(0x100, at => Char.of(u32(0xf00 + at)) else never)
  .map(c => unicode.nfd("{c}"))
  .filter(parts => parts.char_count() == 2)

// Whether a set takes a character for an accent, which belongs to the letter before it.
fn is_accent(c: Char) -> Bool {
  match c {
    // Unicode sorts these vowel signs of Thai, Lao, Tibetan, Buginese and Tai Viet like accents.
    '\u{e38}' | '\u{e39}' | '\u{eb8}' | '\u{eb9}' | '\u{f71}'..='\u{f7d}' | '\u{f80}' => false
    '\u{1a17}' | '\u{1a18}' | '\u{aab2}'..='\u{aab4}' | '\u{aab8}' | '\u{aabe}' => false

    // The iota subscript, and katakana's half-width marks.
    '\u{345}' | '\u{ff9e}' | '\u{ff9f}' => true
    else => unicode.category(c) is :enclosing_mark or (is_mark(c) and not is_vowel_sign(c))
  }
}

// Language tags are the same if they differ only in capitals, including Turkish ones.
pub fn fold_tag(tag: Str) -> Text {
  unicode.name_key(tag).replace("{dotless_i}", "i").replace("i{dot_above}", "i")
}

fn strip_ascii(text: Str) -> Text {
  proved require text.is_ascii()
  claim result == essence(text)

  var stripped = ""
  for at, byte in text.bytes {
    invariant stripped
      == text.bytes[..at].filter(b => b.is_letter() or b.is_digit()).map(b => b.lower_ascii())

    if byte.is_letter() or byte.is_digit() { stripped.push(byte.lower_ascii()) }
  }

  proof essence_of_ascii(text)
  stripped
}

// Punctuation goes first, or decomposing would turn the ´ of O´Brien into an accent on the O.
fn strip_unicode(text: Str) -> Text {
  claim result == essence(text)

  unicode.fold_full(Text.from_chars(text.char_list().filter(is_spelling)))
}

fn normalize(stripped: Str) -> List<Char> {
  // Decomposing can uncover more capitals and punctuation, as it does in ᴬ and ŀ.
  in_full = unicode.fold_full(unicode.nfkd(stripped))
  var letters = List<Char>(), is_on_i = false
  for c in in_full.chars {
    // Turkish pairs I with ı, and İ with i, so all four have to be one letter.
    if not is_spelling(c) or (c == dot_above and is_on_i) { continue }
    letter = if c == dotless_i { 'i' } else { c }
    is_on_i = letter == 'i' or (is_on_i and is_mark(letter))
    letters.push(letter)
  }

  composed(letters)
}

// Whether a character is a letter, an accent or a digit, and not punctuation, a space or a symbol.
fn is_spelling(c: Char) -> Bool {
  claim if is_punctuation(c) { not result }

  if c == tatweel or is_apostrophe(c) or unicode.is_default_ignorable(c) { return false }
  match unicode.category(c) {
    :uppercase_letter | :lowercase_letter | :titlecase_letter => true
    :modifier_letter | :other_letter => true
    :decimal_number | :letter_number | :other_number => true
    else => is_mark(c)
  }
}

// Unicode files these apostrophes and primes under letters. One is the ʻokina of Kaʻuhane.
fn is_apostrophe(c: Char) -> Bool {
  c is '\u{2b9}'..='\u{2df}' | '\u{2ee}' | '\u{7f4}' | '\u{7f5}' | '\u{a78b}' | '\u{a78c}'
}

fn is_mark(c: Char) -> Bool {
  unicode.category(c) is :nonspacing_mark | :spacing_mark | :enclosing_mark
}

// The letters that a table names.
pub type Alphabet {
  // An accent is only here if it was named by itself.
  letters: Set<Char>,
  // A letter and its accent, where Unicode has no one character for them, as in Yoruba's ẹ́.
  accented: Set<(Char, Char)>,
  // Those of the pairs above that were written on no letter, as a row for two Arabic marks is.
  stacked: Set<(Char, Char)>,
  // Each letter with all the accents that were written on it, such as ê and ẹ́ for e.
  by_base: Map<Char, Set<List<Char>>>,
  // Every accent that the table has, alone or on some letter.
  accents: Set<Char>,
  // The vowel signs that were named by themselves. Each is a letter, and ends the one before it.
  vowel_signs: Set<Char>,
}

pub fn Alphabet.new() -> Alphabet {
  Alphabet {
    letters: Set(),
    accented: Set(),
    stacked: Set(),
    by_base: Map(),
    accents: Set(),
    vowel_signs: Set(),
  }
}

// Adds some folded letters that were written next to each other.
pub fn Alphabet.add(edit self, spelling: [Char]) {
  // Most rows of a large table have nothing new.
  if spelling.all(c => @letters.has(c) and (c <= 'z' or not is_mark(c))) { return }

  for letter in split_before(spelling, c => not is_mark(c)) {
    [first, ..] = letter else continue
    if letter.size == 1 and @letters.has(first) { continue }

    @letters.add(first)
    @accents.extend(accents_of(letter))
    if not is_mark(first) {
      @by_base.get_or_insert(base_of(first), Set()).add(copy letter)
    } else if is_vowel_sign(first) {
      @vowel_signs.add(first)
    }

    for at in 1..letter.size {
      @accented.add((letter[at - 1], letter[at]))
      if is_mark(first) { @stacked.add((letter[at - 1], letter[at])) }
    }
  }
}

// Replaces each folded letter with the closest one in `known`, such as ê for ễ, or else with its
// plain form, such as n for ñ.
pub fn simplify(take letters: List<Char>, known: Alphabet) -> List<Char> {
  if letters.all(letter => letter <= 'z') { return letters }
  if known.is_ascii() { return plain_form(letters, known.letters, known.accented) }

  // Dropping these first means that adding one to a name can't change how the rest is read.
  relevant = known.without_other_accents(letters)

  var plain = List<Char>()
  for letter in split_before(relevant, c => not is_mark(c) or known.vowel_signs.has(c)) {
    if letter is [c] and (c <= 'z' or known.letters.has(c)) {
      plain.push(c)
    } else if known.closest_to(letter) is some(reading) {
      plain.extend(reading.named)
      plain.append(plain_form(composed(reading.others), known.letters, known.stacked))
    } else {
      plain.append(plain_form(letter, known.letters, known.accented))
    }
  }

  plain
}

fn Alphabet.is_ascii(self) -> Bool { @accents.is_empty() and @letters.all(c => c <= 'z') }

// Drops the accents that the table doesn't have.
fn Alphabet.without_other_accents(self, take letters: List<Char>) -> List<Char> {
  if letters.all(c => c <= 'z' or @letters.has(c)) { return letters }
  composed(decomposed(letters).filter(c => not is_mark(c) or @accents.has(c)))
}

// Whether Unicode keeps a mark where it was typed. It sorts all others before the iota subscript.
fn is_vowel_sign(mark: Char) -> Bool {
  decomposed([iota_subscript, mark]).first() == iota_subscript
}

// A name's letter, read as one that the table names.
data Reading {
  named: List<Char>,
  // The accents of the name's letter that aren't part of the named one.
  others: List<Char>,
  // For each of its accents, in canonical order, whether it's one of those.
  is_other: List<Bool>,
  // Whether the named letter stacks its accents in another order, as ǖ does those of ṻ.
  is_restacked: Bool,
}

// Finds the named letter that keeps the most of a letter's accents, and in a tie, the earliest.
fn Alphabet.closest_to(self, letter: [Char]) -> Reading? {
  base = base_of(try letter.first())
  candidates = try @by_base.get(base)
  accents = accents_of(letter)
  readings = candidates.filter_map(named => read_as(named, base, accents))
  readings.min_by(reading => (reading.others.size, reading.is_other[..], reading.is_restacked))
}

// Uses as many of the named letter's characters as there are accents for, since a table that names
// ẹ́ names ẹ too. It returns none if that isn't even one.
fn read_as(named: [Char], base: Char, accents: [Char]) -> Reading? {
  // The positions of each accent, with the earliest on top.
  var free = Map<Char, List<Size>>()
  for at, accent in reverse accents { free.get_or_insert(accent, []).push(at) }

  var used = List<Char>(), taken = Set<Size>()
  for c in named {
    wanted = accents_of([c])
    found = wanted.filter_map(accent => free.get_or_insert(accent, []).pop())
    if found.size < wanted.size { break }
    taken.extend(found)
    used.push(c)
  }

  if used.is_empty() { return none }

  var kept: List<Char> = [base], others = List<Char>()
  for at, accent in accents {
    if taken.has(at) { kept.push(accent) } else { others.push(accent) }
  }

  is_other = List.filled_by(accents.size, at => not taken.has(at))
  Reading { is_restacked: used != composed(kept), named: used, others, is_other }
}

// Keeps what's in `letters` or ends one of the `pairs`, and gives the rest its plain form.
fn plain_form(spelling: [Char], letters: Set<Char>, pairs: Set<(Char, Char)>) -> List<Char> {
  var plain = List<Char>()
  for c in spelling {
    if is_known(c, plain.last(), letters, pairs) {
      plain.push(c)
      continue
    }

    for part in unicode.nfd("{c}").chars {
      if is_known(part, plain.last(), letters, pairs) {
        plain.push(part)
      } else if plain_spelling(part) is some(usual) {
        plain.extend(usual.char_list())
      } else if not is_mark(part) {
        plain.push(part)
      }
    }
  }

  plain
}

fn is_known(c: Char, after: Char?, letters: Set<Char>, pairs: Set<(Char, Char)>) -> Bool {
  letters.has(c) or (after is some(last) and pairs.has((last, c)))
}

fn split_before(chars: [Char], is_start: fn(Char) -> Bool) -> List<[Char]> {
  var parts = List<[Char]>(), start: Size = 0
  for end in 1..=chars.size {
    if end == chars.size or is_start(chars[end]) {
      parts.push(chars[start..end])
      start = end
    }
  }

  parts
}

// A Hangul syllable decomposes too, but has no accents, so it's its own base.
fn base_of(c: Char) -> Char {
  parts = decomposed([c])
  if parts is [base, accent, ..] and is_mark(accent) { base } else { c }
}

fn accents_of(letter: [Char]) -> List<Char> { decomposed(letter).filter(is_mark) }

fn decomposed(chars: [Char]) -> List<Char> { unicode.nfd(Text.from_chars(chars)).char_list() }

fn composed(chars: [Char]) -> List<Char> { unicode.nfc(Text.from_chars(chars)).char_list() }

// The usual spellings of Latin letters that Unicode doesn't split into a letter and an accent.
table plain_spelling(letter: Char) -> Str? {
  'æ'        => "ae"
  'œ'        => "oe"
  'ø'        => "o"
  'ə'        => "e"
  'đ' or 'ð' => "d"
  'ħ'        => "h"
  'ł'        => "l"
  'ŋ'        => "ng"
  'ŧ'        => "t"
  'þ'        => "th"
  else       => none
}

// A text's letters, accents and digits, after Unicode's case folding.
pub spec fn essence(text: Str) -> [u8] {
  unicode.fold_full_spec(text.chars.remaining().filter(is_spelling).map(c => Int(c)))
}

pub spec fn unpunctuated(chars: [Char]) -> [Char] { chars.filter(c => not is_punctuation(c)) }

// Whether a character is the tatweel, or Unicode calls it punctuation, a symbol, a space or a
// control character.
spec fn is_punctuation(c: Char) -> Bool {
  if c == '\u{640}' { return true }
  match unicode.category(c) {
    :connector_punctuation | :dash_punctuation | :open_punctuation | :close_punctuation => true
    :initial_punctuation | :final_punctuation | :other_punctuation => true
    :math_symbol | :currency_symbol | :modifier_symbol | :other_symbol => true
    :space_separator | :line_separator | :paragraph_separator | :control => true
    else => false
  }
}

pub proof fn punctuation_is_not_spelling(chars: [Char]) {
  claim unpunctuated(chars).filter(is_spelling) == chars.filter(is_spelling)
}

pub proof fn only_essence_counts(a: Str, b: Str) {
  require essence(a) == essence(b)
  claim fold(a) == fold(b)
}

// The build tries each ASCII character, which is easier than a proof about Unicode's tables.
const ascii_agrees: Bool = does_ascii_agree()

fn does_ascii_agree() -> Bool {
  every b in 0..128 {
    is_spelling(Char(u8(b))) == (u8(b).is_letter() or u8(b).is_digit())
  }
}

proof fn essence_of_ascii(text: Str) {
  require text.is_ascii()
  claim essence(text)
    == text.bytes.filter(b => b.is_letter() or b.is_digit()).map(b => b.lower_ascii())

  prove ascii_agrees

  folds_ascii(text.chars.remaining(), text.bytes)
}

proof fn folds_ascii(chars: [Char], bytes: [u8]) {
  require chars.size == bytes.size,
    every i, c in chars {
      Int(c) == bytes[i]
        and bytes[i] < 128
        and is_spelling(c) == (bytes[i].is_letter() or bytes[i].is_digit())
    }

  claim unicode.fold_full_spec(chars.filter(is_spelling).map(c => Int(c)))
    == bytes.filter(b => b.is_letter() or b.is_digit()).map(b => b.lower_ascii())

  if chars.size > 0 { folds_ascii(chars[1..], bytes[1..]) }
}
