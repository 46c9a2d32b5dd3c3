// Reduces a name to the letters that rules are matched against.
import unicode

const dotless_i: Char = '\u{131}'
const dot_above: Char = '\u{307}'

// Returns the letters and digits of a text in lower case, with each accent joined to its letter.
pub fn fold(text: Str) -> List<Char> {
  if text.is_ascii() { fold_ascii(text) } else { fold_unicode(text) }
}

// Like `fold`, but returns none if it would drop anything. A rule for "o'" can never match, and
// reading it as one for "o" would change other names' keys.
pub fn fold_strictly(text: Str) -> List<Char>? {
  if text.char_list().all(is_spelling) { fold(text) } else { none }
}

fn fold_ascii(text: Str) -> List<Char> {
  var letters = List<Char>()
  for byte in text.bytes {
    if byte.is_letter() or byte.is_digit() { letters.push(Char(byte.lower_ascii())) }
  }

  letters
}

fn fold_unicode(text: Str) -> List<Char> {
  // Punctuation goes first, or decomposing would turn the ´ of O´Brien into an accent on the O.
  bare = Text.from_chars(text.char_list().filter(is_spelling))

  // Decomposing can uncover more capitals and punctuation, as it does in ᴬ and ŀ.
  decomposed = unicode.fold_full(unicode.nfkd(unicode.fold_full(bare)))
  var letters = List<Char>()
  for c in decomposed.chars {
    // Turkish pairs I with ı, and İ with i, so all four have to be one letter.
    if not is_spelling(c) or (c == dot_above and letters.last() == 'i') { continue }
    letters.push(if c == dotless_i { 'i' } else { c })
  }

  unicode.nfc(Text.from_chars(letters)).char_list()
}

// Whether a character is a letter, an accent or a digit, and not punctuation, a space or a symbol.
fn is_spelling(c: Char) -> Bool {
  if is_apostrophe(c) or unicode.is_default_ignorable(c) { return false }
  unicode.is_letter(c)
    or is_mark(c)
    or unicode.category(c) is :decimal_number | :letter_number | :other_number
}

// Unicode files these apostrophes and primes under letters. One is the ʻokina of Kaʻuhane.
fn is_apostrophe(c: Char) -> Bool {
  c is '\u{2b9}'..='\u{2df}' | '\u{2ee}' | '\u{7f4}' | '\u{7f5}' | '\u{a78b}' | '\u{a78c}'
}

fn is_mark(c: Char) -> Bool {
  unicode.category(c) is :nonspacing_mark | :spacing_mark | :enclosing_mark
}

// Replaces each folded letter that isn't in `known` with its plain form, such as n for ñ.
pub fn simplify(take letters: List<Char>, known: Set<Char>) -> List<Char> {
  if letters.all(letter => letter <= 'z') { return letters }

  var plain = List<Char>()
  for letter in letters {
    if known.has(letter) {
      plain.push(letter)
      continue
    }

    for part in unicode.nfd("{letter}").chars {
      if known.has(part) {
        plain.push(part)
      } else if plain_spelling(part) is some(spelling) {
        plain.extend(spelling.char_list())
      } else if not is_mark(part) {
        plain.push(part)
      }
    }
  }

  plain
}

// The usual spellings of Latin letters that Unicode doesn't split into a letter and an accent.
table plain_spelling(letter: Char) -> Str? {
  'æ'        => "ae"
  'œ'        => "oe"
  'ø'        => "o"
  'ə'        => "e"
  'đ' or 'ð' => "d"
  'ħ'        => "h"
  'ł'        => "l"
  'ŋ'        => "ng"
  'ŧ'        => "t"
  'þ'        => "th"
  else       => none
}
