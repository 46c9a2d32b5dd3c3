// Folds a text to its letters, marks and digits, in a form that's the same however it was typed.
// This doesn't depend on the table. alphabet.stet then drops the marks that the table doesn't name.

part proofs/folding

import unicode
import ./characters { composed, is_mark }

const dotless_i: Char = '\u{131}'
const dot_above: Char = '\u{307}'

// Unicode files the Arabic tatweel under letters, but it only stretches a word.
const tatweel: Char = '\u{640}'

// Returns the letters and digits of a text in lower case, with each mark joined to its letter.
pub fn fold(text: Str) -> List<Char> {
  stripped = if text.is_ascii() { strip_ascii(text) } else { strip_unicode(text) }
  if stripped.is_ascii() { stripped.char_list() } else { normalize(stripped) }
}

// Like `fold`, but returns none if it would drop anything. A rule for "o'" can never match, and
// reading it as one for "o" would change other names' keys.
pub fn fold_strictly(text: Str) -> List<Char>? {
  // Decomposing shows the punctuation inside a letter, such as the dot of ŀ.
  if text.chars.all(is_spelling) and unicode.nfkd(text).chars.all(is_spelling) {
    // Otherwise it would matter whether an accent was typed before an iota subscript or after it.
    fold(unicode.nfc(text))
  } else {
    none
  }
}

// Language tags are the same if they differ only in capitals, including Turkish ones.
pub fn fold_tag(tag: Str) -> Text {
  unicode.name_key(tag).replace("{dotless_i}", "i").replace("i{dot_above}", "i")
}

fn strip_ascii(text: Str) -> Text {
  proved require text.is_ascii()
  claim result == essence(text)

  var stripped = ""
  for at, byte in text.bytes {
    invariant stripped
      == text.bytes[..at].filter(b => b.is_letter() or b.is_digit()).map(b => b.lower_ascii())

    if byte.is_letter() or byte.is_digit() { stripped.push(byte.lower_ascii()) }
  }

  proof essence_of_ascii(text)
  stripped
}

// Punctuation goes first, or decomposing would turn the ´ of O´Brien into an accent on the O.
fn strip_unicode(text: Str) -> Text {
  claim result == essence(text)

  unicode.fold_full(Text.from_chars(text.char_list().filter(is_spelling)))
}

fn normalize(stripped: Str) -> List<Char> {
  // Decomposing can uncover more capitals and punctuation, as it does in ᴬ and ŀ.
  in_full = unicode.fold_full(unicode.nfkd(stripped))
  var letters = List<Char>(), is_on_i = false
  for c in in_full.chars {
    // Turkish pairs I with ı, and İ with i, so all four have to be one letter.
    if not is_spelling(c) or (c == dot_above and is_on_i) { continue }
    letter = if c == dotless_i { 'i' } else { c }
    is_on_i = letter == 'i' or (is_on_i and is_mark(letter))
    letters.push(letter)
  }

  composed(letters)
}

// Whether a character is a letter, a mark or a digit, and not punctuation, a space or a symbol.
fn is_spelling(c: Char) -> Bool {
  claim if is_punctuation(c) { not result }

  if c == tatweel or is_apostrophe(c) or unicode.is_default_ignorable(c) { return false }
  match unicode.category(c) {
    :uppercase_letter | :lowercase_letter | :titlecase_letter => true
    :modifier_letter | :other_letter => true
    :decimal_number | :letter_number | :other_number => true
    else => is_mark(c)
  }
}

// Unicode files these apostrophes and primes under letters. One is the ʻokina of Kaʻuhane.
fn is_apostrophe(c: Char) -> Bool {
  c is '\u{2b9}'..='\u{2df}' | '\u{2ee}' | '\u{7f4}' | '\u{7f5}' | '\u{a78b}' | '\u{a78c}'
}

// A text's letters, marks and digits, after Unicode's case folding.
pub spec fn essence(text: Str) -> [u8] {
  unicode.fold_full_spec(text.chars.remaining().filter(is_spelling).map(c => Int(c)))
}

pub spec fn unpunctuated(chars: [Char]) -> [Char] { chars.filter(c => not is_punctuation(c)) }

// Whether a character is the tatweel, or Unicode calls it punctuation, a symbol, a space or a
// control character.
spec fn is_punctuation(c: Char) -> Bool {
  if c == '\u{640}' { return true }
  match unicode.category(c) {
    :connector_punctuation | :dash_punctuation | :open_punctuation | :close_punctuation => true
    :initial_punctuation | :final_punctuation | :other_punctuation => true
    :math_symbol | :currency_symbol | :modifier_symbol | :other_symbol => true
    :space_separator | :line_separator | :paragraph_separator | :control => true
    else => false
  }
}
