// What Unicode says about characters, as folding, sets and alphabets all need it.
//
// A mark is any character that's written on a letter. README.md divides the marks into accents and
// vowel signs, which only matters in a set.
import unicode

pub const iota_subscript: Char = '\u{345}'

pub fn is_mark(c: Char) -> Bool {
  unicode.category(c) is :nonspacing_mark | :spacing_mark | :enclosing_mark
}

// Whether Unicode keeps a mark where it was typed, as it does those of combining class 0. It sorts
// all others before the iota subscript, so this is true of the iota subscript too.
pub fn keeps_its_place(mark: Char) -> Bool {
  decomposed([iota_subscript, mark]).first() == iota_subscript
}

pub fn decomposed(chars: [Char]) -> List<Char> { unicode.nfd(Text.from_chars(chars)).char_list() }

pub fn composed(chars: [Char]) -> List<Char> { unicode.nfc(Text.from_chars(chars)).char_list() }
