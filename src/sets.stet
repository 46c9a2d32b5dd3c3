// Reads the members of a set in a context, such as the five of [aeiou].
//
// Each mark is a vowel sign, which is a member of its own, or else an accent, which belongs to the
// letter before it. README.md gives the rule.
import unicode
import ./characters { composed, iota_subscript, is_mark, keeps_its_place }
import ./folding

// Folds the members of a set, each by itself. It returns none if one would be read as several
// letters, as ß and ẹ́ are, since each of those would then count as a member.
pub fn fold_members(text: Str) -> List<Char>? {
  // Composing first means that it doesn't matter how the set was typed.
  var written = List<Text>()
  for c in composed(text.char_list()) {
    if edit written.last() is some(letter) and continues(letter, c) {
      letter.push_char(c)
    } else {
      written.push("{c}")
    }
  }

  var members = List<Char>()
  for letter in written {
    [member] = try folding.fold_strictly(letter) else return none
    members.push(member)
  }

  members
}

// Whether a character is more of the letter before it. A vowel sign isn't, so a set can list those.
fn continues(letter: Str, c: Char) -> Bool {
  if is_accent(c) { return not letter.chars.all(is_accent) }
  tibetan_pairs.has("{letter}{c}")
}

// Unicode has one character for each of these, but composing leaves them as two.
const tibetan_pairs: List<Text> = List
  .filled_by(0x100, at => Char.of(u32(0xf00 + at)) else never)
  .map(c => unicode.nfd("{c}"))
  .filter(parts => parts.char_count() == 2)

// Katakana's half-width voicing marks are letters to Unicode, but they fold to accents.
fn is_accent(c: Char) -> Bool {
  c is '\u{ff9e}' | '\u{ff9f}' or (is_mark(c) and not is_vowel_sign(c))
}

fn is_vowel_sign(mark: Char) -> Bool {
  match mark {
    // Unicode sorts these vowels of Thai, Lao, Tibetan, Buginese and Tai Viet like accents.
    '\u{e38}' | '\u{e39}' | '\u{eb8}' | '\u{eb9}' | '\u{f71}'..='\u{f7d}' | '\u{f80}' => true
    '\u{1a17}' | '\u{1a18}' | '\u{aab2}'..='\u{aab4}' | '\u{aab8}' | '\u{aabe}' => true
    else => unicode.category(mark) is not :enclosing_mark and has_class_zero(mark)
  }
}

fn has_class_zero(mark: Char) -> Bool { mark != iota_subscript and keeps_its_place(mark) }
