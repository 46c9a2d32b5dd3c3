// Why punctuation and capitals don't change what's folded, and why the shortcut for ASCII is right.

part of folding

pub proof fn punctuation_is_not_spelling(chars: [Char]) {
  claim unpunctuated(chars).filter(is_spelling) == chars.filter(is_spelling)
}

pub proof fn only_essence_counts(a: Str, b: Str) {
  require essence(a) == essence(b)
  claim fold(a) == fold(b)
}

// The build tries each ASCII character, which is easier than a proof about Unicode's tables.
const ascii_agrees: Bool = does_ascii_agree()

fn does_ascii_agree() -> Bool {
  every b in 0..128 {
    is_spelling(Char(u8(b))) == (u8(b).is_letter() or u8(b).is_digit())
  }
}

proof fn essence_of_ascii(text: Str) {
  require text.is_ascii()
  claim essence(text)
    == text.bytes.filter(b => b.is_letter() or b.is_digit()).map(b => b.lower_ascii())

  prove ascii_agrees

  folds_ascii(text.chars.remaining(), text.bytes)
}

proof fn folds_ascii(chars: [Char], bytes: [u8]) {
  require chars.size == bytes.size,
    every i, c in chars {
      Int(c) == bytes[i]
        and bytes[i] < 128
        and is_spelling(c) == (bytes[i].is_letter() or bytes[i].is_digit())
    }

  claim unicode.fold_full_spec(chars.filter(is_spelling).map(c => Int(c)))
    == bytes.filter(b => b.is_letter() or b.is_digit()).map(b => b.lower_ascii())

  if chars.size > 0 { folds_ascii(chars[1..], bytes[1..]) }
}
