// What a set's members are, and that it doesn't matter how a table's accents were typed.
import random
import soundkeys { Rules }
import unicode
import ./draw { word }
import ./helpers { Outcome, invalid, outcome, scripts }

test "a set can't split an accent from its letter" {
  expect Rules.parse("\u{5e0} | | [\u{5d1}\u{5bc}\u{5e4}\u{5bc}] | M") fails invalid(:bad_after)

  letter = each("a\u{1dc4}", "\u{5e9}\u{5c1}", "\u{c9c}\u{cbc}", "\u{30ab}\u{309a}")
  expect Rules.parse("n | | [{letter}o] | X") fails invalid(:bad_after)
}

test "a set can have an accented letter that's one character, or a vowel sign by itself" {
  rules = Rules.parse("n | | [e\u{301}o] | X")
  expect rules.keys("né").ranked == ["Xé"] and rules.keys("ne").ranked == ["ne"]
  expect Rules.parse("n | | [\u{905}\u{93f}] | X").keys("n\u{905}").ranked == ["X\u{905}"]
}

test "accents that come first in a set are members of their own, in either order" {
  rules = Rules.parse("n | | [{each("\u{301}\u{323}", "\u{323}\u{301}")}e] | X")
  expect ["n\u{301}", "n\u{323}", "ne"].map(name => rules.keys(name).ranked)
    == [["X\u{301}"], ["X\u{323}"], ["Xe"]]
}

test "a vowel sign isn't a member if Unicode has one character for it and the letter before it" {
  expect Rules.parse("n | | [{each("\u{f42}\u{fb7}", "\u{f71}\u{f72}")}] | X") fails invalid(
    :bad_after
  )

  rules = Rules.parse("n | | [\u{b92}\u{bd7}] | X")
  expect ["n\u{b94}", "n\u{b92}"].map(name => rules.keys(name).ranked)
    == [["X\u{b94}"], ["n\u{b92}"]]
}

test "a row's accent goes after its iota subscript, unless one character has them both" {
  rules = Rules.parse("{each("ᾳ\u{323}", "α\u{323}\u{345}")} | | | X\nᾳ\u{301} | | | Y")
  expect ["αι\u{323}", "ᾴ"].map(name => rules.keys(name).ranked) == [["X"], ["Y"]]
}

// The vowel signs of Thai, Lao, Tibetan, Buginese and Tai Viet that have a combining class.
const classed_vowels = """
  \u{e38}\u{e39} \u{eb8}\u{eb9} \u{f71}\u{f72}\u{f74}\u{f7a}\u{f7b}\u{f7c}\u{f7d}\u{f80}
  \u{1a17}\u{1a18} \u{aab2}\u{aab3}\u{aab4}\u{aab8}\u{aabe}
  """

test "a vowel sign is the only mark in Unicode that a set parts from the letter before it" {
  set_time_limit(120s)
  for code in 0..=0x1ffff {
    mark = Char.of(u32(code)) else continue
    kind = unicode.category(mark)
    if kind is not :nonspacing_mark | :spacing_mark | :enclosing_mark { continue }

    // The next test has the marks that decompose, and no rule may have an invisible one.
    if unicode.nfkd("{mark}") != "{mark}" or unicode.is_default_ignorable(mark) { continue }

    // These two accents change places unless a mark of class 0 is between them.
    has_class = unicode.nfd("\u{301}{mark}\u{334}") != "\u{301}{mark}\u{334}"
    is_vowel = (not has_class and kind is not :enclosing_mark) or classed_vowels.contains("{mark}")
    expected: Outcome = if is_vowel {
      :keys([["Xq"], ["X{mark}"]])
    } else {
      :refused(invalid(:bad_after))
    }

    found = outcome(() => Rules.parse("n | | [q{mark}o] | X"), ["nq", "n{mark}"])
    expect (code, found) == (code, expected)
  }
}

fn expect_alike(rows: Str, names: [Text]) {
  as_typed = outcome(() => Rules.parse(rows), names)
  for retyped in [unicode.nfc(rows), unicode.nfd(rows)] {
    expect (rows, outcome(() => Rules.parse(retyped), names)) == (rows, as_typed)
  }
}

test "any character in Unicode means the same in a table when it's decomposed" {
  set_time_limit(120s)
  for code in 0..=0x2ffff {
    c = Char.of(u32(code)) else continue
    parts = unicode.nfd("{c}")
    if parts == "{c}" { continue }

    names = ["{c}n{c}"] + parts.char_list().map(part => "{part}n{part}")
    for row in ["{c} | | | X", "n | {c} | | X", "n | | [{c}o] | X", "n | [^{c}] | | X"] {
      expect_alike(row, names)
    }
  }
}

test "a table gives the same keys, or is refused alike, composed or decomposed" (seed: u32) {
  set_time_limit(120s)
  var rng = random.new(seed)

  // This isn't among the scripts, since decomposing a name can take an accent off its iota.
  greek: (Text, Text) = ("αᾳᾴ", "\u{345}\u{301}\u{323}")
  for (letters, marks) in scripts + [greek] {
    spellings = List.filled_by(15, i => word(edit rng, letters + marks, 1 + i % 3))
    names = spellings.map(spelling => "{spelling}n{spelling}")
    for spelling in spellings {
      expect_alike("{spelling} | | | X", names)
      expect_alike("n | {spelling} | | X", names)
      expect_alike("n | | [{spelling}] | X", names)

      // The first row hides the second, if it's accepted.
      expect_alike("n | [{spelling}] | | X\nn | [{unicode.nfd(spelling)}] | | Y", names)
    }
  }
}
