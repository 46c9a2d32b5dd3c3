// It doesn't matter whether a table's letters and contexts were typed composed or decomposed.
import random
import soundkeys { Rules }
import unicode
import ./draw { word }
import ./helpers { outcome, scripts }

test "a row's accent goes after its iota subscript, unless one character has them both" {
  rules = Rules.parse("{each("ᾳ\u{323}", "α\u{323}\u{345}")} | | | X\nᾳ\u{301} | | | Y")
  expect ["αι\u{323}", "ᾴ"].map(name => rules.keys(name).ranked) == [["X"], ["Y"]]
}

fn expect_alike(rows: Str, names: [Text]) {
  as_typed = outcome(() => Rules.parse(rows), names)
  for retyped in [unicode.nfc(rows), unicode.nfd(rows)] {
    expect (rows, outcome(() => Rules.parse(retyped), names)) == (rows, as_typed)
  }
}

test "any character in Unicode means the same in a table when it's decomposed" {
  set_time_limit(120s)
  for code in 0..=0x2ffff {
    c = Char.of(u32(code)) else continue
    parts = unicode.nfd("{c}")
    if parts == "{c}" { continue }

    names = ["{c}n{c}"] + parts.char_list().map(part => "{part}n{part}")
    for row in ["{c} | | | X", "n | {c} | | X", "n | | [{c}o] | X", "n | [^{c}] | | X"] {
      expect_alike(row, names)
    }
  }
}

test "a table gives the same keys, or is refused alike, composed or decomposed" (seed: u32) {
  set_time_limit(120s)
  var rng = random.new(seed)

  // This isn't among the scripts, since decomposing a name can take an accent off its iota.
  greek: (Text, Text) = ("αᾳᾴ", "\u{345}\u{301}\u{323}")
  for (letters, marks) in scripts + [greek] {
    chars = letters + marks
    spellings = List.filled_by(max(10, chars.char_count()), i => word(edit rng, chars, 1 + i % 3))
    names = spellings.map(spelling => "{spelling}n{spelling}")
    for spelling in spellings {
      expect_alike("{spelling} | | | X", names)
      expect_alike("n | {spelling} | | X", names)
      expect_alike("n | | [{spelling}] | X", names)

      // The first row hides the second, if it's accepted.
      expect_alike("n | [{spelling}] | | X\nn | [{unicode.nfd(spelling)}] | | Y", names)
    }
  }
}
