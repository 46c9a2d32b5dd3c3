// What a set's members are, and that it doesn't matter how a table's accents were typed.
import soundkeys { InvalidRule, Rules }

const bad_after = InvalidRule { row: 1, problem: :bad_after }

test "a set can't split an accent from its letter" {
  expect Rules.parse("\u{5e0} | | [\u{5d1}\u{5bc}\u{5e4}\u{5bc}] | M") fails bad_after

  letter = each("a\u{1dc4}", "\u{5e9}\u{5c1}", "\u{c9c}\u{cbc}", "\u{30ab}\u{309a}")
  expect Rules.parse("n | | [{letter}o] | X") fails bad_after
}

test "a set can have an accented letter that's one character, or a vowel sign by itself" {
  rules = Rules.parse("n | | [e\u{301}o] | X")
  expect rules.keys("né").ranked == ["Xé"] and rules.keys("ne").ranked == ["ne"]
  expect Rules.parse("n | | [\u{905}\u{93f}] | X").keys("n\u{905}").ranked == ["X\u{905}"]
}
