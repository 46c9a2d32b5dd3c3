// What a set's members are, and which sets are refused.
import soundkeys { Keys, Rules }
import unicode
import ../src/context { Context, Pattern, Side, Slot }
import ../src/folding
import ./helpers { Outcome, invalid, outcome }

test "a malformed set is refused" {
  text = each("[ab", "ab]", "[]", "[^]", "[^^a]", "[a[b]]", "[a-z]")
  expect context.parse(text, each(Side.all)) is none
}

test "a set can't hold ß, which would stand for one s" {
  expect Rules.parse("a | | [ßh]e | O") fails invalid(:bad_after)
}

test "a set can't split an accent from its letter" {
  expect Rules.parse("\u{5e0} | | [\u{5d1}\u{5bc}\u{5e4}\u{5bc}] | M") fails invalid(:bad_after)

  letter = each("a\u{1dc4}", "\u{5e9}\u{5c1}", "\u{c9c}\u{cbc}", "\u{30ab}\u{309a}")
  expect Rules.parse("n | | [{letter}o] | X") fails invalid(:bad_after)
}

test "a set can have an accented letter that's one character, or a vowel sign by itself" {
  rules = Rules.parse("n | | [e\u{301}o] | X")
  expect rules.keys("né").ranked == ["Xé"] and rules.keys("ne").ranked == ["ne"]
  expect Rules.parse("n | | [\u{905}\u{93f}] | X").keys("n\u{905}").ranked == ["X\u{905}"]
}

test "accents that come first in a set are members of their own, in either order" {
  rules = Rules.parse("n | | [{each("\u{301}\u{323}", "\u{323}\u{301}")}e] | X")
  expect ["n\u{301}", "n\u{323}", "ne"].map(name => rules.keys(name).ranked)
    == [["X\u{301}"], ["X\u{323}"], ["Xe"]]
}

test "a vowel sign isn't a member if Unicode has one character for it and the letter before it" {
  expect Rules.parse("n | | [{each("\u{f42}\u{fb7}", "\u{f71}\u{f72}")}] | X") fails invalid(
    :bad_after
  )

  rules = Rules.parse("n | | [\u{b92}\u{bd7}] | X")
  expect ["n\u{b94}", "n\u{b92}"].map(name => rules.keys(name).ranked)
    == [["X\u{b94}"], ["n\u{b92}"]]
}

test "a Thai vowel is a member of its own, and a tone mark or a virama is an accent" {
  rules = Rules.parse("n | | [\u{e01}\u{e38}] | X")
  expect ["n\u{e01}", "n\u{e38}", "\u{e01}\u{e38}\u{e48}"].map(name => rules.keys(name))
    == ["X\u{e01}", "X\u{e38}", "\u{e01}\u{e38}"].map(key => Keys {
      ranked: [key],
      is_cut_off: false,
    })

  members = each("\u{e01}\u{e48}", "\u{915}\u{94d}o")
  expect Rules.parse("n | | [{members}] | X") fails invalid(:bad_after)
}

// The vowel signs of Thai, Lao, Tibetan, Buginese and Tai Viet that have a combining class.
const classed_vowels = """
  \u{e38}\u{e39} \u{eb8}\u{eb9} \u{f71}\u{f72}\u{f74}\u{f7a}\u{f7b}\u{f7c}\u{f7d}\u{f80}
  \u{1a17}\u{1a18} \u{aab2}\u{aab3}\u{aab4}\u{aab8}\u{aabe}
  """

test "a vowel sign is the only mark in Unicode that a set parts from the letter before it" {
  set_time_limit(120s)
  for code in 0..=0x1ffff {
    mark = Char.of(u32(code)) else continue
    kind = unicode.category(mark)
    if kind is not :nonspacing_mark | :spacing_mark | :enclosing_mark { continue }

    // decomposition.tests has the marks that decompose, and no rule may have an invisible one.
    if unicode.nfkd("{mark}") != "{mark}" or unicode.is_default_ignorable(mark) { continue }

    // These two accents change places unless a mark of class 0 is between them.
    has_class = unicode.nfd("\u{301}{mark}\u{334}") != "\u{301}{mark}\u{334}"
    is_vowel = (not has_class and kind is not :enclosing_mark) or classed_vowels.contains("{mark}")
    expected: Outcome = if is_vowel {
      :keys([["Xq"], ["X{mark}"]])
    } else {
      :refused(invalid(:bad_after))
    }

    found = outcome(() => Rules.parse("n | | [q{mark}o] | X"), ["nq", "n{mark}"])
    expect (code, found) == (code, expected)
  }
}

// A set of these letters is refused if one of them is read as several, and otherwise has just them.
fn expect_set_of(members: [Text]) {
  alone = members.map(member => folding.fold(member))
  parsed = context.parse("[{members.join("")}]", :after)
  expected: Context? = if alone.all(folded => folded.size == 1) {
    slot = Slot.one_of(alone.map(folded => folded[0]))
    Context { patterns: [Pattern { slots: [slot], is_anchored: false }] }
  } else {
    none
  }

  expect (members, parsed) == (members, expected)
}

test "any letter in Unicode means the same in a set as it does alone, or is refused" {
  set_time_limit(120s)
  for code in 0..=0x1ffff {
    c = Char.of(u32(code)) else continue
    if unicode.is_letter(c) and context.parse("{c}", :after) is not none { expect_set_of(["{c}"]) }
  }
}

test "the members of a set don't split up or run together" {
  members = [
    "a",
    "ß",
    "u\u{308}",
    "J\u{30c}",
    "ẹ\u{301}",
    "ㄱ",
    "ㅏ",
    "ｶﾞ",
    "か\u{3099}",
    "क",
    "क\u{93c}",
    "\u{93f}",
  ]
  for first in members {
    for second in members { expect_set_of([first, second]) }
  }

  expect_set_of(["\u{323}", "\u{301}", "e"])
}
