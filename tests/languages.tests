// Which language tags a table may have, which of them are the same, and which sounds go together.
import soundkeys { Keys, Rule, Rules, Sound }
import unicode
import ./helpers { invalid }
import ./sounds { characters, listing }

test "languages have to be shared by all of a key's sounds, and not just by each pair" {
  rules = Rules.new([
    Rule { letters: "a", sounds: [Sound { symbols: "A", languages: ["dutch", "german"] }] },
    Rule { letters: "b", sounds: [Sound { symbols: "B", languages: ["german", "polish"] }] },
    Rule { letters: "c", sounds: [Sound { symbols: "C", languages: ["polish", "dutch"] }] },
  ])

  expect rules.keys(each("ab", "bc", "ca")).ranked.size == 1
  expect rules.keys("abc") == Keys { ranked: [], is_cut_off: false }
}

test "a list can't have two languages in one tag" {
  expect listing("K", ["german polish"]) fails invalid(:bad_language)
  expect "{invalid(:bad_language)}"
    == "row 1 of the rules: each language tag has to be one word, with no white space"
}

test "a list's tag can't have any white space, wherever it stands" {
  for c in characters().filter(c => c.is_space()) {
    for tag in ["{c}", "{c}german", "german{c}", "german{c}polish"] {
      expect listing("K", ["dutch", tag]) fails invalid(:bad_language)
    }
  }
}

test "in a text, a no-break space among the tags makes the sound a bad one" {
  expect Rules.parse("a | | | A (german\u{a0}polish)") fails invalid(:bad_sound)
}

test "capitals don't matter in a language tag, in any alphabet" {
  rules = Rules.parse("a | | | A (ČESKY)\nb | | | B (česky)")
  expect rules.keys("ab").ranked == ["AB"]
}

test "a Turkish capital doesn't make a tag another language" {
  rules = Rules.parse("a | | | A (İngilizce)\nb | | | B (ingilizce)")
  expect rules.keys("ab").ranked == ["AB"]
}

fn is_one_language(a: Str, b: Str) -> Bool {
  rules = Rules.parse("a | | | A ({a})\nb | | | B ({b})")
  rules.keys("ab").ranked == ["AB"]
}

test "a tag is the same language in capitals, for every letter that has them" {
  set_time_limit(120s)
  for code in 0..=0x1ffff {
    c = Char.of(u32(code)) else continue
    if not (unicode.is_upper(c) or unicode.is_lower(c)) { continue }
    for other in [unicode.upper("{c}"), unicode.lower("{c}"), "{unicode.lower_char(c)}"] {
      expect (other, is_one_language("x{c}", "X{other}")) == (other, true)
    }
  }
}

test "tags that differ in more than capitals are different languages" {
  expect not is_one_language("en-us", each("enus", "én-us", "en-gb"))
}
