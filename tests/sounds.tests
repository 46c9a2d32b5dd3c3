// Which sounds a table may have, as a list and as text.
import soundkeys { Keys, Rule, Rules, Sound }
import unicode
import ../src/rows
import ./helpers { Outcome, invalid, outcome }

// A list whose c has this as its second sound.
pub fn listing(symbols: Str, languages: List<Text> = []) -> Rules {
  Rules.new([
    Rule { letters: "c", sounds: [Sound { symbols: "S" }, Sound { symbols, languages }] },
    Rule { letters: "k", sounds: [Sound { symbols: "K" }] },
  ])
}

test "a list can't have a stray character in a sound" {
  expect listing(each(" K", "S K", "K\u{a0}", "K\u{200b}", "\u{2013}")) fails invalid(:bad_sound)
}

test "in a list, a lone hyphen and the empty sound are silence" {
  expect listing(each("-", "")).keys("Carl").ranked == ["Sarl", "arl"]
}

test "only a lone hyphen is silence" {
  symbols = each("-K", "K-", "K-S")
  expect Rules.parse("a | | | {symbols}").keys("ab").ranked == ["{symbols}b"]
  expect Rules.parse("a | | | --").keys("ab").ranked == ["-b"]
  expect Rules.parse("a | | | -").keys("ab").ranked == ["b"]
}

test "in a list too, a hyphen or a dash among other characters is a sound" {
  expect listing("--").keys("Carl") == Keys { ranked: ["Sarl", "-arl"], is_cut_off: false }
  expect listing("\u{2013}K").keys("Carl")
    == Keys { ranked: ["Sarl", "\u{2013}Karl"], is_cut_off: false }
}

test "a lone hyphen with a language is silence too" {
  expect listing("-", ["french"]).keys("Carl")
    == Keys { ranked: ["Sarl", "arl"], is_cut_off: false }
}

test "a parenthesis can be a sound in a list, but not in a text" {
  expect listing("K(").keys("Carl") == Keys { ranked: ["Sarl", "K(arl"], is_cut_off: false }
  expect Rules.parse("a | | | K(") fails invalid(:bad_sound)
}

test "a text can't have another dash for silence, or an invisible character in a sound" {
  row = each("h | | | \u{2013}", "h | | | \u{2014}", "c | | | K\u{200b}")
  expect Rules.parse(row) fails invalid(:bad_sound)
  expect Rules.parse("h | | | -").keys("Sarah").ranked == ["sara"]
}

test "a sound with a tab or a no-break space in it is refused" {
  expect Rules.parse("a | | | S{each("\t", "\u{a0}")}K") fails invalid(:bad_sound)
}

test "a sound with any white space in it is refused" {
  for code in 0..=0x3000 {
    c = Char.of(u32(code)) else never
    if c.is_space() { expect rows.parse("a | | | S{c}K") fails :bad_sound }
  }
}

test "a malformed sound is refused" {
  sounds = each("A B", "A,", ", A", "(x)", "A ()", "A (x", "A x)", "A (x, y)", "A (x) B (y)")
  expect rows.parse("a | | | {sounds}") fails :bad_sound
}

fn is_unseen(c: Char) -> Bool {
  c.is_space() or unicode.is_default_ignorable(c) or unicode.category(c) is :control | :format
}

// Every character that Unicode has assigned or keeps for an invisible one, apart from the letters
// of scripts that have no capitals.
pub fn characters() -> List<Char> {
  var found = List<Char>()
  for code in 0..=0x10ffff {
    c = Char.of(u32(code)) else continue
    is_dull = unicode.category(c) is :unassigned | :private_use | :other_letter
    if is_unseen(c) or not is_dull { found.push(c) }
  }

  found
}

test "a sound with any character is kept, silent or refused, alike in a list and a text" {
  set_time_limit(120s)
  for c in characters() {
    is_dash = unicode.category(c) is :dash_punctuation or c == '\u{2212}'
    alone: Text? = if c == '-' { "" } else if is_unseen(c) or is_dash { none } else { "{c}" }
    inside: Text? = if is_unseen(c) { none } else if c == 'K' { "K" } else { "K{c}K" }
    for (symbols, second_key) in [("{c}", alone), ("K{c}K", inside)] {
      if symbols == "S" { continue }
      expected: Outcome = if second_key is some(key) {
        :keys([["S", key]])
      } else {
        :refused(invalid(:bad_sound))
      }

      expect (symbols, outcome(() => listing(symbols), ["c"])) == (symbols, expected)

      // These are part of a text's format.
      if c is '|' | ',' | '(' | ')' | '#' | '\n' | '\r' | '\u{2028}' | '\u{2029}' { continue }
      as_text = outcome(() => Rules.parse("c | | | S, {symbols}"), ["c"])
      expect (symbols, as_text) == (symbols, expected)
    }
  }
}

test "no character in a name puts white space or an invisible character in its key" {
  set_time_limit(120s)
  rules = Rules.parse("x | | \u{301} | X")
  for code in 0..=0x10ffff {
    c = Char.of(u32(code)) else continue
    if unicode.category(c) is :unassigned | :private_use and not is_unseen(c) { continue }
    expect (code, rules.keys("a{c}b").ranked.any(key => key.chars.any(is_unseen))) == (code, false)
  }
}
