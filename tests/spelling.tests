// What counts in a name's spelling and what doesn't, as a caller sees it.
import random
import soundkeys { Rule, Rules, Sound, english }
import unicode
import ./helpers { invalid, outcome }

// With no rules, each letter stands for itself, so a key shows just what was read.
fn bare_key(name: Str) -> Text { Rules.new([]).keys(name).ranked.join(" ") }

test "an apostrophe or a prime is ignored, even if Unicode counts it as a letter" {
  for code in 0x2b9..=0x2df {
    expect bare_key("O{Char.of(u32(code)) else never}Brien") == "obrien"
  }

  // A double apostrophe, N'Ko's two, the saltillo in both cases, and the Greek prime.
  for apostrophe in "\u{2ee}\u{7f4}\u{7f5}\u{a78b}\u{a78c}\u{374}".chars {
    expect bare_key("O{apostrophe}Brien") == "obrien"
  }
}

test "the raised letters on each side of those are still letters" {
  expect bare_key("K\u{2b8}a\u{2e1}") == "kyal"
}

test "an invisible character is ignored, even if Unicode counts it as a letter or an accent" {
  // Hangul's fillers are letters. The joiner and the variation selectors are accents.
  invisible = each("\u{115f}", "\u{3164}", "\u{34f}", "\u{fe0f}", "\u{e0100}", "\u{ad}", "\u{200b}")
  expect Rules.parse("ñ | | | NY").keys("Mun{invisible}\u{303}oz").ranked == ["muNYoz"]
  expect english.keys(invisible).ranked == []
}

test "a tatweel is ignored" {
  expect english.keys(each("محمـــد", "محمد")).ranked == ["محمد"]
  expect english.keys("Smith\u{640}").ranked == ["SMA0", "SMAT"]

  blank = english.keys("\u{640}\u{640}\u{640}")
  expect blank.ranked == [] and not blank.is_cut_off
}

test "a mark that makes a sound longer is still a letter" {
  expect english.keys("ユーキ").ranked == ["ユーキ"] and english.keys("ユキ").ranked == ["ユキ"]
}

// The characters that are a tatweel with accents on it.
const accented_tatweels = "\u{fcf2}\u{fcf3}\u{fcf4}\u{fe71}\u{fe77}\u{fe79}\u{fe7b}\u{fe7d}\u{fe7f}"

test "a tatweel inside a character is ignored, and its accents go to the letter before it" {
  for c in accented_tatweels.chars {
    accented = "ب" + unicode.nfkd("{c}").trim_prefix("\u{640}")
    expect bare_key("ب{c}د") == "بد"
    expect Rules.parse("{accented} | | | B").keys("ب{c}د").ranked == ["Bد"]
  }
}

test "a rule with a tatweel is refused" {
  expect Rules.parse("مـح | | | M") fails invalid(:bad_letters)

  for c in "\u{640}{accented_tatweels}".chars {
    expect Rules.parse("a{c} | | | A") fails invalid(:bad_letters)
    for context in ["{c}", "b{c}", "[b{c}]", "[^{c}]"] {
      expect Rules.parse("a | {context} | | A") fails invalid(:bad_before)
      expect Rules.parse("a | | {context} | A") fails invalid(:bad_after)
    }
  }
}

test "digits and numerals of every kind count" {
  expect bare_key("7 \u{667} \u{3007} \u{bf0}") == "7\u{667}\u{3007}\u{bf0}"
}

// Unicode files these under letters too, but each is an apostrophe, an accent, a tatweel or
// invisible.
fn is_only_called_a_letter(code: Int) -> Bool {
  match code {
    0x2b9..=0x2df | 0x2ee | 0x374 | 0x7f4 | 0x7f5 | 0xa78b | 0xa78c | 0x10781 | 0x10782 => true
    0xfc5e..=0xfc63 | 0xff9e | 0xff9f => true
    0x640 | 0xfcf2..=0xfcf4 | 0xfe71 | 0xfe77 | 0xfe79 | 0xfe7b | 0xfe7d | 0xfe7f => true
    0xfe70..=0xfe7e => code % 2 == 0
    0x115f | 0x1160 | 0x3164 | 0xffa0 => true
    else => false
  }
}

test "every other letter and digit in Unicode gets an English key" {
  set_time_limit(120s)
  for code in 0..=0x10ffff {
    c = Char.of(u32(code)) else continue
    if not (unicode.is_letter(c) or unicode.is_digit(c)) { continue }

    has_key = english.keys("{c}", 1).ranked is [key] and key != ""
    expect (code, has_key) == (code, not is_only_called_a_letter(code))
  }
}

const pieces: List<Text> = """
  a e i o u y c h s t g n m l w sch mc ph gh 5 é ñ ü ø ß ı ǆ ﬁ σ ς ᾳ я 李 \u{301} \u{308}
  """.words()
  .map(piece => "{piece}")

const punctuation: List<Text> = [
  "",
  "",
  "",
  " ",
  "-",
  "'",
  ". ",
  "’",
  "´",
  "\u{2bc}",
  "\u{a0}",
  "™",
  "\u{640}",
]

test "capitals and punctuation never affect the keys, wherever they are" (seed: u32) {
  var rng = random.new(seed)
  accented = Rules.parse("ñ | | | NY, N\nü | ^ | | Y, U\nss | | $ | Z, S\nσ | | | S\ni | | é | J")
  for size in 0..12 {
    var plain = "", dressed = punctuation[rng.below(punctuation.size)] + ""
    for _ in 0..size {
      piece = pieces[rng.below(pieces.size)]
      plain.add(piece)
      dressed.add(if rng.below(2) == 0 { unicode.upper(piece) } else { piece })
      dressed.add(punctuation[rng.below(punctuation.size)])
    }

    expect english.keys(dressed, 3) == english.keys(plain, 3)
    expect accented.keys(dressed, 3) == accented.keys(plain, 3)
  }
}

fn with_rule_for(letters: Str) -> Rules {
  Rules.new([Rule { letters, sounds: [Sound { symbols: "X" }] }])
}

test "a rule is refused whenever it would be with its characters written out in full" {
  set_time_limit(120s)
  for code in 0..=0x10ffff {
    c = Char.of(u32(code)) else continue
    in_full = unicode.nfkd("{c}")
    if in_full == "{c}" or outcome(() => with_rule_for(in_full)) is :keys(_) { continue }
    expect (code, outcome(() => with_rule_for("{c}"))) == (code, :refused(invalid(:bad_letters)))
  }
}

test "a rule for Catalan's ŀl is refused like one for l·l, and doesn't take over every ll" {
  expect Rules.parse("{each("l·l", "ŀl")} | | | L") fails invalid(:bad_letters)
}
