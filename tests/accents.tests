// When a name keeps its accents and vowel signs, and which of a table's letters it's read with.
import random { Rng }
import soundkeys { Rule, Rules, Sound, english }
import unicode
import ./draw { some_of }
import ./helpers { scripts }

test "a letter keeps its accent if the table names it anywhere" {
  row = each("xü | | | X", "x | ü | | X", "x | | ü | X", "x | [aü] | | X", "x | | a [^ü] | X")
  expect Rules.parse(row).keys("Müllér").ranked == ["müler"]
}

test "a mark of any kind is dropped, unless the table names it" {
  // A dot that isn't an i's, a Devanagari vowel sign and an enclosing circle.
  mark = each("\u{307}", "\u{93e}", "\u{20dd}")
  expect Rules.new([]).keys("q{mark}").ranked == ["q"]
  expect Rules.parse("q{mark} | | | X").keys("Q{mark}q").ranked == ["Xq"]
}

test "naming Yoruba's ẹ́ doesn't keep the accent of José" {
  rules = Rules.parse("ẹ\u{301} | | | E")
  expect rules.keys("Ẹ\u{301}ni").ranked == ["Eni"]
  expect rules.keys("José").ranked == ["jose"]
}

// Every accent and vowel sign from Latin's to Bengali's, apart from U+0345, whose capital is a
// letter.
fn early_marks() -> List<Char> {
  var found = List<Char>()
  for code in 0x300..=0x9ff {
    c = Char.of(u32(code)) else never
    is_mark = unicode.category(c) is :nonspacing_mark | :spacing_mark
    if is_mark and code != 0x345 and not unicode.is_default_ignorable(c) { found.push(c) }
  }

  found
}

test "a mark is kept on the letter that the table names it with, and on no other" {
  set_time_limit(120s)
  bases = ["e", "q", "z", "я", "ক"]
  for mark in early_marks() {
    for base in bases {
      named = unicode.nfc("{base}{mark}")
      for row in ["x{named} | | | X", "x | {named} | | X", "x | | [ab]{named}$ | X"] {
        rules = Rules.parse(row)
        expect bases.map(other => rules.keys("{other}{mark}").ranked.join(" "))
          == bases.map(other => if other == base { named } else { "{other}" })
      }
    }
  }
}

test "an accent that the table names by itself is kept on every letter" {
  row = each("\u{301} | ^ | | X", "x | \u{301} | | X", "x | | [\u{300}\u{301}] | X")
  expect Rules.parse(row).keys("éq\u{301}").ranked == ["e\u{301}q\u{301}"]
}

test "another accent doesn't turn the dot of İ into an accent" {
  rules = Rules.parse("\u{307} | | | DOT")
  expect rules.keys(each("İz", "İ\u{323}z", "i\u{301}\u{307}z", "ı\u{323}\u{307}z")).ranked
    == ["iz"]
  expect rules.keys("İż").ranked == ["izDOT"]
}

test "a context can tell an accented letter from a plain one" {
  rules = Rules.parse("g | | é | J\ng | ö | | Y\ng | | | G")
  expect ["gé", "ge", "ög", "og"].map(name => rules.keys(name).ranked.join(" "))
    == ["Jé", "Ge", "öY", "oG"]
}

// A name's keys under a table whose rows have semicolons between them. They mustn't depend on the
// order of the rows, or on whether the name is composed.
fn keys_under(rows: Str, name: Str) -> Text {
  lines = rows.split(';').list()
  keys = Rules.parse(lines.join("\n")).keys(name)
  expect Rules.parse(lines.reversed().join("\n")).keys(name) == keys
  for typed in [unicode.nfc(name), unicode.nfd(name)] {
    expect Rules.parse(lines.join("\n")).keys(typed) == keys
  }

  keys.ranked.join(" ")
}

test "a named letter keeps its accent under a second one" {
  rows = "ê | | | E; e | | | A"
  expect keys_under(rows, each("Nguyễn", "NGUYỄN", "Nguyên")) == "nguyEn"
  expect keys_under(rows, "Việt") == "viEt"
  expect keys_under(rows, each("Nguyen", "Nguyén")) == "nguyAn"
}

test "a Vietnamese table needs no row for each tone" {
  rows = "ư | | | Y; ơ | | | O"
  expect ["Trường", "Trương", "Phượng", "Truong"].map(name => keys_under(rows, name))
    == ["trYOng", "trYOng", "phYOng", "truong"]
}

test keys_under {
  // The letter that keeps the most accents wins, even if another's come earlier.
  "ê | | | E; ễ | | | X", "Nguyễn"                        => "nguyXn"
  "ê | | | E; ễ | | | X", "Nguyến"                        => "nguyEn"
  "ẹ | | | D; ễ | | | X", "Lễ\u{323}"                     => "lX"

  // In a tie, the dot below comes before the circumflex.
  "ê | | | E; ẹ | | | D", "Lệ"                            => "lD"
  "ê | | | E; ẹ | | | D", "Lê\u{323}"                     => "lD"

  // Unicode needn't have one character for either letter.
  "é | | | E", "Ẹ\u{301}ni"                               => "Eni"
  "ẹ\u{301} | | | E", "Ệ\u{301}ni"                        => "Eni"
  "ẹ\u{301} | | | E", "Ệni"                               => "ẹni"

  // A doubled accent counts twice.
  "ê\u{302} | | | X", "Lê lê\u{302}"                      => "lêlX"

  // A named letter can't have an accent that the name's letter lacks, or another base.
  "ễ | | | X", "Lê"                                       => "le"
  "ô | | | O", "Lễ"                                       => "le"
  "ó | | | O", "Ǿ"                                        => "o"
  "가 | | | GA", "가\u{301}각"                            => "GA\u{1100}\u{1161}\u{11a8}"

  // An accent doesn't come between the parts of a syllable.
  "가 | | | GA", "ㄱ\u{301}ㅏ"                            => "GA"

  // A letter may be named by a context, or inside a group.
  "t | ê | | T", "Việt"                                   => "viêT"
  "t | [êô] | | T", "Việt"                                => "viêT"
  "iê | | | IE", "Việt"                                   => "vIEt"

  // Accents may be stacked in another order, but the same order wins.
  "ǖ | | | A", "ṻ"                                        => "A"
  "ǖ | | | A; ṻ | | | B", "ǖṻ\u{323}"                     => "AB"

  // An accent that's named by itself follows the named letter, unless it's part of it.
  "ê | | | E; \u{303} | | | T", "Lễ"                      => "lET"
  "ê | | | E; \u{323} | | | D", "Lệ"                      => "lED"
  "ê | | | E; \u{302} | | | C", "Lêô"                     => "lEoC"
  "ب | | | B; \u{64e}\u{651} | | | WA", "ب\u{651}\u{64e}" => "BWA"
  "ב\u{5bc} | | | B; \u{5b8} | | | A", "ב\u{5b8}\u{5bc}"  => "BA"

  // A letter is named even if each of its characters already was.
  "e | | | E; \u{329} | | | L; e\u{329} | | | X; ê | | | C", "ê\u{329}" => "X"

  // The accents of another letter aren't kept, even after one that's named by itself.
  "q\u{323}\u{301} | | | Q; z\u{323} | | | Z", "z\u{323}\u{301}" => "Z"
  "q\u{304}\u{301} | | | Q; \u{304} | | | L; e | | | E", "ḗ" => "EL"

  // A vowel sign that's named by itself stays where it is, and in one piece.
  "सं | | | SAN; \u{93f} | | | I; \u{902} | | | N", "सिंह"  => "सINह"
  "किं | | | KIN; \u{93f} | | | I", "किं"                   => "KIN"
  "ক | | | K; \u{9c7} | | | E; \u{9be} | | | A; \u{9cb} | | | O", "কোকেকা" => "KOKEKA"
  "ড | | | D; \u{9bc}\u{9cb} | | | RO", "ড\u{9bc}\u{9cb}" => "DRO"
  "কো | | | KO", "কোকে"                                   => "KOক"
}

test "a letter under a great many accents is read in moments" {
  set_time_limit(30s)
  name = "e" + "\u{301}\u{323}\u{302}".repeat(100_000)
  expect Rules.parse("ê | | | E\né | | | A\nệ | | | X").keys(name).ranked == ["X"]
  expect Rules.parse("{name} | | | Z").keys(name).ranked == ["Z"]
}

test "the iota subscript is the letter that its capital is" {
  expect keys_under("ά | | | A", each("ᾴ", "ΆΙ")) == "Aι"
}

// A table that names these letters, and has no rule that fits a name without an x. So a key shows
// just what was read.
fn naming(letters: [Text]) -> Rules {
  Rules.new([Rule { letters: "x", after: letters.join(" "), sounds: [Sound { symbols: "X" }] }])
}

// Every way to keep some of the accents, with the most first, and then the earliest.
fn selections(accents: [Char]) -> List<List<Char>> {
  [first, ..] = accents else return [[]]
  rest = selections(accents[1..])
  (rest.map(kept => [first] + kept) + rest).sorted_by(kept => -kept.size)
}

// A slow model of how one letter is read. `alone` has the accents that are named by themselves.
fn modeled(letter: Str, written: [Text], alone: Str) -> Text {
  // A table that names ẹ́ names ẹ too.
  var named = List<Text>()
  for whole in written {
    chars = unicode.nfc(whole).char_list()
    for size in 1..=chars.size { named.push(Text.from_chars(chars[..size])) }
  }

  parts = unicode.nfd(letter).char_list()
  for kept in selections(parts[1..]) {
    wanted = [parts[0]] + kept
    same = named.filter(one => unicode.nfd(one).char_list().sorted() == wanted.sorted())
    closest = same.min_by(one => one != unicode.nfc(Text.from_chars(wanted))) else continue
    var others = copy parts[1..]
    for accent in kept { others.remove(others.find(accent) else never) }
    return closest + Text.from_chars(others.filter(accent => alone.contains("{accent}")))
  }

  // With no such letter, an accent stays if it's named by itself, or right after the last that did.
  in_table = unicode.nfd(written.join("") + alone)
  relevant = parts[1..].filter(accent => in_table.contains("{accent}"))
  var read = copy parts[..1]
  for c in unicode.nfc(Text.from_chars(read + relevant)).chars {
    for accent in unicode.nfd("{c}").char_list().filter(part => part != parts[0]) {
      pair = "{read[read.size - 1]}{accent}"
      if alone.contains("{accent}") or named.any(one => one.contains(pair)) { read.push(accent) }
    }
  }

  Text.from_chars(read)
}

test "a letter is read as the model reads it, however it's typed" (seed: u32) {
  set_time_limit(120s)
  var rng = random.new(seed)

  // A horn, a dot below, and three that stack above, so that their order matters.
  accents = "\u{31b}\u{323}\u{301}\u{302}\u{303}"
  bases = ["e", "o", "q"]
  written = List.filled_by(8, i => bases[i % 3] + some_of(edit rng, accents, 3))
  alone = some_of(edit rng, accents, 2)
  rules = naming(written + alone.char_list().map(accent => "{accent}"))
  for i in 0..30 {
    letter = bases[i % 3] + some_of(edit rng, accents, 5)
    var expected = modeled(letter, written, alone).char_list()
    expected.dedup()
    for typed in [letter, unicode.nfc(letter), unicode.nfd(letter), unicode.upper(letter)] {
      expect (written, alone, typed, rules.keys(typed).ranked)
        == (written, alone, typed, [Text.from_chars(expected)])
    }
  }
}

// A table's letter groups, and some names that have much in common with them.
fn random_spellings(edit rng: Rng, letters: Str, marks: Str) -> (List<Text>, List<Text>) {
  groups =
    List.filled_by(rng.below(6), _ => some_of(edit rng, letters, 1) + some_of(edit rng, marks, 3))
  names = List.filled_by(5, _ => {
    start = some_of(edit rng, letters + marks, 3)
    start + (rng.choice(groups) else "") + some_of(edit rng, letters + marks, 3)
  })

  (groups.filter(group => group != ""), names)
}

// The name with a character added, in each place where one can go.
fn with_added(name: Str, added: Char) -> List<Text> {
  chars = unicode.nfd(name).char_list()
  List.filled_by(chars.size + 1, at => Text.from_chars(chars[..at] + [added] + chars[at..]))
}

test "adding a tatweel, or an accent that the table doesn't have, never changes the keys" (
  seed: u32,
) {
  set_time_limit(120s)
  var rng = random.new(seed)
  for (letters, marks) in scripts {
    (groups, names) = random_spellings(edit rng, letters, marks)
    rules = naming(groups)
    in_table = unicode.nfd(groups.join(""))
    for added in unicode.nfd("\u{640}{marks}").chars {
      for name in names {
        for longer in with_added(name, added) {
          expect english.keys(longer) == english.keys(name)
          if in_table.contains("{added}") { continue }
          expect (groups, longer, rules.keys(longer)) == (groups, longer, rules.keys(name))
        }
      }
    }
  }
}

test "a row still fits its own spelling, whatever else the table names" (seed: u32) {
  var rng = random.new(seed)
  for (letters, marks) in scripts {
    (groups, _) = random_spellings(edit rng, letters, marks)
    for group in groups {
      rules = Rules.parse("{group} | | | FITS\nx | | {groups.join(" ")} | X")
      expect (groups, group, rules.keys(group).ranked) == (groups, group, ["FITS"])
    }
  }
}
