// Which of a table's letters a letter with accents is read as.
import soundkeys { Rules }
import unicode

// A name's keys under a table whose rows have semicolons between them. They mustn't depend on the
// order of the rows, or on whether the name is composed.
fn keys_under(rows: Str, name: Str) -> Text {
  lines = rows.split(';').list()
  keys = Rules.parse(lines.join("\n")).keys(name)
  expect Rules.parse(lines.reversed().join("\n")).keys(name) == keys
  for typed in [unicode.nfc(name), unicode.nfd(name)] {
    expect Rules.parse(lines.join("\n")).keys(typed) == keys
  }

  keys.ranked.join(" ")
}

test "a named letter keeps its accent under a second one" {
  rows = "ê | | | E; e | | | A"
  expect keys_under(rows, each("Nguyễn", "NGUYỄN", "Nguyên")) == "nguyEn"
  expect keys_under(rows, "Việt") == "viEt"
  expect keys_under(rows, each("Nguyen", "Nguyén")) == "nguyAn"
}

test "a Vietnamese table needs no row for each tone" {
  rows = "ư | | | Y; ơ | | | O"
  expect ["Trường", "Trương", "Phượng", "Truong"].map(name => keys_under(rows, name))
    == ["trYOng", "trYOng", "phYOng", "truong"]
}

test keys_under {
  // The letter that keeps the most accents wins, even if another's come earlier.
  "ê | | | E; ễ | | | X", "Nguyễn"                        => "nguyXn"
  "ê | | | E; ễ | | | X", "Nguyến"                        => "nguyEn"
  "ẹ | | | D; ễ | | | X", "Lễ\u{323}"                     => "lX"

  // In a tie, the dot below comes before the circumflex.
  "ê | | | E; ẹ | | | D", "Lệ"                            => "lD"
  "ê | | | E; ẹ | | | D", "Lê\u{323}"                     => "lD"

  // Unicode needn't have one character for either letter.
  "é | | | E", "Ẹ\u{301}ni"                               => "Eni"
  "ẹ\u{301} | | | E", "Ệ\u{301}ni"                        => "Eni"
  "ẹ\u{301} | | | E", "Ệni"                               => "ẹni"

  // A doubled accent counts twice.
  "ê\u{302} | | | X", "Lê lê\u{302}"                      => "lêlX"

  // A named letter can't have an accent that the name's letter lacks, or another base.
  "ễ | | | X", "Lê"                                       => "le"
  "ô | | | O", "Lễ"                                       => "le"
  "ó | | | O", "Ǿ"                                        => "o"
  "가 | | | GA", "가\u{301}각"                            => "GA\u{1100}\u{1161}\u{11a8}"

  // A letter may be named by a context, or inside a group.
  "t | ê | | T", "Việt"                                   => "viêT"
  "t | [êô] | | T", "Việt"                                => "viêT"
  "iê | | | IE", "Việt"                                   => "vIEt"

  // Accents may be stacked in another order, but the same order wins.
  "ǖ | | | A", "ṻ"                                        => "A"
  "ǖ | | | A; ṻ | | | B", "ǖṻ\u{323}"                     => "AB"

  // An accent that's named by itself follows the named letter, unless it's part of it.
  "ê | | | E; \u{303} | | | T", "Lễ"                      => "lET"
  "ê | | | E; \u{323} | | | D", "Lệ"                      => "lED"
  "ê | | | E; \u{302} | | | C", "Lêô"                     => "lEoC"
  "ب | | | B; \u{64e}\u{651} | | | WA", "ب\u{651}\u{64e}" => "BWA"
  "ב\u{5bc} | | | B; \u{5b8} | | | A", "ב\u{5b8}\u{5bc}"  => "BA"

  // The accents of another letter aren't kept, even after one that's named by itself.
  "q\u{323}\u{301} | | | Q; z\u{323} | | | Z", "z\u{323}\u{301}" => "Z"
  "q\u{304}\u{301} | | | Q; \u{304} | | | L; e | | | E", "ḗ" => "EL"

  // A vowel sign that's named by itself stays where it is, and in one piece.
  "सं | | | SAN; \u{93f} | | | I; \u{902} | | | N", "सिंह"  => "सINह"
  "किं | | | KIN; \u{93f} | | | I", "किं"                   => "KIN"
  "ক | | | K; \u{9c7} | | | E; \u{9be} | | | A; \u{9cb} | | | O", "কোকেকা" => "KOKEKA"
  "কো | | | KO", "কোকে"                                   => "KOক"
}

test "the iota subscript is the letter that its capital is" {
  expect keys_under("ά | | | A", each("ᾴ", "ΆΙ")) == "Aι"
}
