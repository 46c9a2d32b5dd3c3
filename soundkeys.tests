import ./tests/helpers { outcome }

fn sound(symbols: Str, languages: Str = "") -> Sound {
  Sound { symbols, languages: languages.words().map(tag => "{tag}") }
}

fn sample() -> Rules {
  Rules.new([
    Rule { letters: "w", sounds: [sound("W", "english"), sound("V", "german")] },
    Rule {
      letters: "j",
      sounds: [sound("J", "english"), sound("Y", "German"), sound("H", "spanish")],
    },
    Rule { letters: "ñ", sounds: [sound("NY", "spanish")] },
    Rule { letters: "c", sounds: [sound("K"), sound("S")] },
    Rule { letters: "x", sounds: [sound("KS")] },
    Rule { letters: "h", sounds: [sound("")] },
  ])
}

// The keys in quotes, with three dots after them if some were cut off.
fn shown(name: Str, limit: Limit) -> Text {
  keys = sample().keys(name, limit)
  keys.ranked.map(key => "'{key}'").join(" ") + if keys.is_cut_off { " ..." } else { "" }
}

test shown {
  "j", 8     => "'J' 'Y' 'H'"
  "j", 3     => "'J' 'Y' 'H'"
  "j", 2     => "'J' 'Y' ..."
  "J.-W.", 8 => "'JW' 'YV'"
  "jw", 2    => "'JW' 'YV'"  // Branches that mix languages don't count as cut off.
  "jjjñ", 1  => "'HNY'"      // The last letter rules out the branches that were ahead until then.
  "wñ", 8    => ""
  "cc", 8    => "'K' 'SK' 'KS' 'S'"
  "chx", 8   => "'KS' 'SKS'"  // Sounds merge across a silent letter.
  "xcx", 1   => "'KSKS'"      // A second branch with the same key is no cut.
  "h", 8     => "''"
  "?!", 8    => ""
}

test "the limit is 8 unless the caller gives one" {
  rules = Rules.parse("a | | | A, B, C, D, E, F, G, H\nb | | | A, B, C, D, E, F, G, H, I")
  expect rules.keys("a").ranked.size == 8 and not rules.keys("a").is_cut_off
  expect rules.keys("b").ranked.size == 8 and rules.keys("b").is_cut_off
}

test "the largest limit gives every key" { expect shown("j", Int.max_value()) == "'J' 'Y' 'H'" }

test "a bad rule is reported by its row" {
  rules = [Rule { letters: "a", sounds: [sound("A")] }, Rule { letters: "b", sounds: [] }]
  expect Rules.new(rules) fails InvalidRule { row: 2, problem: :no_sounds }
}

test "a table can be read from text" {
  rules =
    Rules.parse("\u{feff}# Two rules.\r\n\r\nw | ^ | | W, V (german)\r\ne | [^aeiou] | $ | -, E")
  expect rules.keys("Wade").ranked == ["Wad", "Vad", "WadE", "VadE"]
}

test "a table whose lines end with CR isn't lost in its first comment" {
  expect Rules.parse("# My rules\rc | | | K\rk | | | K\r").keys("Cook").ranked == ["KoK"]
}

test "a table has the same rules and row numbers however its lines end" {
  endings = ["\n", "\r\n", "\r", "\u{2028}", "\u{2029}"]
  for first in endings {
    for rest in endings {
      text = "# Two rules.{first}a | | | A  # A comment.{rest}{rest}b | | | B{first}"
      expect Rules.parse(text).keys("ab").ranked == ["AB"]
      expect Rules.parse(text + "c") fails InvalidRule { row: 5, problem: :bad_columns }
    }
  }
}

test "a bad line is reported by its number, counting comments and blank lines" {
  expect Rules.parse("# Vowels\n\na | | A") fails InvalidRule { row: 3, problem: :bad_columns }
  expect Rules.parse("a | | | A\na | ^ | | B") fails InvalidRule { row: 2, problem: :never_used }

  message = "{InvalidRule { row: 3, problem: :bad_columns }}"
  expect message
    == "row 3 of the rules: there have to be four columns: letters | before | after | sounds"
}

test "a rule for Catalan's ŀl is refused like one for l·l, and doesn't take over every ll" {
  expect Rules.parse("{each("l·l", "ŀl")} | | | L") fails InvalidRule {
    row: 1,
    problem: :bad_letters,
  }
}

test "a tab separates a context's patterns" {
  rules = Rules.parse("a | | b\tc | A")
  expect ["ab", "ac", "ad"].map(name => rules.keys(name).ranked) == [["Ab"], ["Ac"], ["ad"]]
}

fn message_for(text: Str) -> Text? {
  if outcome(() => Rules.parse(text)) is :refused(e) { "{e.problem}" } else { none }
}

test message_for {
  "a' | | | A"           => "the letter group has to be letters, with no spaces or punctuation"
  "a | $ | | A"          => "the context before has to be patterns such as ^mc or [aeiou], with no letter like ß in brackets"
  "a | | ^ | A"          => "the context after has to be patterns such as s$ or [aeiou], with no letter like ß in brackets"
  "a | | |"              => "there has to be at least one sound, even if it's silence"
  "a | | | A B"          => "the sounds have to be written like this: K, SH (french german), -"
  "a | | | A\na | | | B" => "an earlier rule for the same letters fits wherever this one does"
}

test "a table that's pasted from a web page may be lined up with no-break spaces" {
  expect Rules.parse("a\u{a0}|\u{a0}|\u{a0}e\u{a0}|\u{a0}A") succeeds
}

// This is why no name is left without a key: whichever rules fit, English can say them all.
test "each English rule has a sound that suits English" {
  for line in english_table.lines() {
    parsed = rows.parse(line) else continue
    expect parsed.sounds.any(s => s.languages.is_empty() or s.languages.has("english"))
  }
}

test "a dictionary of 150,000 surnames with one initial loads in moments" {
  set_time_limit(30s)
  rules = Rules.new(List.filled_by(150_000, i => Rule {
    letters: "s{i.zero_pad(6)}",
    sounds: [sound("K")],
  }))

  expect rules.keys("s149999").ranked == ["K"]
}

test "a large table loads from text in moments, wherever its letter groups differ" {
  set_time_limit(60s)
  (start, end) = each(("van", ""), ("s", "son"))
  lines = List.filled_by(200_000, i => "{start}{i}{end} | ^ | $ | K")
  expect Rules.parse(lines.join("\n")).keys("{start}199999{end}").ranked == ["K"]
}

test "an index forgets the letters of names that were replaced or removed" {
  var index = Index.new(english)
  for id, name in ["Dr Lee", "Drlee", "?"] { index.file(id, name) }
  index.file(0, "Mrs")
  for id in 0..3 { index.remove(id) }
  expect index.by_letters.is_empty()
}
