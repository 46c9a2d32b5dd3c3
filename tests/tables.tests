// Loading a table from a list or a text, and how a bad one is reported.
import soundkeys { InvalidRule, Rule, Rules, Sound }
import ./helpers { invalid, outcome }

test "a table can be read from text" {
  rules =
    Rules.parse("\u{feff}# Two rules.\r\n\r\nw | ^ | | W, V (german)\r\ne | [^aeiou] | $ | -, E")
  expect rules.keys("Wade").ranked == ["Wad", "Vad", "WadE", "VadE"]
}

test "a table whose lines end with CR isn't lost in its first comment" {
  expect Rules.parse("# My rules\rc | | | K\rk | | | K\r").keys("Cook").ranked == ["KoK"]
}

test "a table has the same rules and row numbers however its lines end" {
  endings = ["\n", "\r\n", "\r", "\u{2028}", "\u{2029}"]
  for first in endings {
    for rest in endings {
      text = "# Two rules.{first}a | | | A  # A comment.{rest}{rest}b | | | B{first}"
      expect Rules.parse(text).keys("ab").ranked == ["AB"]
      expect Rules.parse(text + "c") fails InvalidRule { row: 5, problem: :bad_columns }
    }
  }
}

test "a table that's pasted from a web page may be lined up with no-break spaces" {
  expect Rules.parse("a\u{a0}|\u{a0}|\u{a0}e\u{a0}|\u{a0}A") succeeds
}

test "a tab separates a context's patterns" {
  rules = Rules.parse("a | | b\tc | A")
  expect ["ab", "ac", "ad"].map(name => rules.keys(name).ranked) == [["Ab"], ["Ac"], ["ad"]]
}

test "a bad rule is reported by its row" {
  rules = [
    Rule { letters: "a", sounds: [Sound { symbols: "A" }] },
    Rule { letters: "b", sounds: [] },
  ]
  expect Rules.new(rules) fails InvalidRule { row: 2, problem: :no_sounds }
}

test "a bad line is reported by its number, counting comments and blank lines" {
  expect Rules.parse("# Vowels\n\na | | A") fails InvalidRule { row: 3, problem: :bad_columns }
  expect Rules.parse("a | | | A\na | ^ | | B") fails InvalidRule { row: 2, problem: :never_used }

  message = "{InvalidRule { row: 3, problem: :bad_columns }}"
  expect message
    == "row 3 of the rules: there have to be four columns: letters | before | after | sounds"
}

test "a row with two problems is refused for its format first, and then from left to right" {
  expect Rules.parse("o' | | | S K") fails invalid(:bad_sound)
  expect Rules.parse("o' | | | K\u{200b}") fails invalid(:bad_letters)
  expect Rules.parse("a | $ | | \u{2013}") fails invalid(:bad_before)
}

fn message_for(text: Str) -> Text? {
  if outcome(() => Rules.parse(text)) is :refused(e) { "{e.problem}" } else { none }
}

test message_for {
  "a' | | | A"           => "the letter group has to be letters, with no spaces or punctuation"
  "a | $ | | A"          => "the context before has to be patterns such as ^mc or [aeiou], with no letter like ß in brackets"
  "a | | ^ | A"          => "the context after has to be patterns such as s$ or [aeiou], with no letter like ß in brackets"
  "a | | |"              => "there has to be at least one sound, even if it's silence"
  "a | | | A B"          => "the sounds have to be written like this: K, SH (french german), -"
  "a | | | A\na | | | B" => "an earlier rule for the same letters fits wherever this one does"
}

test "a dictionary of 150,000 surnames with one initial loads in moments" {
  set_time_limit(30s)
  rules = Rules.new(List.filled_by(150_000, i => Rule {
    letters: "s{i.zero_pad(6)}",
    sounds: [Sound { symbols: "K" }],
  }))

  expect rules.keys("s149999").ranked == ["K"]
}

test "a large table loads from text in moments, wherever its letter groups differ" {
  set_time_limit(60s)
  (start, end) = each(("van", ""), ("s", "son"))
  lines = List.filled_by(200_000, i => "{start}{i}{end} | ^ | $ | K")
  expect Rules.parse(lines.join("\n")).keys("{start}199999{end}").ranked == ["K"]
}
