// Which sounds and language tags a table may have, as a list and as text.
import soundkeys { InvalidRule, Rule, Rules, Sound }

const bad_sound = InvalidRule { row: 1, problem: :bad_sound }
const bad_language = InvalidRule { row: 1, problem: :bad_language }

// A list whose c has this as its second sound.
fn listing(symbols: Str, languages: List<Text> = []) -> Rules {
  Rules.new([
    Rule { letters: "c", sounds: [Sound { symbols: "S" }, Sound { symbols, languages }] },
    Rule { letters: "k", sounds: [Sound { symbols: "K" }] },
  ])
}

test "a list can't have a stray character in a sound" {
  expect listing(each(" K", "S K", "K\u{a0}", "K\u{200b}", "\u{2013}")) fails bad_sound
}

test "in a list, a lone hyphen and the empty sound are silence" {
  expect listing(each("-", "")).keys("Carl").ranked == ["Sarl", "arl"]
}

test "a list can't have two languages in one tag" {
  expect listing("K", ["german polish"]) fails bad_language
  expect "{bad_language}"
    == "row 1 of the rules: each language tag has to be one word, with no white space"
}

test "a text can't have another dash for silence, or an invisible character in a sound" {
  row = each("h | | | \u{2013}", "h | | | \u{2014}", "c | | | K\u{200b}")
  expect Rules.parse(row) fails bad_sound
  expect Rules.parse("h | | | -").keys("Sarah").ranked == ["sara"]
}
