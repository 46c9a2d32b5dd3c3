fn sound(symbols: Str, languages: Str = "") -> Sound {
  Sound { symbols, languages: languages.words().map(tag => "{tag}") }
}

fn sample() -> Rules {
  Rules.new([
    Rule { letters: "w", sounds: [sound("W", "english"), sound("V", "german")] },
    Rule {
      letters: "j",
      sounds: [sound("J", "english"), sound("Y", "German"), sound("H", "spanish")],
    },
    Rule { letters: "ñ", sounds: [sound("NY", "spanish")] },
    Rule { letters: "c", sounds: [sound("K"), sound("S")] },
    Rule { letters: "x", sounds: [sound("KS")] },
    Rule { letters: "h", sounds: [sound("")] },
  ])
}

// The keys in quotes, with three dots after them if some were cut off.
fn shown(name: Str, limit: Limit) -> Text {
  keys = sample().keys(name, limit)
  keys.ranked.map(key => "'{key}'").join(" ") + if keys.is_cut_off { " ..." } else { "" }
}

test shown {
  "j", 8     => "'J' 'Y' 'H'"
  "j", 3     => "'J' 'Y' 'H'"
  "j", 2     => "'J' 'Y' ..."
  "J.-W.", 8 => "'JW' 'YV'"
  "jw", 2    => "'JW' 'YV'"  // Branches that mix languages don't count as cut off.
  "jjjñ", 1  => "'HNY'"      // The last letter rules out the branches that were ahead until then.
  "wñ", 8    => ""
  "cc", 8    => "'K' 'SK' 'KS' 'S'"
  "chx", 8   => "'KS' 'SKS'"  // Sounds merge across a silent letter.
  "xcx", 1   => "'KSKS'"      // A second branch with the same key is no cut.
  "h", 8     => "''"
  "?!", 8    => ""
}

test "the limit is 8 unless the caller gives one" {
  rules = Rules.parse("a | | | A, B, C, D, E, F, G, H\nb | | | A, B, C, D, E, F, G, H, I")
  expect rules.keys("a").ranked.size == 8 and not rules.keys("a").is_cut_off
  expect rules.keys("b").ranked.size == 8 and rules.keys("b").is_cut_off
}

test "the largest limit gives every key" { expect shown("j", Int.max_value()) == "'J' 'Y' 'H'" }
