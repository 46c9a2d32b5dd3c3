// A step whose sounds suit every language.
fn either(alternatives: [Str]) -> Step {
  Step { start: 0, end: 1, sounds: alternatives.map(symbols => Sound { symbols }) }
}

fn choices_of(steps: [Step], limit: Int, language: Str = "") -> Text {
  best_pronunciations(steps, language, limit).map(way => "{way.choices}").join(" ")
}

test "cheaper pronunciations come first, and a tie goes to the one with the likelier end" {
  steps = [either(["A", "B"]), either(["C", "D", "E"])]
  expect choices_of(steps, 9) == "[0, 0] [1, 0] [0, 1] [1, 1] [0, 2] [1, 2]"

  ways = best_pronunciations(steps, "", 9)
  for i, a in ways {
    for j, b in ways { expect a.is_better_than(b) == (i < j) }
  }
}

test "there's one pronunciation beyond the limit" {
  expect choices_of([either(["A", "B", "C", "D"])], 2) == "[0] [1] [2]"
}

test "pronunciations that give the same key count once" {
  expect choices_of([either(["K", ""]), either(["K", "KK"])], 9) == "[0, 0]"
}

test "a branch that's behind is kept if those ahead of it may yet merge" {
  // The first four merge into AB and ABCB, and then X is needed to show a cut at 2.
  steps = [either(["A", "AB", "ABC", "ABCB", "X"]), either(["B"])]
  expect choices_of(steps, 2) == "[0, 0] [2, 0] [4, 0]"
}

test "only the language's own sounds are chosen" {
  sounds: List<Sound> = [
    Sound { symbols: "W", languages: ["english"] },
    Sound { symbols: "V", languages: ["german", "polish"] },
  ]

  steps = [Step { start: 0, end: 1, sounds }]
  expect choices_of(steps, 9, "english") == "[0]"
  expect choices_of(steps, 9, "polish") == "[1]"
  expect choices_of(steps, 9, "french") == ""
}

test "2^500 pronunciations don't all have to be tried" {
  steps = List.filled_by(500, i => if i % 2 == 0 { either(["A", "B"]) } else { either(["C", "D"]) })
  expect best_pronunciations(steps, "", 3).map(way => way.cost) == [0, 1, 1, 1]
}
