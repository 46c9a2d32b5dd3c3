test "a row has letters, two contexts and sounds" {
  sounds: List<Sound> = [
    Sound { symbols: "KS" },
    Sound { symbols: "tʃ", languages: ["italian"] },
    Sound { symbols: "-", languages: ["french", "spanish"] },
  ]

  expect parse("cc | ^ a |[eiy]| KS,tʃ(italian) , - ( french  spanish )  # Ricci | x")
    == Rule { letters: "cc", before: "^ a", after: "[eiy]", sounds }
}

test "blank lines and comments have no rule" {
  expect parse(each("", " \t", "# a | | | A", "  #")) is none
}

test "a row needs four columns and a sound" {
  expect parse(each("a", "a | | A", "a | | | A |")) fails :bad_columns
  expect parse("a | | |") fails :no_sounds
}
