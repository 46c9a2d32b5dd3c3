fn folded(text: Str) -> Text { Text.from_chars(fold(text)) }

test folded {
  "O'Brien-Smith, Jr." => "obriensmithjr"
  "O’Brien"            => "obrien"
  "O´Brien"            => "obrien"
  "Kaʻuhane"           => "kauhane"
  "Henry Ⅷ, 3rd"       => "henryviii3rd"
  "MUN\u{303}OZ"       => "muñoz"
  "Strauß"             => "strauss"
  "IŞIK, Işık, İpek"   => "işikişikipek"
  "Grifﬁn™"            => "griffin"
  "Ｓato"              => "sato"
  "ΟΔΥΣΣΕΑΣ"           => "οδυσσεασ"
  " -?! "              => ""
}

test "no character in Unicode counts its case, or counts at all if it's punctuation" {
  set_time_limit(120s)
  for code in 0..=0x10ffff {
    c = Char.of(u32(code)) else continue
    if unicode.category(c) is :unassigned | :private_use | :other_letter { continue }

    name = "a{c}\u{301}n"
    expect fold(unicode.upper(name)) == fold(name) and fold(unicode.lower(name)) == fold(name)
    if unicode.is_punctuation_or_symbol(c) or c.is_space() { expect folded(name) == "án" }
  }
}

test "capitals and punctuation don't matter in any text" (left: Text, right: Text) {
  letters = fold(left + right)
  expect fold(unicode.upper(left) + unicode.lower(right)) == letters
  expect fold("{left}{each("-", "'", " ", "’")}{right}") == letters
}

test "the shortcut for ASCII changes nothing" (bytes: List<Ascii>) {
  text = Text.of(bytes)
  expect fold(text) == normalize(strip_unicode(text))
}
