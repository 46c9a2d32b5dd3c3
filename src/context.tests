import unicode

// Whether a context fits when the letter group starts right after `left`.
fn fits_left(context: Str, left: Str) -> Bool {
  parsed = parse(context, :before) else panic("not a context")
  parsed.fits_before(left.char_list())
}

// Whether a context fits when the letter group ends right before `right`.
fn fits_right(context: Str, right: Str) -> Bool {
  parsed = parse(context, :after) else panic("not a context")
  parsed.fits_after(right.char_list())
}

test fits_left {
  "", ""         => true
  "^", ""        => true
  "^", "a"       => false
  "^mc", "mc"    => true
  "^mc", "amc"   => false
  "^mc", "c"     => false
  "mc", "cm"     => false
  "[ao]u", "lau" => true
  "[ao]u", "leu" => false
  "[^ao]", "e"   => true
  "[^ao]", "o"   => false
  "[^ao]", ""    => false
  "^ s", "as"    => true
  "^ s", "sa"    => false
}

test fits_right {
  "", "a"            => true
  "$", ""            => true
  "$", "s"           => false
  "$ s$", "s"        => true
  "$ s$", "ss"       => false
  "[EI]", "in"       => true
  "r[ae][^r]", "re"  => false
  "r[ae][^r]", "ret" => true
  "[u\u{308}ö]", "ü" => true
  "[u\u{308}ö]", "u" => false
}

test "any white space separates patterns" {
  for code in 0..=0x3000 {
    c = Char.of(u32(code)) else never
    if not c.is_space() { continue }
    fits = ["b", "c", "d"].map(side => fits_left("b{c}c", side) and fits_right("b{c}{c}c", side))
    expect (code, fits) == (code, [true, true, false])
  }
}

test "a malformed context is refused" {
  text = each("[ab", "ab]", "[]", "[^]", "[^^a]", "[a[b]]", "[a-z]", "a,b", "o'", "a^", "$a")
  expect parse(text, each(Side.all)) is none
}

test "an edge on the wrong side is refused, since it could never fit" {
  expect parse("a$", :before) is none and parse("^a", :after) is none
}

test "a context lists the letters that it names" {
  parsed = parse("^ñ[^ae]ch b", :before) else panic("not a context")
  expect parsed.spellings().map(letters => Text.from_chars(letters)) == ["ñ", "a", "e", "ch", "b"]
}

// A set of these letters is refused if one of them is read as several, and otherwise has just them.
fn expect_set_of(members: [Text]) {
  alone = members.map(member => letters.fold(member))
  parsed = parse("[{members.join("")}]", :after)
  expected: Context? = if alone.all(folded => folded.size == 1) {
    slot = Slot.one_of(alone.map(folded => folded[0]))
    Context { patterns: [Pattern { slots: [slot], is_anchored: false }] }
  } else {
    none
  }

  expect (members, parsed) == (members, expected)
}

test "any letter in Unicode means the same in a set as it does alone, or is refused" {
  set_time_limit(120s)
  for code in 0..=0x1ffff {
    c = Char.of(u32(code)) else continue
    if unicode.is_letter(c) and parse("{c}", :after) is not none { expect_set_of(["{c}"]) }
  }
}

test "the members of a set don't split up or run together" {
  members = [
    "a",
    "ß",
    "u\u{308}",
    "J\u{30c}",
    "ẹ\u{301}",
    "ㄱ",
    "ㅏ",
    "ｶﾞ",
    "か\u{3099}",
    "क",
    "क\u{93c}",
    "\u{93f}",
  ]
  for first in members {
    for second in members { expect_set_of([first, second]) }
  }

  expect_set_of(["\u{323}", "\u{301}", "e"])
}
