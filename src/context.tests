// Whether a context fits when the letter group starts right after `left`.
fn fits_left(context: Str, left: Str) -> Bool {
  parsed = parse(context, :before) else panic("not a context")
  parsed.fits_before(left.char_list())
}

// Whether a context fits when the letter group ends right before `right`.
fn fits_right(context: Str, right: Str) -> Bool {
  parsed = parse(context, :after) else panic("not a context")
  parsed.fits_after(right.char_list())
}

test fits_left {
  "", ""         => true
  "^", ""        => true
  "^", "a"       => false
  "^mc", "mc"    => true
  "^mc", "amc"   => false
  "^mc", "c"     => false
  "mc", "cm"     => false
  "[ao]u", "lau" => true
  "[ao]u", "leu" => false
  "[^ao]", "e"   => true
  "[^ao]", "o"   => false
  "[^ao]", ""    => false
  "^ s", "as"    => true
  "^ s", "sa"    => false
}

test fits_right {
  "", "a"            => true
  "$", ""            => true
  "$", "s"           => false
  "$ s$", "s"        => true
  "$ s$", "ss"       => false
  "[EI]", "in"       => true
  "r[ae][^r]", "re"  => false
  "r[ae][^r]", "ret" => true
  "[u\u{308}ö]", "ü" => true
  "[u\u{308}ö]", "u" => false
}

test "any white space separates patterns" {
  for code in 0..=0x3000 {
    c = Char.of(u32(code)) else never
    if not c.is_space() { continue }
    fits = ["b", "c", "d"].map(side => fits_left("b{c}c", side) and fits_right("b{c}{c}c", side))
    expect (code, fits) == (code, [true, true, false])
  }
}

test "a malformed context is refused" {
  text = each("a,b", "o'", "a^", "$a")
  expect parse(text, each(Side.all)) is none
}

test "an edge on the wrong side is refused, since it could never fit" {
  expect parse("a$", :before) is none and parse("^a", :after) is none
}

test "a context lists the letters that it names" {
  parsed = parse("^ñ[^ae]ch b", :before) else panic("not a context")
  expect parsed.spellings().map(letters => Text.from_chars(letters)) == ["ñ", "a", "e", "ch", "b"]
}
