pub fn says(group: Str, symbols: Str, before: Str = "", after: Str = "") -> Rule {
  Rule { letters: group, before, after, sounds: [Sound { symbols }] }
}

pub fn book_of(rules: [Rule]) -> Rulebook {
  var book = Rulebook.new()
  for rule in rules { book.add(rule) }
  book
}

// The first sound of each step.
fn spoken(name: Str) -> Text {
  book = book_of([
    says("c", "S", after: "[ei]"),
    says("c", "Q", before: "a"),
    says("c", "K"),
    says("SCH", "X", before: "^"),
    says("ch", "C"),
    says("s", "Z"),
    says("ñ", "NY"),
  ])

  book.split(book.letters_of(name)).map(step => step.sounds[0].symbols).join(" ")
}

test spoken {
  "sch"  => "X"      // The longest rule wins, wherever it is in the table.
  "osch" => "o Z C"  // A longer rule gives way if its context doesn't fit.
  "sc"   => "Z K"
  "ach"  => "a C"    // A context doesn't add to a rule's length.
  "ace"  => "a S e"  // The first of two that are as long wins.
  "aco"  => "a Q o"
  "Cé"   => "S e"  // An accent that no rule names is dropped.
  "Ñ-n"  => "NY n"
  "Юл 2" => "ю л 2"
  "..."  => ""
}

test "a rule that makes no sense is refused" {
  expect book_of([says(each("", "o'", "a b", "[ab]"), "A")]) fails :bad_letters
  expect book_of([says("a", "A", before: "$")]) fails :bad_before
  expect book_of([says("a", "A", after: "[b")]) fails :bad_after
  expect book_of([Rule { letters: "a", sounds: [] }]) fails :no_sounds

  blank_tag = Sound { symbols: "A", languages: [" "] }
  expect book_of([Rule { letters: "a", sounds: [blank_tag] }]) fails :bad_language
}

test "a rule that an earlier one hides is refused" {
  expect book_of([says("w", "W"), says("W", "V")]) fails :never_used
  expect book_of([says("c", "K"), says("c", "S", after: "e")]) fails :never_used
  expect book_of([says("c", "S", after: "i e"), says("c", "X", "s", "e")]) fails :never_used
  expect book_of([says("c", "S", after: "e"), says("c", "X", after: "i e")]) succeeds
  expect book_of([says("c", "S", before: "e"), says("c", "X", after: "e")]) succeeds
}
