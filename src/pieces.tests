import ./rulebook { book_of, says }

fn words(text: Str) -> Text { words_of(text, Rulebook.new()).join("|") }

test words {
  "Knight, Mary Ann"        => "Knight|Mary|Ann"
  "Tom/Clark.Smith-Jones"   => "Tom|Clark|Smith|Jones"
  "a\tb\nc\u{a0}d\u{3000}e" => "a|b|c|d|e"
  "a–b—c\u{5be}d\u{2011}e"  => "a|b|c|d|e"
  "O'Neill a_b;c&d"         => "O'Neill|a_b|c|d"
  "a(b)c[d]e\{f}g+h"        => "a|b|c|d|e|f|g|h"
  "a & ? \u{640} \u{301} 3" => "a|3"
  " -- "                    => ""
}

test "a minus sign, a soft hyphen, a zero-width space and a wide comma don't separate words" {
  text = "a{each("\u{2212}", "\u{ad}", "\u{200b}", "\u{ff0c}")}b"
  expect words(text) == text
}

// Each piece's letters, between its start and its end. The name as written is in brackets.
fn shown(text: Str) -> Text {
  book = book_of(["é", "\u{9cb}", "\u{ddc}", "\u{d9a}\u{dca}"].map(group => says(group, "X")))
  parsed = read_name(text, book, 8)
  all = parsed.words.pieces.map(piece => "{piece.span.start}{piece.letters}{piece.span.end}")
  (all + ["[{parsed.letters}]"]).join(" ")
}

test shown {
  "--"              => "[]"
  "A"               => "0a1 [a]"
  "a & b"           => "0a1 1b2 0ab2 [ab]"
  "a b c d e"       => "0a1 0ab2 0abc3 1b2 1bc3 1bcd4 2c3 2cd4 2cde5 3d4 3de5 4e5 0abcde5 [abcde]"
  "e \u{301} b"     => "0e1 0eb2 1b2 0éb2 [éb]"
  "\u{9c7} \u{9be}" => "0\u{9cb}1 [\u{9cb}]"  // Neither half is a letter, but together they are.
  "\u{ddc} \u{dca}" => "0\u{ddc}1 []"  // Together these make a sign that the table doesn't name.
  "a Dr b"          => "0a1 1b2 0ab2 [adrb]"
  "Dr e \u{301}"    => "0e1 0é1 [dré]"
  "e Dr \u{301}"    => "0e1 0é1 [edr]"
  "Prof. Dr."       => "[profdr]"
}

// Each piece is written as its letters and then its keys, with commas between them.
fn cost(a: Str, b: Str) -> Int? { piece(a).cost_with(piece(b)) }

fn piece(written: Str) -> Piece {
  parts = written.split(',').map(part => "{part}")
  Piece { span: Span { start: 0, end: 1 }, letters: parts[0], keys: copy parts[1..] }
}

test cost {
  "a", "a"             => 0
  "a,K", "b,K"         => 1
  "a,S,K", "b,T,X,K"   => 4
  "a,K,S", "b,S,T,X,K" => 2  // The first shared key isn't the cheapest.
  "a,K", "b,S"         => none
  "a,b", "b,a"         => none
  "a,", "b,"           => none
  "a,,K", "b,,K"       => 3
}
