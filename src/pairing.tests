fn pair(heard: (Size, Size), filed: (Size, Size), cost: PairCost = 0) -> Pair {
  Pair {
    heard: Span { start: heard.0, end: heard.1 },
    filed: Span { start: filed.0, end: filed.1 },
    cost,
  }
}

// Each letter is a word, which pairs with the same letter.
fn missed(heard: Str, filed: Str) -> Int? {
  var pairs = List<Pair>()
  for i, a in heard.bytes {
    for j, b in filed.bytes {
      if a == b { pairs.push(pair((i, i + 1), (j, j + 1))) }
    }
  }

  best(pairs, heard.size, filed.size)?.missed
}

test missed {
  "ab", "cd"      => none
  "abc", "axbxc"  => 0
  "axb", "ab"     => 1
  "aa", "a"       => 1
  "cab", "abc"    => 0
  "cdxab", "abcd" => 1
  "cba", "abc"    => 1  // It's only cut once.
  "badc", "abcd"  => 2
}

test "a heard word isn't used on both sides of the cut" {
  pairs = [pair((0, 1), (0, 1)), pair((1, 2), (1, 2)), pair((0, 1), (2, 3))]
  expect best(pairs, 2, 3) == Figures { missed: 0, cost: 0, spare: 1 }
}

test "a cut doesn't go through a piece" {
  pairs = [pair((1, 2), (0, 1)), pair((0, 2), (1, 2), 5)]
  expect best(pairs, 2, 2) == Figures { missed: 0, cost: 5, spare: 1 }
}

test "a lower cost beats fewer spare words, which only settle a tie" {
  expect best([pair((0, 1), (0, 3), 2), pair((0, 1), (0, 1), 1), pair((0, 1), (1, 3), 1)], 1, 3)
    == Figures { missed: 0, cost: 1, spare: 1 }
}
