import ./pieces { Span }

fn piece(letters: Str, keys: List<Text>) -> Piece {
  Piece { words: Span { start: 0, end: 1 }, letters: letters, keys }
}

test "a piece is found by its letters or a key, but not the empty key or a key like its letters" {
  var catalog = Catalog.new()
  catalog.add(1, [piece("a", ["", "K"])])
  catalog.add(2, [piece("b", [])])
  expect catalog.find([piece("c", ["S", "K"])]).keys() == [1]
  expect catalog.find([piece("b", [])]).keys() == [2]
  expect catalog.find([piece("K", ["", "a", "b"])]).is_empty()
}

test "removing an id leaves the others, and nothing of its own" {
  first = [piece("a", ["K", "S"]), piece("b", ["S"])]
  second = [piece("c", ["K"])]
  var catalog = Catalog.new()
  catalog.add(1, first)
  catalog.add(2, second)
  catalog.remove(1, first)
  expect catalog.find(first).keys() == [2]
  catalog.remove(2, second)
  expect catalog.ids.is_empty()
}
