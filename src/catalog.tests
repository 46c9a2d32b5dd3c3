import ./pieces { Piece, Span }
import ./terms { terms_of }

fn terms_of_piece(letters: Str, keys: List<Text>) -> List<Term> {
  terms_of([Piece { span: Span { start: 0, end: 1 }, letters: letters, keys }])
}

test "a piece is found by its letters or a key, but not the empty key or a key like its letters" {
  var catalog = Catalog.new()
  catalog.add(1, terms_of_piece("a", ["", "K"]))
  catalog.add(2, terms_of_piece("b", []))
  expect catalog.find(terms_of_piece("c", ["S", "K"])).keys() == [1]
  expect catalog.find(terms_of_piece("b", [])).keys() == [2]
  expect catalog.find(terms_of_piece("K", ["", "a", "b"])).is_empty()
}

test "removing an id leaves the others, and nothing of its own" {
  first = terms_of_piece("a", ["K", "S"]) + terms_of_piece("b", ["S"])
  second = terms_of_piece("c", ["K"])
  var catalog = Catalog.new()
  catalog.add(1, first)
  catalog.add(2, second)
  catalog.remove(1, first)
  expect catalog.find(first).keys() == [2]
  catalog.remove(2, second)
  expect catalog.ids.is_empty()
}
