test "an index forgets the letters of names that were replaced or removed" {
  var index = Index.new(english)
  for id, name in ["Dr Lee", "Drlee", "?"] { index.file(id, name) }
  index.file(0, "Mrs")
  for id in 0..3 { index.remove(id) }
  expect index.catalog == Catalog.new()
}
