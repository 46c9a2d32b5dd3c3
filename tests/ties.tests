// The order of matches that have the same figures.
import soundkeys { Index, english }
import ./index { index_of, shown }

test "the lower id wins a tie" {
  var index = Index.new(english)
  index.file(9, "Tom Smith")
  index.file(-2, "Tom Smith")
  expect shown(index.search("Smith")) == "-2 (0, 0, 1), 9 (0, 0, 1)"
}

test "a name that only a title's letters make exact comes after those that are exact without" {
  index = index_of(["Mr Sparks", "Mrs Parks", "Ms Parks", "Ann Parks"])
  expect shown(index.search("Mrs Parks")) == "2 (0, 0, 0), 3 (0, 0, 0), 1 (0, 0, 0), 4 (0, 0, 1)"
  expect shown(index.search("Mrs Parks", 1)) == "2 (0, 0, 0) ..."
  expect shown(index.search("Mr Sparks")) == "1 (0, 0, 0), 2 (0, 0, 0)"
}

test "the limit cuts off a name that needs its title's letters first, though its id is lowest" {
  index = index_of(["Dr Lee", "Drlee", "D. R. Lee"])
  expect shown(index.search("Drlee")) == "2 (0, 0, 0), 3 (0, 0, 0), 1 (0, 0, 0)"
  expect shown(index.search("Drlee", 2)) == "2 (0, 0, 0), 3 (0, 0, 0) ..."
}

test "the lower id goes first among names that only their titles' letters make exact" {
  (a, b) = ("Mr Dr", "MR. DR.")
  expect shown(index_of([a, b]).search(each(a, b))) == "1 (0, 0, 0), 2 (0, 0, 0)"
}

test "an initial doesn't hide a name whose title has its letter" {
  index = index_of(["Mr S. Patel", "Mrs Patel", "Dr Lee", "Mrs"])
  expect shown(index.search("Mrs Patel")) == "2 (0, 0, 0), 1 (0, 0, 0)"
}
