// Which words are titles, that a search leaves them out, and when their letters still count.
import soundkeys { Rules, english }
import ./index { index_of, shown }

test "a shared title finds nobody" {
  index = index_of(["Mrs Ann Clark", "Mrs Eva Patel", "Mary Knight"])
  expect shown(index.search("Mrs Night", each(1, 10))) == "3 (0, 1, 1)"
  expect shown(index.search("Mrs")) == ""
}

test "titles may stand anywhere, and a match still has them" {
  names = ["Prof. Dr. Tom Clark", "Tom Clark", "Clark, MR Tom", "Tom Clark (Dr)"]
  index = index_of(names)
  matches = index.search("Mx Tom Clark")
  expect shown(matches) == "1 (0, 0, 0), 2 (0, 0, 0), 3 (0, 0, 0), 4 (0, 0, 0)"
  expect matches.ranked.map(found => found.name) == names.map(name => "{name}")
  expect shown(index.search("Clark")) == "1 (0, 0, 1), 2 (0, 0, 1), 3 (0, 0, 1), 4 (0, 0, 1)"
}

test "titles needn't agree" {
  index = index_of(["Miss Ann Lee"])
  expect shown(index.search("Ms Anne Lee")) == "1 (0, 1, 0)"
  expect shown(index.search("dr.lee")) == "1 (0, 0, 1)"
  expect shown(index_of(["Miss Lee"]).search("Ms Lee")) == "1 (0, 0, 0)"
}

test "the words on either side of a title are neighbors" {
  index = index_of(["Dr Maria de la Cruz", "Ann, Miss Marie"])
  expect shown(index.search("Mariadelacruz")) == "1 (0, 0, 0)"
  expect shown(index.search("Annmarie")) == "2 (0, 0, 0)"
}

test "a word that only begins with a title, sounds like one or spells one out isn't a title" {
  index = index_of(["Drew Patel", "Kate Moss", "Missy Clark", "Doctor Lee"])
  expect shown(index.search("Miss Patel")) == "1 (0, 0, 1)"
  expect shown(index.search("Moss")) == "2 (0, 0, 1)"
  expect shown(index.search("Miss Clark")) == "3 (0, 0, 1)"
  expect shown(index.search("Dr Lee")) == "4 (0, 0, 1)"
  expect shown(index_of(["M. R. James"]).search("Dr James")) == "1 (0, 0, 2)"
}

test "the titles are the same under every table" {
  index = index_of(["Dr ka"], Rules.parse("k | | | K\nc | | | K"))
  expect shown(index.search("{each("Mr", "Mrs", "Ms", "Miss", "Mx", "Dr", "Prof")} ca"))
    == "1 (0, 1, 0)"
}

test "a title is known by the letters that the rules read it as" {
  title = each("DR.", "(Dr)", "D'r", "Miß", "MİSS", "ＭＲ", "M\u{640}x", "Dŕ", "Prøf")
  expect shown(index_of(["{title} Lee"]).search("Lee")) == "1 (0, 0, 0)"
}

test "a letter that the table names isn't part of a title" {
  expect shown(index_of(["Dŕ Lee"], Rules.parse("ŕ | | | R")).search("Lee")) == "1 (0, 0, 1)"
}

test "outside the index, a title is part of a name's keys" {
  keys = english.keys("Dr Lee")
  expect keys.ranked == ["DRLA"] and not keys.is_cut_off
}

test "joined titles find nobody" {
  index = index_of(["Mr&Mrs Smith", "Mary Knight", "Mr and Mrs Clark"])
  heard = each("Mr&Mrs Night", "Mr and Mrs Night", "Dr(Mrs) Night")
  expect shown(index.search(heard)) == "2 (0, 1, 1)"
  expect shown(index.search("Mr+Mrs Clark")) == "3 (0, 0, 0)"
}

test "an and is a word unless it has a title on each side" {
  index = index_of(["Tom and Ann Lee", "Mr and Ann Lee"])
  expect shown(index.search("Ann Lee")) == "2 (0, 0, 1), 1 (0, 0, 2)"
}

test "the neighbors of an and are the nearest words, and another and is one" {
  index =
    index_of(["Mr and and Mrs Lee", "Mr. AND ? Mrs Lee", "Prof and Dr and Mrs Lee", "Lee, Mr and"])
  expect shown(index.search("Lee")) == "2 (0, 0, 0), 3 (0, 0, 0), 4 (0, 0, 1), 1 (0, 0, 2)"
}

test "a name is matched by its own letters, even if some or all of them are a title" {
  (a, b) = each(("Dr Lee", "Drlee"), ("Miss Y Clark", "Missy Clark"), ("Mrs", "M. R. S."))
  expect shown(index_of([a, b]).search(a)) == "1 (0, 0, 0), 2 (0, 0, 0)"
  expect shown(index_of([a, b]).search(b)) == "2 (0, 0, 0), 1 (0, 0, 0)"
}

test "a title that's run into a name finds it by its letters, and not by its sound" {
  index = index_of(["Mr S. Patel", "Mrs Patel", "Dr Lee", "Mrs"])
  expect shown(index.search("Drlee")) == "3 (0, 0, 0)"
  expect shown(index.search("Drlea")) == ""
}

test "a title alone finds a name that's only that title, and no other that has it" {
  index = index_of(["Mr S. Patel", "Mrs Patel", "Dr Lee", "Mrs"])
  expect shown(index.search("Mrs")) == "4 (0, 0, 0)"
}

test "a title's letters only count when two whole names have just the same ones" {
  (a, b) = each(
    ("Dr Lee", "Drlea"),
    ("Dr Lee", "Drlee Smith"),
    ("Mrs", "Mrs Mrs"),
    ("Mr Dr", "Dr Mr"),
    ("Ms", "Miss"),
    ("Miss", "Moss"),
    ("Mrs", "M. R. S. Lee"),
  )
  expect shown(index_of([a]).search(b)) == "" and shown(index_of([b]).search(a)) == ""
}

test "the letters of an and between titles count along with theirs" {
  index = index_of(["Mrs Parks", "Mr and Mrs Parks", "Mrandmrs Parks", "Mr and Mrs"])
  expect shown(index.search("Mrandmrs Parks")) == "3 (0, 0, 0), 2 (0, 0, 0), 1 (1, 0, 0)"
  expect shown(index.search("MR AND MRS")) == "4 (0, 0, 0)"
  expect shown(index.search(each("Mr & Mrs", "and"))) == ""
}

test "a name isn't found by its title's letters once it's replaced or removed" {
  var index = index_of(["Dr Lee", "Drlee", "D. R. Lee"])
  index.file(1, "Dr Leigh")
  expect shown(index.search("Drlee")) == "2 (0, 0, 0), 3 (0, 0, 0)"
  expect index.remove(2) and index.remove(3)
  expect shown(index.search("Drlee")) == ""
}
