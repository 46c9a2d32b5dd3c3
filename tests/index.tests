// Filing names and finding them. Separators, titles and ties each have a file of their own.
import soundkeys { Index, Limit, Matches, Rules, english }

// The names get the ids 1, 2, 3 and so on.
pub fn index_of(names: [Str], rules: Rules = english, key_limit: Limit = 8) -> Index {
  var index = Index.new(rules, key_limit)
  for at, name in names { index.file(at + 1, name) }
  index
}

// Each match as id (missed, cost, spare), with three dots after them if some were cut off.
pub fn shown(matches: Matches) -> Text {
  all = matches.ranked.map(found => {
    figures = found.figures
    "{found.id} ({figures.missed}, {figures.cost}, {figures.spare})"
  })

  all.join(", ") + if matches.is_cut_off { " ..." } else { "" }
}

test "a full name finds the closest ones first, up to the limit" {
  index = index_of(["Mary Knight", "Knight, Mary Ann", "Tom Knight", "Mary Smith", "Tom Clark"])
  matches = index.search("Mary Night")
  expect shown(matches) == "1 (0, 1, 0), 2 (0, 1, 1), 4 (1, 0, 1), 3 (1, 1, 1)"
  expect matches.ranked[1].name == "Knight, Mary Ann"
  expect index.search("Mary Night", each(4, Int.max_value())) == matches
  expect shown(index.search("Mary Night", 3)) == "1 (0, 1, 0), 2 (0, 1, 1), 4 (1, 0, 1) ..."
  expect shown(index.search(each("Patel", "--"))) == ""
}

test "an unlikely key costs more, and one beyond the key limit finds nobody" {
  names = ["Schmidt", "Ann Smith-Jones", "Smyth", "Tom Smith"]
  closest = "4 (0, 0, 1), 2 (0, 0, 2), 3 (0, 1, 0)"
  expect shown(index_of(names).search("Smith")) == "{closest}, 1 (0, 3, 0)"
  expect shown(index_of(names, key_limit: 1).search("Smith")) == closest
}

test "neighboring words are also read as one" {
  index = index_of(["Piet van der Berg", "Sean O'Neill", "Maria de la Cruz", "Muñoz"])
  expect shown(index.search("Vanderburg")) == "1 (0, 1, 1)"
  expect shown(index.search("O Neal")) == "2 (0, 1, 1)"
  expect shown(index.search("Neill")) == ""
  expect shown(index.search("MARIADELACRUZ")) == "3 (0, 0, 0)"
  expect shown(index.search("Munoz")) == "4 (0, 0, 0)"
}

test "a filed word is only used once" {
  index = index_of(["Mary Smith", "Mary Moore"])
  expect shown(index.search("Mary Moore")) == "2 (0, 0, 0), 1 (1, 0, 1)"
}

test "an initial doesn't find the name that it stands for, but may find other initials" {
  index = index_of(["John Smith", "A. Smith", "J. Smith"])
  expect shown(index.search("J. Smith")) == "3 (0, 0, 0), 2 (0, 2, 0), 1 (1, 0, 1)"
}

test "the heard name may be cut once and swapped, which makes no new piece" {
  var index = index_of(["Tom Clark Smith"])
  expect shown(index.search(each("Smith Tom Clark", "Tom/Clark.Smith"))) == "1 (0, 0, 0)"
  expect shown(index.search("Smith Clark Tom")) == "1 (1, 0, 1)"
  index.file(1, "Tomclark")
  expect shown(index.search("Tom Clark")) == "1 (0, 0, 0)"
  expect shown(index.search("Clark Tom")) == ""
}

test "a name that was replaced or removed isn't found" {
  var index = Index.new(english)
  index.file(9, "Tom Smith")
  index.file(-2, "Tom Smith")
  index.file(-2, "Tom Clark")
  expect shown(index.search("Smith")) == "9 (0, 0, 1)"
  expect index.remove(9)
  expect not index.remove(9)
  expect shown(index.search("Smith")) == ""
  expect shown(index.search("Tom")) == "-2 (0, 0, 1)"
}

test "the same letters pair without a key, and the empty key pairs nothing" {
  rules = Rules.parse("w | | | V (german)\nj | | | J (english)\nh | | | -\nk | | | K\nc | | | K")
  index = index_of(["wj", "h", "ka"], rules)
  expect shown(index.search("W-J")) == "1 (0, 0, 0)"
  expect shown(index.search("h")) == "2 (0, 0, 0)"
  expect shown(index.search("hh")) == ""
  expect shown(index.search("ca")) == "3 (0, 1, 0)"
}

test "names of forty words don't have all of their pairings tried" {
  expect shown(index_of(["Lee ".repeat(40)]).search("Li ".repeat(39))) == "1 (0, 13, 1)"
}

test "a name with no words can be filed, and replaces another, but is never found" {
  blank = each("", " -- ", "?", "\u{301}", "\u{640}")
  var index = index_of(["Tom"])
  index.file(1, blank)
  expect shown(index.search(blank)) == "" and shown(index.search("Tom")) == ""
  expect index.remove(1)
}

test "a name is matched by its own letters, even with a space inside one of them" {
  rules = Rules.parse("é | | | X\n\u{9cb} | | | O")
  (a, b) =
    each(("René", "RENE \u{301}"), ("\u{9cb}", "\u{9c7} \u{9be}"), ("가", "\u{1100} \u{1161}"))
  index = index_of([a, b], rules)
  expect shown(index.search(each(a, b))) == "1 (0, 0, 0), 2 (0, 0, 0)"
}

test "the key limit is 8 and a search's is 10, unless the caller gives them" {
  var index = Index.new(Rules.parse("a | | | A, B, C, D, E, F, G, H, I\nh | | | H\ni | | | I"))
  for id in 0..11 { index.file(id, "a") }
  expect index.search("h").ranked.size == 10 and index.search("h").is_cut_off
  expect shown(index.search("i")) == ""
}
