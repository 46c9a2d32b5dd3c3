import soundkeys { Index, Limit, Matches, Rules, english }

// The names get the ids 1, 2, 3 and so on.
fn index_of(names: [Str], rules: Rules = english, key_limit: Limit = 8) -> Index {
  var index = Index.new(rules, key_limit)
  for at, name in names { index.file(at + 1, name) }
  index
}

// Each match as id (missed, cost, spare), with three dots after them if some were cut off.
fn shown(matches: Matches) -> Text {
  all = matches.ranked.map(found => {
    figures = found.figures
    "{found.id} ({figures.missed}, {figures.cost}, {figures.spare})"
  })

  all.join(", ") + if matches.is_cut_off { " ..." } else { "" }
}

test "a full name finds the closest ones first, up to the limit" {
  index = index_of(["Mary Knight", "Knight, Mary Ann", "Tom Knight", "Mary Smith", "Tom Clark"])
  matches = index.search("Mary Night")
  expect shown(matches) == "1 (0, 1, 0), 2 (0, 1, 1), 4 (1, 0, 1), 3 (1, 1, 1)"
  expect matches.ranked[1].name == "Knight, Mary Ann"
  expect index.search("Mary Night", each(4, Int.max_value())) == matches
  expect shown(index.search("Mary Night", 3)) == "1 (0, 1, 0), 2 (0, 1, 1), 4 (1, 0, 1) ..."
  expect shown(index.search(each("Patel", "--"))) == ""
}

test "an unlikely key costs more, and one beyond the key limit finds nobody" {
  names = ["Schmidt", "Ann Smith-Jones", "Smyth", "Tom Smith"]
  closest = "4 (0, 0, 1), 2 (0, 0, 2), 3 (0, 1, 0)"
  expect shown(index_of(names).search("Smith")) == "{closest}, 1 (0, 3, 0)"
  expect shown(index_of(names, key_limit: 1).search("Smith")) == closest
}

test "neighboring words are also read as one" {
  index = index_of(["Piet van der Berg", "Sean O'Neill", "Maria de la Cruz", "Muñoz"])
  expect shown(index.search("Vanderburg")) == "1 (0, 1, 1)"
  expect shown(index.search("O Neal")) == "2 (0, 1, 1)"
  expect shown(index.search("Neill")) == ""
  expect shown(index.search("MARIADELACRUZ")) == "3 (0, 0, 0)"
  expect shown(index.search("Munoz")) == "4 (0, 0, 0)"
}

test "a filed word is only used once" {
  index = index_of(["Mary Smith", "Mary Moore"])
  expect shown(index.search("Mary Moore")) == "2 (0, 0, 0), 1 (1, 0, 1)"
}

test "the heard name may be cut once and swapped, which makes no new piece" {
  var index = index_of(["Tom Clark Smith"])
  expect shown(index.search(each("Smith Tom Clark", "Tom/Clark.Smith"))) == "1 (0, 0, 0)"
  expect shown(index.search("Smith Clark Tom")) == "1 (1, 0, 1)"
  index.file(1, "Tomclark")
  expect shown(index.search("Tom Clark")) == "1 (0, 0, 0)"
  expect shown(index.search("Clark Tom")) == ""
}

test "the lower id wins a tie, and a name that was replaced or removed isn't found" {
  var index = Index.new(english)
  index.file(9, "Tom Smith")
  index.file(-2, "Tom Smith")
  expect shown(index.search("Smith")) == "-2 (0, 0, 1), 9 (0, 0, 1)"
  index.file(-2, "Tom Clark")
  expect shown(index.search("Smith")) == "9 (0, 0, 1)"
  expect index.remove(9)
  expect not index.remove(9)
  expect shown(index.search("Smith")) == ""
  expect shown(index.search("Tom")) == "-2 (0, 0, 1)"
}

test "the same letters pair without a key, and the empty key pairs nothing" {
  rules = Rules.parse("w | | | V (german)\nj | | | J (english)\nh | | | -\nk | | | K\nc | | | K")
  index = index_of(["wj", "h", "ka"], rules)
  expect shown(index.search("W-J")) == "1 (0, 0, 0)"
  expect shown(index.search("h")) == "2 (0, 0, 0)"
  expect shown(index.search("hh")) == ""
  expect shown(index.search("ca")) == "3 (0, 1, 0)"
}

test "names of forty words don't have all of their pairings tried" {
  expect shown(index_of(["Lee ".repeat(40)]).search("Li ".repeat(39))) == "1 (0, 13, 1)"
}

test "a name with no words can be filed, and replaces another, but is never found" {
  blank = each("", " -- ", "?", "\u{301}", "\u{640}")
  var index = index_of(["Tom"])
  index.file(1, blank)
  expect shown(index.search(blank)) == "" and shown(index.search("Tom")) == ""
  expect index.remove(1)
}

test "a name is matched by its own letters, even with a space inside one of them" {
  rules = Rules.parse("é | | | X\n\u{9cb} | | | O")
  (a, b) =
    each(("René", "RENE \u{301}"), ("\u{9cb}", "\u{9c7} \u{9be}"), ("가", "\u{1100} \u{1161}"))
  index = index_of([a, b], rules)
  expect shown(index.search(each(a, b))) == "1 (0, 0, 0), 2 (0, 0, 0)"
}

test "the key limit is 8 and a search's is 10, unless the caller gives them" {
  var index = Index.new(Rules.parse("a | | | A, B, C, D, E, F, G, H, I\nh | | | H\ni | | | I"))
  for id in 0..11 { index.file(id, "a") }
  expect index.search("h").ranked.size == 10 and index.search("h").is_cut_off
  expect shown(index.search("i")) == ""
}

test "a shared title finds nobody" {
  index = index_of(["Mrs Ann Clark", "Mrs Eva Patel", "Mary Knight"])
  expect shown(index.search("Mrs Night", each(1, 10))) == "3 (0, 1, 1)"
  expect shown(index.search("Mrs")) == ""
}

test "titles may stand anywhere, and a match still has them" {
  names = ["Prof. Dr. Tom Clark", "Tom Clark", "Clark, MR Tom", "Tom Clark (Dr)"]
  index = index_of(names)
  matches = index.search("Mx Tom Clark")
  expect shown(matches) == "1 (0, 0, 0), 2 (0, 0, 0), 3 (0, 0, 0), 4 (0, 0, 0)"
  expect matches.ranked.map(found => found.name) == names.map(name => "{name}")
  expect shown(index.search("Clark")) == "1 (0, 0, 1), 2 (0, 0, 1), 3 (0, 0, 1), 4 (0, 0, 1)"
}

test "titles needn't agree" {
  index = index_of(["Miss Ann Lee"])
  expect shown(index.search("Ms Anne Lee")) == "1 (0, 1, 0)"
  expect shown(index.search("dr.lee")) == "1 (0, 0, 1)"
  expect shown(index_of(["Miss Lee"]).search("Ms Lee")) == "1 (0, 0, 0)"
}

test "the words on either side of a title are neighbors" {
  index = index_of(["Dr Maria de la Cruz", "Ann, Miss Marie"])
  expect shown(index.search("Mariadelacruz")) == "1 (0, 0, 0)"
  expect shown(index.search("Annmarie")) == "2 (0, 0, 0)"
}

test "a word that only begins with a title, sounds like one or spells one out isn't a title" {
  index = index_of(["Drew Patel", "Kate Moss", "Missy Clark", "Doctor Lee"])
  expect shown(index.search("Miss Patel")) == "1 (0, 0, 1)"
  expect shown(index.search("Moss")) == "2 (0, 0, 1)"
  expect shown(index.search("Miss Clark")) == "3 (0, 0, 1)"
  expect shown(index.search("Dr Lee")) == "4 (0, 0, 1)"
  expect shown(index_of(["M. R. James"]).search("Dr James")) == "1 (0, 0, 2)"
}

test "the titles are the same under every table" {
  index = index_of(["Dr ka"], Rules.parse("k | | | K\nc | | | K"))
  expect shown(index.search("{each("Mr", "Mrs", "Ms", "Miss", "Mx", "Dr", "Prof")} ca"))
    == "1 (0, 1, 0)"
}

test "a title is known by the letters that the rules read it as" {
  title = each("DR.", "(Dr)", "D'r", "Miß", "MİSS", "ＭＲ", "M\u{640}x", "Dŕ", "Prøf")
  expect shown(index_of(["{title} Lee"]).search("Lee")) == "1 (0, 0, 0)"
}

test "a letter that the table names isn't part of a title" {
  expect shown(index_of(["Dŕ Lee"], Rules.parse("ŕ | | | R")).search("Lee")) == "1 (0, 0, 1)"
}

test "outside the index, a title is part of a name's keys" {
  keys = english.keys("Dr Lee")
  expect keys.ranked == ["DRLA"] and not keys.is_cut_off
}

test "a name is matched by its own letters, even if some or all of them are a title" {
  (a, b) = each(("Dr Lee", "Drlee"), ("Miss Y Clark", "Missy Clark"), ("Mrs", "M. R. S."))
  expect shown(index_of([a, b]).search(a)) == "1 (0, 0, 0), 2 (0, 0, 0)"
  expect shown(index_of([a, b]).search(b)) == "2 (0, 0, 0), 1 (0, 0, 0)"
}

test "the lower id goes first among names that only their titles' letters make exact" {
  (a, b) = ("Mr Dr", "MR. DR.")
  expect shown(index_of([a, b]).search(each(a, b))) == "1 (0, 0, 0), 2 (0, 0, 0)"
}

test "a title's letters only count when two whole names have just the same ones" {
  (a, b) = each(
    ("Dr Lee", "Drlea"),
    ("Dr Lee", "Drlee Smith"),
    ("Mrs", "Mrs Mrs"),
    ("Mr Dr", "Dr Mr"),
    ("Ms", "Miss"),
    ("Miss", "Moss"),
    ("Mrs", "M. R. S. Lee"),
  )
  expect shown(index_of([a]).search(b)) == "" and shown(index_of([b]).search(a)) == ""
}

test "brackets and semicolons separate words" {
  index = index_of(["Smith(Mrs), Ann", "Clark;Tom", "Eva Patel[Jones]"])
  expect shown(index.search("Smith")) == "1 (0, 0, 1)"
  expect shown(index.search("Ann Smith")) == "1 (0, 0, 0)"
  expect shown(index.search("Tom Clark")) == "2 (0, 0, 0)"
  expect shown(index.search("Jones")) == "3 (0, 0, 2)"
}

test "joined titles find nobody" {
  index = index_of(["Mr&Mrs Smith", "Mary Knight", "Mr and Mrs Clark"])
  heard = each("Mr&Mrs Night", "Mr and Mrs Night", "Dr(Mrs) Night")
  expect shown(index.search(heard)) == "2 (0, 1, 1)"
  expect shown(index.search("Mr+Mrs Clark")) == "3 (0, 0, 0)"
}

test "an and is a word unless it has a title on each side" {
  index = index_of(["Tom and Ann Lee", "Mr and Ann Lee"])
  expect shown(index.search("Ann Lee")) == "2 (0, 0, 1), 1 (0, 0, 2)"
}

test "just the listed ASCII characters separate words, and each does so as a comma does" {
  for code in 0..128 {
    c = Char(u8(code))
    if u8(code).is_letter() or u8(code).is_digit() { continue }

    separates = c.is_space() or "-,./()[]\{}&+;".char_list().has(c)
    found = shown(index_of(["Mr{c}and{c}Mrs{c}Tom{c}Clark"]).search("Clark"))
    expect (c, found) == (c, if separates { "1 (0, 0, 1)" } else { "" })
  }
}

test "a name that only a title's letters make exact comes after those that are exact without" {
  index = index_of(["Mr Sparks", "Mrs Parks", "Ms Parks", "Ann Parks"])
  expect shown(index.search("Mrs Parks")) == "2 (0, 0, 0), 3 (0, 0, 0), 1 (0, 0, 0), 4 (0, 0, 1)"
  expect shown(index.search("Mrs Parks", 1)) == "2 (0, 0, 0) ..."
  expect shown(index.search("Mr Sparks")) == "1 (0, 0, 0), 2 (0, 0, 0)"
}

test "an initial doesn't hide a name whose title has its letter" {
  index = index_of(["Mr S. Patel", "Mrs Patel", "Dr Lee", "Mrs"])
  expect shown(index.search("Mrs Patel")) == "2 (0, 0, 0), 1 (0, 0, 0)"
  expect shown(index.search("Drlee")) == "3 (0, 0, 0)"
  expect shown(index.search("Mrs")) == "4 (0, 0, 0)"
  expect shown(index.search("Drlea")) == ""
}
