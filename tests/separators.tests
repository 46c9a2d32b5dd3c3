// Which characters separate the words of a full name.
import ./index { index_of, shown }

test "brackets and semicolons separate words" {
  index = index_of(["Smith(Mrs), Ann", "Clark;Tom", "Eva Patel[Jones]"])
  expect shown(index.search("Smith")) == "1 (0, 0, 1)"
  expect shown(index.search("Ann Smith")) == "1 (0, 0, 0)"
  expect shown(index.search("Tom Clark")) == "2 (0, 0, 0)"
  expect shown(index.search("Jones")) == "3 (0, 0, 2)"
}

test "just the listed ASCII characters separate words, and each does so as a comma does" {
  for code in 0..128 {
    c = Char(u8(code))
    if u8(code).is_letter() or u8(code).is_digit() { continue }

    separates = c.is_space() or "-,./()[]\{}&+;".char_list().has(c)
    found = shown(index_of(["Mr{c}and{c}Mrs{c}Tom{c}Clark"]).search("Clark"))
    expect (c, found) == (c, if separates { "1 (0, 0, 1)" } else { "" })
  }
}
