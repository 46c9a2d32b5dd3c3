import ./folding { fold }

fn simplified(text: Str, known: Str) -> Text {
  var alphabet = Alphabet.new()
  alphabet.add(known.char_list())
  Text.from_chars(alphabet.simplify(fold(text)))
}

test simplified {
  "Muñoz Peña", ""  => "munozpena"
  "Muñoz Péña", "ñ" => "muñozpeña"
  "Nguyễn", ""      => "nguyen"
  "Łætø Þórð", ""   => "laetothord"
  "Œ Ə Đ Ħ Ŋ Ŧ", "" => "oeedhngt"
  "Ǿrsted", "ø"     => "ørsted"
  "Иванов 李", ""   => "иванов李"
}
