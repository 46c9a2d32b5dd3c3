// Reads a rule from a line of text, whose columns are letters | before | after | sounds.
//
//     c | | [eiy] | S, C (italian), - (french spanish)
//
// A sound's languages follow it in parentheses, a hyphen is silence, and # starts a comment.
import unicode
import ./rule { Problem, Rule, Sound }

// Ends each line with LF. A comment would otherwise run past any other ending, and hide the rules
// after it.
pub fn with_plain_endings(text: Str) -> Text {
  text.replace("\r\n", "\n").replace("\r", "\n").replace("\u{2028}", "\n").replace("\u{2029}", "\n")
}

// Returns none for a line that's blank or only a comment.
pub fn parse(line: Str) -> Rule? fails Problem {
  (row, _) = line.cut('#')
  if unicode.trim(row).is_empty() { return none }

  columns = row.split('|').map(column => unicode.trim(column))
  [letters, before, after, listed] = columns else fail :bad_columns
  if listed.is_empty() { fail :no_sounds }

  var sounds = List<Sound>()
  for text in listed.split(',') { sounds.push(parse_sound(text) else fail :bad_sound) }
  Rule { letters, before, after, sounds }
}

fn parse_sound(text: Str) -> Sound? {
  (head, tail) = unicode.trim(text).cut('(')
  symbols = unicode.trim(head)

  // A space here is a forgotten comma, and would otherwise end up in keys.
  if not is_word(symbols) { return none }

  var languages = List<Text>()
  if tail is some(tags) {
    languages = (try tags.strip_suffix(")")).words().map(tag => "{tag}")
    if languages.is_empty() or not languages.all(tag => is_word(tag)) { return none }
  }

  Sound { symbols: if symbols == "-" { "" } else { symbols }, languages }
}

fn is_word(text: Str) -> Bool {
  not text.is_empty() and not text.char_list().any(c => c.is_space() or c is '(' | ')')
}
