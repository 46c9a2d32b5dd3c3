// Reads a rule from a line of text, whose columns are letters | before | after | sounds.
//
//     c | | [eiy] | S, C (italian), - (french spanish)
//
// A sound's languages follow it in parentheses, and # starts a comment.
//
// This file has only the text format, and passes each part of a rule on as it was written.
// rule.stet says what holds for the sounds of every table, such as that a hyphen is silence.
import unicode
import ./rule { Problem, Rule, Sound }

// Ends each line with LF. A comment would otherwise run past any other ending, and hide the rules
// after it.
pub fn with_plain_endings(text: Str) -> Text {
  text.replace("\r\n", "\n").replace("\r", "\n").replace("\u{2028}", "\n").replace("\u{2029}", "\n")
}

// Returns none for a line that's blank or only a comment.
pub fn parse(line: Str) -> Rule? fails Problem {
  (row, _) = line.cut('#')
  if unicode.trim(row).is_empty() { return none }

  columns = row.split('|').map(column => unicode.trim(column))
  [letters, before, after, listed] = columns else fail :bad_columns
  if listed.is_empty() { fail :no_sounds }

  var sounds = List<Sound>()
  for text in listed.split(',') { sounds.push(parse_sound(text) else fail :bad_sound) }
  Rule { letters, before, after, sounds }
}

fn parse_sound(text: Str) -> Sound? {
  (head, tail) = unicode.trim(text).cut('(')
  symbols = unicode.trim(head)
  if not is_one_item(symbols) { return none }

  var languages = List<Text>()
  if tail is some(tags) {
    languages = (try tags.strip_suffix(")")).words().map(tag => "{tag}")
    if languages.is_empty() or not languages.all(tag => is_one_item(tag)) { return none }
  }

  Sound { symbols, languages }
}

// The format sets a sound and its tags apart by white space and parentheses, so "S K" is two sounds
// with a comma forgotten. Such a row can't be read, and is refused before its rule is checked.
fn is_one_item(text: Str) -> Bool {
  not text.is_empty() and not text.char_list().any(c => c.is_space() or c is '(' | ')')
}
