// A context says which letters have to stand before or after a rule's letter group.
//
// It's written as patterns with spaces between them, and fits if any of them does. A pattern is
// made of letters, sets such as [aeiou] or [^aeiou], and ^ or $ for the start or end of the name.
import ./letters

pub type Side = before | after

// What one position has to hold. An `edge` is the position just outside the name.
pub type Slot = one_of(List<Char>) | none_of(List<Char>) | edge

// A context with no patterns fits everywhere.
pub data Context { patterns: List<List<Slot>> }

// Returns none if the text isn't a context for that side.
pub fn parse(text: Str, side: Side) -> Context? {
  var patterns = List<List<Slot>>()
  for word in text.words() { patterns.push(try parse_pattern(word, side)) }
  Context { patterns }
}

fn parse_pattern(word: Str, side: Side) -> List<Slot>? {
  match side {
    :before if word.strip_prefix("^") is some(rest) => [Slot.edge] + try parse_slots(rest)
    :after if word.strip_suffix("$") is some(rest) => (try parse_slots(rest)) + [Slot.edge]
    else => parse_slots(word)
  }
}

fn parse_slots(text: Str) -> List<Slot>? {
  var slots = List<Slot>()
  for index, piece in text.split('[').list() {
    var plain = piece
    if index > 0 {
      (members, rest) = piece.cut(']')
      plain = try rest
      slots.push(try parse_set(members))
    }

    for letter in try letters.fold_strictly(plain) { slots.push(:one_of([letter])) }
  }

  slots
}

fn parse_set(text: Str) -> Slot? {
  members = try letters.fold_strictly(text.trim_prefix("^"))
  if members.is_empty() { return none }
  if text.starts_with("^") { :none_of(members) } else { :one_of(members) }
}

// Whether the context fits the letters that end just before `at`.
pub fn Context.fits_before(self, name: [Char], at: Size) -> Bool {
  @patterns.is_empty() or @patterns.any(pattern => matches(pattern, name, at - pattern.size))
}

// Whether the context fits the letters that start at `at`.
pub fn Context.fits_after(self, name: [Char], at: Size) -> Bool {
  @patterns.is_empty() or @patterns.any(pattern => matches(pattern, name, at))
}

fn matches(pattern: [Slot], name: [Char], start: Int) -> Bool {
  every offset, slot in pattern { slot.accepts(name.get(start + offset)) }
}

fn Slot.accepts(self, found: Char?) -> Bool {
  match self {
    :one_of(members) => found is some(letter) and members.has(letter)
    :none_of(members) => found is some(letter) and not members.has(letter)
    :edge => found is none
  }
}

// Whether this plainly fits wherever `other` does, because it's empty or has all of its patterns.
pub fn Context.covers(self, other: Context) -> Bool {
  @patterns.is_empty()
    or (not other.patterns.is_empty() and other.patterns.all(pattern => @patterns.has(pattern)))
}

// Returns every letter that the context names.
pub fn Context.letters(self) -> List<Char> {
  var named = List<Char>()
  for pattern in @patterns {
    for slot in pattern {
      if slot is :one_of(members) | :none_of(members) { named.extend(members) }
    }
  }

  named
}
