// A context says which letters have to stand before or after a rule's letter group.
//
// It's written as patterns with white space between them, and fits if any of them does. A pattern
// is made of letters, sets such as [aeiou] or [^aeiou], and ^ or $ for the name's start or end.
import unicode
import ./folding
import ./sets

pub type Side = before | after

// What one letter has to be.
pub type Slot = one_of(List<Char>) | none_of(List<Char>)

// An anchored pattern has to reach the edge of the name, on its own side of the letter group.
pub data Pattern { slots: List<Slot>, is_anchored: Bool }

// A context with no patterns fits everywhere.
pub data Context { patterns: List<Pattern> }

// Returns none if the text isn't a context for that side.
pub fn parse(text: Str, side: Side) -> Context? {
  var patterns = List<Pattern>()
  for word in unicode.words(text) { patterns.push(try parse_pattern(word, side)) }
  Context { patterns }
}

fn parse_pattern(word: Str, side: Side) -> Pattern? {
  unanchored = match side {
    :before => word.strip_prefix("^")
    :after => word.strip_suffix("$")
  }

  Pattern { slots: try parse_slots(unanchored else word), is_anchored: unanchored is not none }
}

fn parse_slots(text: Str) -> List<Slot>? {
  var slots = List<Slot>()
  for index, piece in text.split('[').list() {
    var plain = piece
    if index > 0 {
      (members, rest) = piece.cut(']')
      plain = try rest
      slots.push(try parse_set(members))
    }

    for letter in try folding.fold_strictly(plain) { slots.push(:one_of([letter])) }
  }

  slots
}

fn parse_set(text: Str) -> Slot? {
  members = try sets.fold_members(text.trim_prefix("^"))
  if members.is_empty() { return none }
  if text.starts_with("^") { :none_of(members) } else { :one_of(members) }
}

// Whether the context fits a letter group that has `left` before it.
pub fn Context.fits_before(self, left: [Char]) -> Bool {
  claim result == @describes_end_of(left)

  @patterns.is_empty() or @patterns.any(pattern => pattern.ends(left))
}

// Whether the context fits a letter group that has `right` after it.
pub fn Context.fits_after(self, right: [Char]) -> Bool {
  claim result == @describes_start_of(right)

  @patterns.is_empty() or @patterns.any(pattern => pattern.starts(right))
}

fn Pattern.ends(self, left: [Char]) -> Bool {
  claim result == @describes_end_of(left)

  @has_room_in(left) and @matches(left[left.size - @slots.size..])
}

fn Pattern.starts(self, right: [Char]) -> Bool {
  claim result == @describes_start_of(right)

  @has_room_in(right) and @matches(right[..@slots.size])
}

fn Pattern.has_room_in(self, side: [Char]) -> Bool {
  if @is_anchored { side.size == @slots.size } else { side.size >= @slots.size }
}

fn Pattern.matches(self, part: [Char]) -> Bool {
  require part.size == @slots.size
  claim result == @describes(part)

  every offset, slot in @slots { slot.accepts(part[offset]) }
}

fn Slot.accepts(self, letter: Char) -> Bool {
  match self {
    :one_of(members) => members.has(letter)
    :none_of(members) => not members.has(letter)
  }
}

// Whether this plainly fits wherever `other` does, because it's empty or has all of its patterns.
pub fn Context.covers(self, other: Context) -> Bool {
  claim if result {
    every side: List<Char> {
      (@describes_end_of(side) or not other.describes_end_of(side))
        and (@describes_start_of(side) or not other.describes_start_of(side))
    }
  }

  @patterns.is_empty()
    or (not other.patterns.is_empty() and other.patterns.all(pattern => @patterns.has(pattern)))
}

// Returns each run of letters that the context spells out, and each member of its sets.
pub fn Context.spellings(self) -> List<List<Char>> {
  var named = List<List<Char>>()
  for pattern in @patterns {
    var run = List<Char>()
    for slot in pattern.slots {
      match slot {
        :one_of([letter]) => run.push(letter)
        :one_of(members) | :none_of(members) => {
          named.push(replace(edit run, []))
          for member in members { named.push([member]) }
        }
      }
    }

    named.push(run)
  }

  named.filter(spelling => not spelling.is_empty())
}

// What it means for a context to fit. These use none of the code above.

pub spec fn Context.describes_end_of(self, left: [Char]) -> Bool {
  @patterns.size == 0 or any pattern in @patterns { pattern.describes_end_of(left) }
}

pub spec fn Context.describes_start_of(self, right: [Char]) -> Bool {
  @patterns.size == 0 or any pattern in @patterns { pattern.describes_start_of(right) }
}

spec fn Pattern.describes_end_of(self, left: [Char]) -> Bool {
  if @is_anchored { return @describes(left) }
  any start in 0..=left.size { @describes(left[start..]) }
}

spec fn Pattern.describes_start_of(self, right: [Char]) -> Bool {
  if @is_anchored { return @describes(right) }
  any end in 0..=right.size { @describes(right[..end]) }
}

spec fn Pattern.describes(self, part: [Char]) -> Bool {
  part.size == @slots.size and every i, letter in part {
    match @slots[i] {
      :one_of(members) => any member in members { member == letter }
      :none_of(members) => every member in members { member != letter }
    }
  }
}
