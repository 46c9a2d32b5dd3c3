// Splits a full name into words, and reads the pieces that it can be found by.
import unicode
import ./ranking { Limit }
import ./rulebook { Rulebook }

// A piece has at most this many words, unless it's the whole name.
const most_neighbors = 3

// Every table reads these letters as themselves.
const titles: List<Text> = ["mr", "mrs", "ms", "miss", "mx", "dr", "prof"]

// The words of a name from `start` up to `end`.
pub data Span { start: Size, end: Size } where start < end

pub fn Span.word_count(self) -> Size { @end - @start }

// Some neighboring words, read as one name.
pub data Piece { span: Span, letters: Text, keys: List<Text> }

// How many words a name has, and the pieces that they make.
pub type Words { pub readonly count: Size, pub readonly pieces: List<Piece> }
  claim every piece in @pieces { piece.span.end <= @count }

// A name, with what the index compares it by.
pub data ParsedName {
  // This is exactly as it was given.
  name: Text,
  // Its titles are among its letters, but not among its words.
  letters: Text,
  words: Words,
}

pub fn read_name(name: Str, book: Rulebook, key_limit: Limit) -> ParsedName {
  words = read_words(without_titles(name, book), book, key_limit)
  ParsedName { name, letters: letters_in(name, book), words }
}

pub fn ParsedName.has_letters_of(self, other: ParsedName) -> Bool {
  not @letters.is_empty() and @letters == other.letters
}

// An "and" that joins two titles is left out with them.
pub fn without_titles(text: Str, book: Rulebook) -> Text {
  claim result == text or any part in parts_of(text) { titles.has(letters_in(part, book)) }

  parts = parts_of(text)
  read = parts.map(part => letters_in(part, book))
  if not read.any(word => titles.has(word)) { return text }

  var kept = List<Str>()
  for at, word in read {
    is_joiner = word == "and" and is_between_titles(read[..at], read[at + 1..])
    if not (titles.has(word) or is_joiner) { kept.push(parts[at]) }
  }

  kept.join(" ")
}

// A part that's read as no letters isn't a word, so it isn't a neighbor either.
fn is_between_titles(before: [Text], after: [Text]) -> Bool {
  left = before.last_where(word => not word.is_empty()) else return false
  right = after.first_where(word => not word.is_empty()) else return false
  titles.has(left) and titles.has(right)
}

fn letters_in(text: Str, book: Rulebook) -> Text { Text.from_chars(book.letters_of(text)) }

pub fn read_words(text: Str, book: Rulebook, key_limit: Limit) -> Words {
  spec written = words_of(text, book)
  spec whole = book.letters_of(text)

  claim result.count == if whole.is_empty() { written.size } else { max(written.size, 1) }
  claim whole.is_empty() or result.has_whole(Text.from_chars(whole))

  words = words_of(text, book)
  spelling = book.letters_of(text)

  // Two halves of a vowel sign can be a letter though neither is a word, and it has to be found.
  word_count = if words.is_empty() and not spelling.is_empty() { 1 } else { words.size }

  var pieces = List<Piece>()
  for start in 0..words.size {
    for end in start + 1..=min(start + most_neighbors, words.size) {
      joined = book.letters_of(words[start..end].join(""))
      is_whole = end - start == word_count and joined == spelling
      if joined.is_empty() or is_whole { continue }
      pieces.push(read_piece(Span { start, end }, joined, book, key_limit))
    }
  }

  // The whole name isn't made from its words, which would lose an accent that follows a space.
  if not spelling.is_empty() {
    pieces.push(read_piece(Span { start: 0, end: word_count }, spelling, book, key_limit))
  }

  Words { count: word_count, pieces }
}

fn words_of(text: Str, book: Rulebook) -> List<Str> {
  parts_of(text).filter(word => not book.letters_of(word).is_empty())
}

fn parts_of(text: Str) -> List<Str> { unicode.split_where(text, is_separator) }

fn is_separator(c: Char) -> Bool {
  c.is_space()
    or c is ',' | '.' | '/' | '(' | ')' | '[' | ']' | '{' | '}' | '&' | '+' | ';'
    or unicode.category(c) is :dash_punctuation
}

fn read_piece(span: Span, spelling: [Char], book: Rulebook, key_limit: Limit) -> Piece {
  keys = ranking.best_keys(book.split(spelling), key_limit)
  Piece { span, letters: Text.from_chars(spelling), keys: keys.ranked }
}

// At most 1 plus two places in lists, and a place is less than 2^56, the largest Size.
pub type PairCost = Int where 0 <= it <= 1 << 57

// What it costs to pair two pieces, or none if they don't pair.
pub fn Piece.cost_with(self, other: Piece) -> PairCost? {
  claim (result is not none) == @pairs_with(other)
  claim every cost: PairCost { (result == cost) == @pairs_at(other, cost) }

  if @letters == other.letters { return 0 }

  var cheapest: PairCost? = none
  for place, key in @keys {
    invariant if cheapest is some(cost) { @can_cost(other, cost) and @pairs_with(other) }
    invariant every i in 0..place {
      every j, shared in other.keys {
        if @keys[i] == shared and not shared.is_empty() {
          cheapest is some(cost) and cost <= 1 + i + j
        }
      }
    }

    if key.is_empty() { continue }
    other_place = other.keys.find(key) else continue
    cost = 1 + place + other_place
    cheapest = min(cost, cheapest else cost)
  }

  cheapest
}

pub spec fn Words.has_whole(self, letters: Str) -> Bool {
  any piece in @pieces {
    piece.span.start == 0 and piece.span.end == @count and piece.letters == letters
  }
}

pub spec fn Piece.pairs_with(self, other: Piece) -> Bool {
  @letters == other.letters or any key in @keys { not key.is_empty() and other.keys.has(key) }
}

pub spec fn have_a_pair(these: [Piece], those: [Piece]) -> Bool {
  any piece in these {
    any other in those { piece.pairs_with(other) }
  }
}

// Whether two pieces pair, and this is their lowest cost.
pub spec fn Piece.pairs_at(self, other: Piece, cost: Int) -> Bool {
  opaque
  @can_cost(other, cost) and every lower in 0..cost { not @can_cost(other, lower) }
}

spec fn Piece.can_cost(self, other: Piece, cost: Int) -> Bool {
  if @letters == other.letters { return cost == 0 }
  any i, key in @keys {
    any j, shared in other.keys { key == shared and not key.is_empty() and cost == 1 + i + j }
  }
}
