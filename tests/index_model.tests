// Compares the index with a plain model that tries every pairing of every filed name.
import random { Rng }
import soundkeys { Figures, Index, Limit, Match, Matches, Rules, english }
import unicode
import ./draw { pick }

// The model's words are in small letters, so a piece is read as just the letters that it has.
data Piece { start: Int, end: Int, letters: Text, keys: List<Text> }

fn pieces_of(words: [Text], rules: Rules, key_limit: Limit) -> List<Piece> {
  var pieces = List<Piece>()
  for end in 1..=words.size {
    for start in 0..end {
      if end - start > 3 and end - start < words.size { continue }
      letters = words[start..end].join("")
      pieces.push(Piece { start, end, letters, keys: rules.keys(letters, key_limit).ranked })
    }
  }

  pieces
}

fn pair_cost(a: Piece, b: Piece) -> Int? {
  if a.letters == b.letters { return 0 }

  var costs = List<Int>()
  for i, key in a.keys {
    for j, other in b.keys {
      if key == other and key != "" { costs.push(1 + i + j) }
    }
  }

  costs.min()
}

// Titles are in `letters`, but not in the count or the pieces.
data Person { text: Text, letters: Text, word_count: Int, pieces: List<Piece> }

// A pairing that can go on from these words.
data Partial { next_heard: Int, next_filed: Int, missed: Int, cost: Int, spare: Int }

fn all_pairings(heard: Person, filed: Person, cut: Int) -> List<Partial> {
  count = heard.word_count
  first = heard.pieces.filter(p => p.start >= cut).map(p => moved(p, -cut))
  second = heard.pieces.filter(p => p.end <= cut).map(p => moved(p, count - cut))
  swapped = first + second

  var found = List<Partial>(), waiting = List<Partial>()
  waiting.push(Partial {
    next_heard: 0,
    next_filed: 0,
    missed: count,
    cost: 0,
    spare: filed.word_count,
  })

  while waiting.pop() is some(start) {
    for a in swapped {
      for b in filed.pieces {
        if a.start < start.next_heard or b.start < start.next_filed { continue }
        cost = pair_cost(a, b) else continue
        longer = Partial {
          next_heard: a.end,
          next_filed: b.end,
          missed: start.missed - (a.end - a.start),
          cost: start.cost + cost,
          spare: start.spare - (b.end - b.start),
        }

        found.push(longer)
        waiting.push(longer)
      }
    }
  }

  found
}

fn moved(piece: Piece, distance: Int) -> Piece {
  Piece { ..piece, start: piece.start + distance, end: piece.end + distance }
}

const exact = Figures { missed: 0, cost: 0, spare: 0 }

fn all_matches(heard: Person, people: Map<Int, Person>) -> List<Match> {
  var by_words = List<Match>(), by_titles = List<Match>()
  for id, filed in people {
    var pairings = List<Partial>()
    for cut in 0..heard.word_count { pairings.append(all_pairings(heard, filed, cut)) }
    best = pairings.map(p => (p.missed, p.cost, p.spare)).min()
    if heard.letters == filed.letters and heard.letters != "" and best != (0, 0, 0) {
      by_titles.push(Match { id, name: filed.text, figures: exact })
    } else if best is some((missed, cost, spare)) {
      by_words.push(Match { id, name: filed.text, figures: Figures { missed, cost, spare } })
    }
  }

  by_words.sort_by(m => (m.figures.missed, m.figures.cost, m.figures.spare, m.id))
  exact_count = by_words.count(m => m.figures == exact)
  by_words[..exact_count] + by_titles.sorted_by(m => m.id) + by_words[exact_count..]
}

// A search has to give as many of the model's matches as each of several limits allows.
fn expect_model_matches(index: Index, heard: Person, people: Map<Int, Person>) {
  all = all_matches(heard, people)
  for limit in [1, 2, 8, max(all.size - 1, 1), max(all.size, 1)] {
    expect index.search(heard.text, limit)
      == Matches { ranked: copy all.first_items(limit), is_cut_off: all.size > limit }
  }
}

// With so few sounds, pieces often share keys at several places, have the empty key or have none.
fn random_rules(edit rng: Rng) -> Rules {
  var text = ""
  for group in ["a", "b", "c", "ab"] {
    var sounds = List<Text>()
    for _ in 0..=rng.below(3) {
      symbols = pick(edit rng, ["K", "S", "T", "KS", "-"])
      sounds.push(symbols + pick(edit rng, ["", "", " (dutch)", " (polish)"]))
    }

    text.add("{group} | | | {sounds.join(", ")}\n")
  }

  Rules.parse(text)
}

fn random_words(edit rng: Rng) -> List<Text> {
  var words = List<Text>()
  for _ in 0..rng.below(6) {
    words.push(pick(edit rng, ["a", "B", "c", "d", "Ab", "c'a", "bd", "dab", "abcd"]))
  }

  // Some of these are titles, and the others have a title's letters, alone or with a neighbor.
  for _ in 0..rng.below(3) {
    word = pick(edit rng, ["Mr", "MRS", "ms", "Miss", "M'x", "Dr", "Prof", "r", "Dra", "Mrdr"])
    words.insert(rng.below(words.size + 1), word)
  }

  // An and may land between two titles, beside one, beside another and, or at either end.
  for _ in 0..rng.below(3) {
    at = rng.below(words.size + 1)
    phrase = pick(edit rng, ["and", "AND Dr", "Mr a'nd", "Mr and Mrs", "Ms andy Mx"])
    words = words[..at] + phrase.words().map(word => "{word}") + words[at..]
  }

  words
}

fn is_title(word: Str) -> Bool { word is "mr" | "mrs" | "ms" | "miss" | "mx" | "dr" | "prof" }

fn without_titles(words: [Text]) -> List<Text> {
  var kept = List<Text>()
  for at, word in words {
    is_between = 0 < at < words.size - 1 and is_title(words[at - 1]) and is_title(words[at + 1])
    if not (is_title(word) or (word == "and" and is_between)) { kept.push(word) }
  }

  kept
}

// One or two separators, perhaps with something between them that isn't a word.
fn random_gap(edit rng: Rng) -> Text {
  separators = " ,./-—\u{a0}\n()[]\{}&+;".char_list()
  [first, second] = List.filled_by(2, _ => separators[rng.below(separators.size)]) else never
  pick(edit rng, ["{first}", "{first}", "{first}{second}", "{first}?{second}"])
}

fn random_person(edit rng: Rng, rules: Rules, key_limit: Limit) -> Person {
  written = random_words(edit rng)
  person_of(edit rng, written, rules, key_limit)
}

fn person_of(edit rng: Rng, written: [Text], rules: Rules, key_limit: Limit) -> Person {
  var plain = List<Text>(), text = pick(edit rng, ["", " ", "? "])
  for word in written {
    plain.push(word.lower_ascii().replace("'", ""))
    text.add(word + random_gap(edit rng))
  }

  letters = plain.join("")
  words = without_titles(plain)
  Person { text, letters, word_count: words.size, pieces: pieces_of(words, rules, key_limit) }
}

test "after each change, a search gives the model's best matches and reports any cut" (seed: u32) {
  set_time_limit(120s)
  var rng = random.new(seed)
  rules = random_rules(edit rng)
  key_limit = [1, 2, 3, 8][rng.below(4)]
  var index = Index.new(rules, key_limit), people = Map<Int, Person>()
  for _ in 0..10 {
    id = [Int.min_value(), -1, 0, 7, Int.max_value()][rng.below(5)]
    if rng.below(4) == 0 {
      expect index.remove(id) == people.has(id)
      people.swap_remove(id)
    } else {
      people[id] = random_person(edit rng, rules, key_limit)
      index.file(id, people[id].text)
    }

    heard = random_person(edit rng, rules, key_limit)
    expect_model_matches(index, heard, people)
  }
}

// Runs some of the parts together, and now and then drops one.
fn regrouped(edit rng: Rng, parts: [Text]) -> List<Text> {
  var text = ""
  for part in parts {
    if rng.below(8) > 0 { text.add(part + pick(edit rng, ["", " "])) }
  }

  text.words().map(word => "{word}")
}

test "names with the same letters but other titles are ranked as the model ranks them" (seed: u32) {
  set_time_limit(120s)
  var rng = random.new(seed)
  size = 2 + rng.below(3)
  parts = List.filled_by(size, _ => pick(edit rng, ["Mr", "Mr", "s", "Dr", "a", "and"]))
  var index = Index.new(english), people = Map<Int, Person>()
  for _ in 0..12 {
    id = rng.below(8)
    words = regrouped(edit rng, parts)
    people[id] = person_of(edit rng, words, english, 8)
    index.file(id, people[id].text)
  }

  for _, heard in people { expect_model_matches(index, heard, people) }
}

// Some of these only make a letter together with the one before them.
const odd_letters = "aeisßıéø\u{301}\u{307}\u{323}\u{9c7}\u{9be}\u{1100}\u{1161}\u{ddc}\u{dca}7"

fn respelled(edit rng: Rng, letters: [Char]) -> Text {
  var text = ""
  for letter in letters {
    text.add(pick(edit rng, ["", "", " ", "-", "'", ", ", "\u{640}"]))
    text.add(if rng.below(2) == 0 { "{letter}" } else { unicode.upper("{letter}") })
  }

  text
}

test "the same letters match exactly, whatever the capitals, spaces and punctuation" (seed: u32) {
  var rng = random.new(seed)
  odd_rules =
    "é | | | X (a)\ns | | | S (b)\na | | | -\n\u{9cb} | | | O\n\u{ddc} | | | U\nk\u{dca} | | | K"
  for rules in [english, Rules.parse(odd_rules)] {
    options = odd_letters.char_list()
    size = 1 + rng.below(8)
    letters = List.filled_by(size, _ => options[rng.below(options.size)]) + ['t']
    var index = Index.new(rules, 1)
    index.file(1, respelled(edit rng, letters))
    expect index.search(respelled(edit rng, letters)).ranked.map(found => found.figures) == [exact]
  }
}

test "the same letters match exactly, wherever spaces make titles of them" (seed: u32) {
  var rng = random.new(seed)
  size = 1 + rng.below(3)
  parts = List.filled_by(size, _ => pick(edit rng, ["mr", "s", "miss", "dr", "\u{301}", "prof"]))
  letters = "{parts.join("")}ms".char_list()
  for rules in [english, Rules.parse("ŕ | | | X")] {
    var index = Index.new(rules, 1)
    index.file(1, respelled(edit rng, letters))
    expect index.search(respelled(edit rng, letters)).ranked.map(found => found.figures) == [exact]
  }
}
