// Tries an index of 100,000 names, and prints the costs that README.md gives. It fails if an answer
// is wrong, or if a job takes so much longer than usual that a slow machine wouldn't explain it.
import random { Rng }
import soundkeys { Figures, Index, english }
import ../tests/draw { pick }

const given_names: List<Str> = """
  Mary James Maria John Robert Patricia Michael Jennifer David Linda William Elizabeth Richard Ann
  Joseph Susan Thomas Jessica Carlos Sarah Daniel Karen Matthew Nancy Mohammed Lisa Mark Margaret
  Paul Sandra Steven Ashley Andrew Emily José Michelle Kevin Catherine Brian Priya George Wei Sean
  """.words()
  .list()

const common_surnames: List<Str> = """
  Smith Johnson Williams Brown Jones Garcia Miller Davis Rodriguez Martinez Lee Patel Nguyen Moore
  O'Neill Knight Schmidt Kowalski Muñoz Thompson Wright Clark Young MacDonald Chen Singh Murphy
  """.words()
  .list()

const surname_starts: List<Str> = """
  Ash Black Brad Carl Church Dal East Fair Gold Green Hart Hol John Kings Lang Mar Mill Nor Oak Pet
  Red Rich Sand Schwar Stan Thorn Under Wal West Whit Wood Zim Bel Cast Dom Fern Gar Jan Kov Lom
  """.words()
  .list()

const surname_middles: List<Str> = "a e i o er en el ing and is or al".words().list()

const surname_ends: List<Str> =
  "son ton ley man berg ski ez ini ford wood field stein ov ham well by er s".words().list()

fn surname(edit rng: Rng) -> Text {
  if rng.below(4) == 0 { return pick(edit rng, common_surnames) }
  [surname_starts, surname_middles, surname_ends].map(parts => pick(edit rng, parts)).join("")
}

// A name has two to four words.
fn full_name(edit rng: Rng) -> Text {
  var name = pick(edit rng, given_names)
  if rng.below(3) == 0 { name.add(" {pick(edit rng, given_names)}") }
  name.add(" {surname(edit rng)}")
  if rng.below(10) == 0 { name.add("-{surname(edit rng)}") }
  name
}

fn long_name(edit rng: Rng) -> Text {
  List.filled_by(40, _ => pick(edit rng, given_names)).join(" ")
}

fn timed(job: Str, allowed: Duration, work: fn() -> Bool) {
  start = Clock.monotonic()
  is_right = work()
  taken = Clock.monotonic() - start
  Console.print("{job}: {taken}")
  if not is_right { panic("{job} gave a wrong answer") }
  if taken > allowed { panic("{job} took more than {allowed}") }
}

fn finds(index: Index, heard: Str, cost: Int = 0, spare: Int = 0) -> Bool {
  index.search(heard).ranked.first()?.figures == Figures { missed: 0, cost, spare }
}

fn main() {
  var rng = random.new(1), index = Index.new(english)
  names = List.filled_by(100_000, _ => full_name(edit rng))
  timed("filing 100,000 names", 60s, () => {
    for id, name in names { index.file(id, name) }
    true
  })

  timed("100 searches", 20s, () => names[..100].all(name => finds(index, name)))
  timed("filing, replacing, finding and removing a rare name 10,000 times", 5s, () => {
    for _ in 0..10_000 {
      index.file(-1, "Zbigniew Quux")
      index.file(-1, "Zbigniew Xerxes")
      if not finds(index, "Xerxes, Zbigniew") or not index.remove(-1) { return false }
    }

    true
  })

  index.file(-1, "Lee ".repeat(40))
  timed("finding 40 Lees by 39 Lis", 1s, () => finds(index, "Li ".repeat(39), 13, 1))

  timed("filing 10,000 titled names, and 1,000 searches that share just their title", 10s, () => {
    for id in 0..10_000 { index.file(id, "Mrs {names[id]}") }
    for _ in 0..1000 {
      if not index.search("Mrs Quux").ranked.is_empty() { return false }
    }

    true
  })

  heard = long_name(edit rng)
  index.file(-1, heard)
  timed("a search for 40 common given names", 10s, () => finds(index, heard))

  timed("removing 100,000 names", 20s, () => {
    for id in 0..names.size {
      if not index.remove(id) { return false }
    }

    true
  })

  for id in 0..1000 { index.file(id, long_name(edit rng)) }
  timed("a search among 1,000 names of 40 words", 10s, () => finds(index, heard))

  for id in 0..1000 { index.file(id, "Lee ".repeat(40)) }
  timed("a search among 1,000 names of 40 Lees", 20s, () => finds(index, "Li ".repeat(39), 13, 1))
}
