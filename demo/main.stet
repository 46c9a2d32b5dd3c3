// A reception desk's guest list. Give it the names that you heard, and it finds who they might be.
import soundkeys { Index, english }

const guests: List<Text> = [
  "Mary Knight", "Knight, Mary Ann", "Tom Knight", "Mary Smyth", "Schmidt, Hans", "Ann Smith-Jones",
  "Piet van der Berg", "Sean O'Neill", "Eva Kowalski", "Karl Meier", "Luis Muñoz", "Stephen Gough",
]

const most_shown = 3

fn index_guests() -> Index {
  var index = Index.new(english)
  for id, guest in guests { index.file(id, guest) }
  index
}

fn look_up(heard: Str, index: Index) -> Text {
  matches = index.search(heard, most_shown)
  if matches.ranked.is_empty() { return "{heard}: nobody" }

  more = if matches.is_cut_off { "; and more" } else { "" }
  "{heard}: {matches.ranked.map(found => found.name).join("; ")}{more}"
}

fn main() {
  var names = Env.args().map(arg => "{arg}")
  if names.is_empty() {
    names = ["Mary Night", "Smith", "Vanderburg", "Myer, Carl", "Steven Goff", "Patel"]
  }

  index = index_guests()
  for heard in names { Console.print(look_up(heard, index)) }
}
