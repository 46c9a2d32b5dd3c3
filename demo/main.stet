// A reception desk's guest list. Give it the names that you heard, and it finds who they might be.
import soundkeys { english }

const guests: List<Text> = [
  "Smyth", "Schmidt", "Meier", "Mayer", "Jung", "Young", "O'Neill", "MacDonald", "Thomson",
  "Kowalski", "Wright", "Stephens", "Muñoz", "Gough", "Fischer", "Leigh",
]

// Each guest is filed under all of their keys.
fn index_guests() -> Map<Text, List<Text>> {
  var index = Map<Text, List<Text>>()
  for guest in guests {
    for key in english.keys(guest).ranked { index.get_or_insert(key, []).push(guest) }
  }

  index
}

fn look_up(heard: Str, index: Map<Text, List<Text>>) -> Text {
  keys = english.keys(heard)

  // The keys are ranked, so the likeliest guests are found first.
  var found = List<Text>()
  for key in keys.ranked {
    filed = index.get(key) else continue
    for guest in filed { found.push_unique(guest) }
  }

  more = if keys.is_cut_off { " and more" } else { "" }
  who = if found.is_empty() { "nobody" } else { found.join(", ") }
  "{heard} [{keys.ranked.join(" ")}{more}]: {who}"
}

fn main() {
  var names = Env.args().map(arg => "{arg}")
  if names.is_empty() {
    names = ["Smith", "Myer", "Yung", "Kovalsky", "Goff", "Jones"]
  }

  index = index_guests()
  for heard in names { Console.print(look_up(heard, index)) }
}
