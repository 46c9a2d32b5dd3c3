// Chooses the best pairing from the pairs that two names have, without trying every pairing.
//
// For each place where the heard name could be cut, a table holds the best figures for each start
// of the filed name with each start of the swapped heard name.
import ./pieces { PairCost, Span }

// This is wide enough that no name or table can overflow it.
pub type Cost = i128

pub data Pair { heard: Span, filed: Span, cost: PairCost }

// How well two names pair. The fields are compared in this order, and lower is better.
pub data Figures {
  // The heard words that are left out.
  missed: Int,
  // The total cost of the pairs.
  cost: Cost,
  // The filed words that are left out.
  spare: Int,
}

Figures is Ordered

// Returns the figures of the best pairing of names with so many words, if there are any pairs.
pub fn best(pairs: [Pair], heard_count: Size, filed_count: Size) -> Figures? {
  if pairs.is_empty() { return none }

  var ending_at = List<List<Pair>>.filled(filed_count + 1, [])

  // A cut can always be moved up to the pair that comes first in the filed name.
  var is_cut = List.filled(heard_count, false)
  for pair in pairs {
    ending_at[pair.filed.end].push(pair)
    is_cut[pair.heard.start] = true
  }

  var lowest = Figures { missed: heard_count, cost: 0, spare: filed_count }
  for cut in 0..heard_count {
    if is_cut[cut] {
      lowest = min(lowest, best_with_cut(ending_at, heard_count, filed_count, cut))
    }
  }

  lowest
}

// `ending_at` has the pairs by where they end in the filed name. A cut at 0 swaps nothing.
fn best_with_cut(
  ending_at: [List<Pair>],
  heard_count: Size,
  filed_count: Size,
  cut: Size,
) -> Figures {
  unpaired = Figures { missed: heard_count, cost: 0, spare: filed_count }
  var rows: List<List<Figures>> = [List.filled(heard_count + 1, unpaired)]
  for done in 0..filed_count {
    var row = copy rows[done]
    for pair in ending_at[done + 1] {
      if pair.heard.start < cut < pair.heard.end { continue }
      start = swapped(pair.heard.start, heard_count, cut)
      end = start + pair.heard.word_count()
      row[end] = min(row[end], rows[pair.filed.start][start].plus(pair))
    }

    for at in 0..heard_count { row[at + 1] = min(row[at + 1], row[at]) }
    rows.push(row)
  }

  rows[filed_count][heard_count]
}

// Where a word is once the name's two parts are swapped.
fn swapped(word: Size, word_count: Size, cut: Size) -> Int {
  if word >= cut { word - cut } else { word + word_count - cut }
}

fn Figures.plus(self, pair: Pair) -> Figures {
  Figures {
    missed: @missed - pair.heard.word_count(),
    cost: @cost + pair.cost,
    spare: @spare - pair.filed.word_count(),
  }
}
