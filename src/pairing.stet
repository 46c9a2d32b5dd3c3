// Chooses the best pairing from the pairs that two names have, without trying every pairing.
//
// For each place where the heard name could be cut, a table holds the best figures for each start
// of the filed name with each start of the swapped heard name.

part proofs/pairing

import ./pieces { PairCost, Span }

// The sum of the costs of a pairing's pairs. An Int could overflow, and this can't.
pub type PairingCost = i128

pub data Pair { heard: Span, filed: Span, cost: PairCost }

// How well two names pair. The fields are compared in this order, and lower is better.
pub data Figures {
  // The heard words that are left out.
  missed: Int,
  // The total cost of the pairs.
  cost: PairingCost,
  // The filed words that are left out.
  spare: Int,
}

Figures is Ordered

pub const exact = Figures { missed: 0, cost: 0, spare: 0 }

// Returns the figures of the best pairing of names with so many words, if there are any pairs.
pub fn best(pairs: [Pair], heard_count: Size, filed_count: Size) -> Figures? {
  proved require every pair in pairs {
    pair.heard.end <= heard_count and pair.filed.end <= filed_count
  }

  claim (result is none) == pairs.is_empty()
  claim if result is some(figures) { none_is_negative(figures) }
  claim if result is some(figures) {
    any chosen: List<Pair> {
      is_choice_of(chosen, pairs) and are_figures_of(figures, chosen, heard_count, filed_count)
    }
  }

  claim every chosen: List<Pair> {
    if result is some(figures) and is_choice_of(chosen, pairs) {
      are_as_good(figures, chosen, heard_count, filed_count)
    }
  }

  if pairs.is_empty() { return none }

  var ending_at = List<List<Pair>>.filled(filed_count + 1, [])

  // A cut can always be moved up to the pair that comes first in the filed name.
  var is_cut = List.filled(heard_count, false)
  for done, pair in pairs {
    invariant every end, group in ending_at {
      every other in group { other.filed.end == end and pairs.has(other) }
    }

    invariant every other in pairs[..done] {
      ending_at[other.filed.end].has(other) and is_cut[other.heard.start]
    }

    ending_at[pair.filed.end].push(pair)
    is_cut[pair.heard.start] = true
  }

  grid = Grid { ending_at, heard_count, filed_count }

  var lowest = grid.unpaired()
  for cut in 0..heard_count {
    invariant lowest == grid.unpaired() or any chosen: List<Pair> {
      is_choice_of(chosen, pairs) and are_figures_of(lowest, chosen, heard_count, filed_count)
    }

    invariant every tried in 0..cut {
      not is_cut[tried] or grid.is_unbeaten(lowest, tried, filed_count, heard_count)
    }

    if not is_cut[cut] { continue }
    found = grid.best_with_cut(cut)
    proof is_a_choice(grid, pairs, found, cut)

    lowest = min(lowest, found)
  }

  prove every chosen: List<Pair> {
    if is_choice_of(chosen, pairs) { are_as_good(lowest, chosen, heard_count, filed_count) }
  } by {
    fits_its_first_cut(grid, chosen)
  }

  // One pair is better than none.
  prove is_in_order([pairs[0]], 0) and is_choice_of([pairs[0]], pairs)
  lowest
}

// The pairs of two names, by where they end in the filed one.
type Grid { ending_at: List<List<Pair>>, heard_count: Size, filed_count: Size }
  claim @ending_at.size == @filed_count + 1
  claim every end, group in @ending_at {
    every pair in group { pair.filed.end == end and pair.heard.end <= @heard_count }
  }

fn Grid.unpaired(self) -> Figures {
  Figures { missed: @heard_count, cost: 0, spare: @filed_count }
}

// A cut at 0 swaps nothing.
fn Grid.best_with_cut(self, cut: Size) -> Figures {
  proved require cut < @heard_count
  claim @is_reached(result, cut, @filed_count, @heard_count)
  claim @is_unbeaten(result, cut, @filed_count, @heard_count)

  var rows: List<List<Figures>> = [List.filled(@heard_count + 1, @unpaired())]
  for done in 0..@filed_count {
    invariant rows.size == done + 1

    // Each cell has the best figures for the words up to it.
    invariant every end, row in rows { @is_row(row, cut, end) }

    rows.push(@next_row(rows, cut))
  }

  rows[@filed_count][@heard_count]
}

// Returns the best figures with one more filed word, for each number of swapped heard words.
fn Grid.next_row(self, rows: [List<Figures>], cut: Size) -> List<Figures> {
  proved require cut < @heard_count and 1 <= rows.size <= @filed_count
  proved require every end, earlier in rows { @is_row(earlier, cut, end) }
  claim @is_row(result, cut, rows.size)

  var row = copy rows[rows.size - 1]
  for pair in @ending_at[rows.size] {
    invariant every at, cell in row {
      @is_reached(cell, cut, rows.size, at) and cell <= rows[rows.size - 1][at]
    }

    if pair.heard.start < cut < pair.heard.end { continue }
    start = @swapped(pair.heard.start, cut)
    end = start + pair.heard.word_count()
    proof stays_reached(self, rows[pair.filed.start][start], cut, pair.filed.start, start)
    paired = rows[pair.filed.start][start].plus(pair)
    proof reaches_one_more(self, rows[pair.filed.start][start], pair, paired, cut)
    row[end] = min(row[end], paired)
  }

  // A heard word can be left out, so each cell is as good as the one before it.
  spec before = row
  for done in 0..@heard_count {
    invariant every at, cell in row { @is_reached(cell, cut, rows.size, at) and cell <= before[at] }
    invariant every at in 0..=done {
      every earlier in 0..=at { row[at] <= before[earlier] }
    }

    row[done + 1] = min(row[done + 1], row[done])
  }

  prove every at, cell in row { @is_unbeaten(cell, cut, rows.size, at) } by {
    cell_is_unbeaten(self, rows, before, cell, cut, at)
  }

  row
}

// Where a heard word is once the name's two parts are swapped.
fn Grid.swapped(self, word: Size, cut: Size) -> Int {
  if word >= cut { word - cut } else { word + @heard_count - cut }
}

fn Figures.plus(self, pair: Pair) -> Figures {
  // The bound is 2^56 words, the largest Size, that each cost 2^57, the largest PairCost. One more
  // pair can't overflow an i128.
  proved require @missed >= 0 and @cost <= 1 << 113 and @spare >= 0

  Figures {
    missed: @missed - pair.heard.word_count(),
    cost: @cost + pair.cost,
    spare: @spare - pair.filed.word_count(),
  }
}

// A word that was used twice could make one negative.
pub spec fn none_is_negative(figures: Figures) -> Bool {
  figures.missed >= 0 and figures.cost >= 0 and figures.spare >= 0
}

pub spec fn is_choice_of(chosen: [Pair], pairs: [Pair]) -> Bool {
  can_go_together(chosen) and every pair in chosen { pairs.has(pair) }
}

// Whether these pairs make a pairing. They're listed in the order of the filed name.
pub spec fn can_go_together(chosen: [Pair]) -> Bool {
  chosen.size > 0 and any cut: Size { is_in_order(chosen, cut) }
}

// Whether the cut is between pieces, and each pair ends before the later ones start in both names.
pub spec fn is_in_order(chosen: [Pair], cut: Size) -> Bool {
  opaque
  every j, later in chosen {
    (later.heard.end <= cut or cut <= later.heard.start)
      and every i in 0..j { chosen[i].precedes(later, cut) }
  }
}

// The heard words from the cut on are moved in front of the others.
spec fn Pair.precedes(self, later: Pair, cut: Size) -> Bool {
  is_moved = @heard.start >= cut
  @filed.end <= later.filed.start
    and if is_moved == (later.heard.start >= cut) {
      @heard.end <= later.heard.start
    } else {
      is_moved
    }
}

// Whether these are the figures of the chosen pairs.
pub spec fn are_figures_of(
  figures: Figures,
  chosen: [Pair],
  heard_count: Int,
  filed_count: Int,
) -> Bool {
  figures.missed == heard_count - heard_words(chosen)
    and figures.cost == total_cost(chosen)
    and figures.spare == filed_count - filed_words(chosen)
}

// Whether these figures are at least as good as those of the chosen pairs.
pub spec fn are_as_good(
  figures: Figures,
  chosen: [Pair],
  heard_count: Int,
  filed_count: Int,
) -> Bool {
  missed = heard_count - heard_words(chosen)
  if figures.missed != missed { return figures.missed < missed }
  if figures.cost != total_cost(chosen) { return figures.cost < total_cost(chosen) }
  figures.spare <= filed_count - filed_words(chosen)
}

spec fn heard_words(chosen: [Pair]) -> Int { chosen.sum(pair => pair.heard.end - pair.heard.start) }

spec fn filed_words(chosen: [Pair]) -> Int { chosen.sum(pair => pair.filed.end - pair.filed.start) }

spec fn total_cost(chosen: [Pair]) -> Int { chosen.sum(pair => pair.cost) }
