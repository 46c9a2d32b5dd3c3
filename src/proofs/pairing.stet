// Why the table finds the best pairing. The cell at `at` in the row for `end` is about the pairs
// within the first `end` filed words and the first `at` swapped heard words. Some choice of those
// reaches its figures, and none beats them, since a choice without its last pair fits an earlier
// row.

part of pairing

spec fn Grid.has(self, pair: Pair) -> Bool {
  pair.filed.end < @ending_at.size and @ending_at[pair.filed.end].has(pair)
}

spec fn Grid.swapped_end(self, pair: Pair, cut: Size) -> Int {
  @swapped(pair.heard.start, cut) + pair.heard.end - pair.heard.start
}

// Unlike a pairing, `chosen` may be empty.
spec fn Grid.fits(self, chosen: [Pair], cut: Size, end: Int, at: Int) -> Bool {
  opaque
  is_in_order(chosen, cut) and every pair in chosen {
    @has(pair) and pair.filed.end <= end and @swapped_end(pair, cut) <= at
  }
}

spec fn Grid.is_reached(self, cell: Figures, cut: Size, end: Int, at: Int) -> Bool {
  opaque
  cell.missed >= @heard_count - at
    and 0 <= cell.cost <= end * (1 << 57)
    and cell.spare >= @filed_count - end
    and any chosen: List<Pair> {
      @fits(chosen, cut, end, at) and are_figures_of(cell, chosen, @heard_count, @filed_count)
    }
}

spec fn Grid.is_unbeaten(self, cell: Figures, cut: Size, end: Int, at: Int) -> Bool {
  opaque
  every chosen: List<Pair> {
    not @fits(chosen, cut, end, at) or are_as_good(cell, chosen, @heard_count, @filed_count)
  }
}

spec fn Grid.is_row(self, row: [Figures], cut: Size, end: Int) -> Bool {
  row.size == @heard_count + 1 and every at, cell in row {
    @is_reached(cell, cut, end, at) and @is_unbeaten(cell, cut, end, at)
  }
}

// Whether the cell where a pair ends is as good as the one where it starts, with that pair added.
spec fn Grid.has_tried(self, row: [Figures], rows: [List<Figures>], pair: Pair, cut: Size) -> Bool {
  if pair.heard.start < cut < pair.heard.end { return true }
  earlier = rows.get(pair.filed.start) else return false
  start = earlier.get(@swapped(pair.heard.start, cut)) else return false
  cell = row.get(@swapped_end(pair, cut)) else return false
  missed = start.missed - (pair.heard.end - pair.heard.start)
  if cell.missed != missed { return cell.missed < missed }
  if cell.cost != start.cost + pair.cost { return cell.cost < start.cost + pair.cost }
  cell.spare <= start.spare - (pair.filed.end - pair.filed.start)
}

proof fn stays_reached(grid: Grid, cell: Figures, cut: Size, end: Int, at: Int) {
  require grid.is_reached(cell, cut, end, at)
  claim grid.is_reached(cell, cut, end + 1, at) and grid.is_reached(cell, cut, end, at + 1)
}

proof fn reaches_one_more(grid: Grid, cell: Figures, pair: Pair, paired: Figures, cut: Size) {
  spec start = grid.swapped(pair.heard.start, cut)

  require cut < grid.heard_count, grid.has(pair), not (pair.heard.start < cut < pair.heard.end)
  require grid.is_reached(cell, cut, pair.filed.start, start)
  require paired.missed == cell.missed - pair.heard.word_count()
  require paired.cost == cell.cost + pair.cost
  require paired.spare == cell.spare - pair.filed.word_count()

  claim grid.is_reached(paired, cut, pair.filed.end, grid.swapped_end(pair, cut))

  prove every chosen: List<Pair> {
    if grid.fits(chosen, cut, pair.filed.start, start)
        and are_figures_of(cell, chosen, grid.heard_count, grid.filed_count) {
      grid.fits(chosen + [pair], cut, pair.filed.end, grid.swapped_end(pair, cut))
        and are_figures_of(paired, chosen + [pair], grid.heard_count, grid.filed_count)
    }
  } by {
    prove every earlier in chosen { earlier.precedes(pair, cut) }
    prove is_in_order(chosen + [pair], cut)
  }
}

proof fn fits_without_its_last(grid: Grid, chosen: [Pair], cut: Size, end: Int, at: Int) {
  require cut < grid.heard_count, chosen.size > 0, grid.fits(chosen, cut, end, at)

  spec last = chosen[chosen.size - 1]

  claim grid.fits(
    chosen[..chosen.size - 1],
    cut,
    last.filed.start,
    grid.swapped(last.heard.start, cut),
  )
  claim last.filed.end == end or grid.fits(chosen, cut, end - 1, at)
  claim grid.has(last) and grid.swapped_end(last, cut) <= at
  claim not (last.heard.start < cut < last.heard.end)
}

// `tried` is the new row before each cell has taken the best of those to its left.
proof fn cell_is_unbeaten(
  grid: Grid,
  rows: [List<Figures>],
  tried: [Figures],
  cell: Figures,
  cut: Size,
  at: Int,
) {
  require cut < grid.heard_count, 1 <= rows.size <= grid.filed_count, 0 <= at <= grid.heard_count
  require tried.size == grid.heard_count + 1, every end, row in rows { grid.is_row(row, cut, end) }
  require every pair in grid.ending_at[rows.size] { grid.has_tried(tried, rows, pair, cut) }
  require cell <= rows[rows.size - 1][at], every earlier in 0..=at { cell <= tried[earlier] }
  claim grid.is_unbeaten(cell, cut, rows.size, at)

  prove every chosen: List<Pair> {
    if grid.fits(chosen, cut, rows.size, at) {
      are_as_good(cell, chosen, grid.heard_count, grid.filed_count)
    }
  } by {
    if not grid.fits(chosen, cut, rows.size - 1, at) {
      fits_without_its_last(grid, chosen, cut, rows.size, at)
      spec last = chosen[chosen.size - 1]
      prove grid.has_tried(tried, rows, last, cut)
    }
  }
}

proof fn is_a_choice(grid: Grid, pairs: [Pair], cell: Figures, cut: Size) {
  require every pair: Pair { grid.has(pair) == pairs.has(pair) }
  require grid.is_reached(cell, cut, grid.filed_count, grid.heard_count)
  claim cell == grid.unpaired() or any chosen: List<Pair> {
    is_choice_of(chosen, pairs) and are_figures_of(cell, chosen, grid.heard_count, grid.filed_count)
  }
}

// This is why only the cuts at the start of a pair are tried.
proof fn fits_its_first_cut(grid: Grid, chosen: [Pair]) {
  require can_go_together(chosen), every pair in chosen { grid.has(pair) }
  claim grid.fits(chosen, chosen[0].heard.start, grid.filed_count, grid.heard_count)
}
