part of rivers

// Adds up an amount over the neighbors that send their water to a cell.
spec fn inflow(grid: Grid, flows: [u8], cell: Int, amount: fn(Int) -> Int) -> Int {
  share(grid, flows, cell, 0, amount)
    + share(grid, flows, cell, 1, amount)
    + share(grid, flows, cell, 2, amount)
    + share(grid, flows, cell, 3, amount)
    + share(grid, flows, cell, 4, amount)
    + share(grid, flows, cell, 5, amount)
    + share(grid, flows, cell, 6, amount)
    + share(grid, flows, cell, 7, amount)
}

spec fn share(grid: Grid, flows: [u8], cell: Int, direction: Int, amount: fn(Int) -> Int) -> Int {
  source = cell - grid.offset(direction)
  if 0 <= source < flows.size and flows[source] == direction { amount(source) } else { 0 }
}

// The counts that haven't been passed on. Passing one on doesn't change their sum.
spec fn held(awaited: [u8], counts: [u32]) -> List<Int> {
  range_list(0, counts.size)
    .map(cell => if awaited.get(cell) == passed_on { 0 } else { counts[cell] })
}

spec fn is_ready(flows: [u8], awaited: [u8], cell: Int) -> Bool {
  awaited[cell] == 0 and flows[cell] < 8
}

spec fn to_come(grid: Grid, flows: [u8], awaited: [u8], cell: Int) -> Int {
  inflow(grid, flows, cell, source => Int(awaited.get(source) != passed_on))
}

spec fn received(grid: Grid, flows: [u8], awaited: [u8], counts: [u32], cell: Int) -> Int {
  inflow(grid, flows, cell, source => if awaited.get(source) == passed_on {
    counts.get(source) else 0
  } else {
    0
  })
}

// Says that each cell has the counts that were passed to it, and knows how many are still to come.
spec fn is_tallied(grid: Grid, flows: [u8], awaited: [u8], counts: [u32]) -> Bool {
  flows.size == grid.size
    and awaited.size == grid.size
    and counts.size == grid.size
    and held(awaited, counts).sum()
      == range_list(0, grid.size).count(cell => flows[cell] != no_flow)
    and every cell in 0..grid.size { is_cell_tallied(grid, flows, awaited, counts, cell) }
}

spec fn is_cell_tallied(grid: Grid, flows: [u8], awaited: [u8], counts: [u32], cell: Int) -> Bool {
  counts[cell] == Int(flows[cell] != no_flow) + received(grid, flows, awaited, counts, cell)
    and if awaited[cell] == passed_on {
      flows[cell] < 8 and to_come(grid, flows, awaited, cell) == 0
    } else {
      awaited[cell] == to_come(grid, flows, awaited, cell)
    }
}

proof fn inflow_differs_at(
  grid: Grid,
  flows: [u8],
  cell: Int,
  source: Int,
  before: fn(Int) -> Int,
  after: fn(Int) -> Int,
) {
  require 0 <= source < flows.size, flows[source] < 8
  require every other in 0..flows.size { other == source or before(other) == after(other) }

  spec is_tributary = source + grid.offset(flows[source]) == cell
  spec change = if is_tributary { after(source) - before(source) } else { 0 }

  claim inflow(grid, flows, cell, after) == inflow(grid, flows, cell, before) + change

  prove every direction in 0..8 {
    share(grid, flows, cell, direction, after)
      == share(grid, flows, cell, direction, before)
        + if direction == flows[source] { change } else { 0 }
  }
}

proof fn passing_keeps_the_tally(
  grid: Grid,
  flows: [u8],
  awaited: [u8],
  counts: [u32],
  cell: Int,
  next: Int,
) {
  require is_tallied(grid, flows, awaited, counts),
    0 <= cell < grid.size,
    is_ready(flows, awaited, cell)
  require next == cell + grid.offset(flows[cell]), 0 <= next < grid.size

  claim next != cell and 0 < awaited[next] <= 8 and counts[next] + counts[cell] <= max_cells
  claim is_tallied(
    grid,
    flows,
    awaited.with_item_at(cell, passed_on).with_item_at(next, awaited[next] - 1),
    counts.with_item_at(next, counts[next] + counts[cell]),
  )

  prove 0 < to_come(grid, flows, awaited, next) <= 8
  prove is_cell_tallied(grid, flows, awaited, counts, cell)
    and is_cell_tallied(grid, flows, awaited, counts, next)

  // The two counts are part of a sum that's at most the grid's size.
  others = held(awaited, counts).with_item_at(cell, 0)
  sum_bounds(others.without(next), count => count, 0, max_cells)

  new_awaited = awaited.with_item_at(cell, passed_on).with_item_at(next, awaited[next] - 1)
  new_counts = counts.with_item_at(next, counts[next] + counts[cell])
  prove held(new_awaited, new_counts) == others.with_item_at(next, new_counts[next])
  prove every other in 0..grid.size {
    is_cell_tallied(grid, flows, new_awaited, new_counts, other)
  } by {
    prove to_come(grid, flows, new_awaited, other)
        == to_come(grid, flows, awaited, other) - Int(other == next) by {
      inflow_differs_at(
        grid,
        flows,
        other,
        cell,
        source => Int(awaited.get(source) != passed_on),
        source => Int(new_awaited.get(source) != passed_on),
      )
    }

    prove received(grid, flows, new_awaited, new_counts, other)
        == received(grid, flows, awaited, counts, other)
          + if other == next { counts[cell] } else { 0 } by {
      inflow_differs_at(
        grid,
        flows,
        other,
        cell,
        source => if awaited.get(source) == passed_on { counts.get(source) else 0 } else { 0 },
        source => if new_awaited.get(source) == passed_on {
          new_counts.get(source) else 0
        } else {
          0
        },
      )
    }
  }
}

proof fn outlets_hold_the_rest(grid: Grid, flows: [u8], awaited: [u8], counts: [u32], size: Int) {
  require flows.size == grid.size,
    awaited.size == grid.size,
    counts.size == grid.size,
    0 <= size <= grid.size
  require every cell, flow in flows { (flow < 8) == (awaited[cell] == passed_on) }
  require every cell, flow in flows { flow != no_flow or counts[cell] == 0 }

  claim held(awaited, counts)[..size].sum()
    == range_list(0, size).sum(cell => if is_outlet(flows[cell]) { counts[cell] } else { 0 })

  if size > 0 {
    outlets_hold_the_rest(grid, flows, awaited, counts, size - 1)
  }
}

proof fn each_valid_cell_holds_one(
  grid: Grid,
  flows: [u8],
  awaited: [u8],
  counts: [u32],
  size: Int,
) {
  require flows.size == grid.size,
    awaited.size == grid.size,
    counts.size == grid.size,
    0 <= size <= grid.size
  require every cell in 0..grid.size {
    awaited[cell] != passed_on and counts[cell] == Int(flows[cell] != no_flow)
  }

  claim held(awaited, counts)[..size].sum()
    == range_list(0, size).count(cell => flows[cell] != no_flow)

  if size > 0 {
    each_valid_cell_holds_one(grid, flows, awaited, counts, size - 1)
  }
}

// A cell that still waited would have a tributary that did too, and so on without end.
proof fn every_count_is_passed_on(
  grid: Grid,
  flows: [u8],
  ranks: Ranks,
  awaited: [u8],
  counts: [u32],
  cell: Int,
) {
  require is_loop_free(grid, flows, ranks) and is_tallied(grid, flows, awaited, counts)
  require every other in 0..grid.size { not is_ready(flows, awaited, other) }
  require 0 <= cell < grid.size
  decreases (1 << 64) - ranks.of[cell]

  claim (flows[cell] < 8) == (awaited[cell] == passed_on)

  prove every direction in 0..8 {
    share(grid, flows, cell, direction, source => Int(awaited[source] != passed_on)) == 0
  } by {
    tributary = cell - grid.offset(direction)
    if 0 <= tributary < grid.size and flows[tributary] == direction {
      every_count_is_passed_on(grid, flows, ranks, awaited, counts, tributary)
    }
  }
}

proof fn tributaries_are_neighbors(grid: Grid, flows: [u8], counts: [u32], cell: Int, size: Int) {
  require flows.size == grid.size, counts.size == grid.size, 0 <= size <= grid.size

  claim range_list(0, size).sum(source => {
    if flows[source] < 8 and source + grid.offset(flows[source]) == cell {
      counts[source]
    } else {
      0
    }
  }) == inflow(grid, flows, cell, source => if source < size { counts[source] } else { 0 })

  if size > 0 {
    tributaries_are_neighbors(grid, flows, counts, cell, size - 1)
  }
}

// Returns the cell at which the directions end.
spec fn mouth(grid: Grid, flows: [u8], ranks: Ranks, cell: Int) -> Int {
  require is_loop_free(grid, flows, ranks), 0 <= cell < grid.size
  decreases ranks.of[cell]

  if flows[cell] < 8 { mouth(grid, flows, ranks, cell + grid.offset(flows[cell])) } else { cell }
}

// Says that no outlet is wrong, and that only cells from `done` on may still lack theirs.
spec fn has_true_outlets(grid: Grid, flows: [u8], ranks: Ranks, outlets: [u32], done: Int) -> Bool {
  is_loop_free(grid, flows, ranks) and outlets.size == grid.size and every cell, outlet in outlets {
    if outlet == no_outlet {
      flows[cell] == no_flow or (flows[cell] < 8 and cell >= done)
    } else {
      flows[cell] != no_flow and outlet == mouth(grid, flows, ranks, cell)
    }
  }
}
