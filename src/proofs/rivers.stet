part of rivers

// The counts that haven't been passed on. Passing one on doesn't change their sum.
spec fn held(awaited: [u32], counts: [u32]) -> List<Int> {
  range_list(0, counts.size)
    .map(cell => if awaited.get(cell) == passed_on { 0 } else { counts[cell] })
}

spec fn is_ready(flows: [u8], awaited: [u32], cell: Int) -> Bool {
  awaited[cell] == 0 and leads_on(flows[cell])
}

spec fn pending(awaited: [u32], cell: Int) -> Int { Int(awaited.get(cell) != passed_on) }

spec fn passed(awaited: [u32], counts: [u32], cell: Int) -> Int {
  if awaited.get(cell) == passed_on { counts.get(cell) else 0 } else { 0 }
}

spec fn to_come(grid: Grid, culverts: Culverts, flows: [u8], awaited: [u32], cell: Int) -> Int {
  inflow(grid, culverts, flows, cell, source => pending(awaited, source))
}

spec fn received(
  grid: Grid,
  culverts: Culverts,
  flows: [u8],
  awaited: [u32],
  counts: [u32],
  cell: Int,
) -> Int {
  inflow(grid, culverts, flows, cell, source => passed(awaited, counts, source))
}

// Says that each cell has the counts that were passed to it, and knows how many are still to come.
spec fn is_tallied(
  grid: Grid,
  culverts: Culverts,
  flows: [u8],
  awaited: [u32],
  counts: [u32],
) -> Bool {
  flows.size == grid.size
    and awaited.size == grid.size
    and counts.size == grid.size
    and held(awaited, counts).sum()
      == range_list(0, grid.size).count(cell => flows[cell] != no_flow)
    and every cell in 0..grid.size {
      is_cell_tallied(grid, culverts, flows, awaited, counts, cell)
    }
}

spec fn is_cell_tallied(
  grid: Grid,
  culverts: Culverts,
  flows: [u8],
  awaited: [u32],
  counts: [u32],
  cell: Int,
) -> Bool {
  counts[cell]
      == Int(flows[cell] != no_flow) + received(grid, culverts, flows, awaited, counts, cell)
    and if awaited[cell] == passed_on {
      leads_on(flows[cell]) and to_come(grid, culverts, flows, awaited, cell) == 0
    } else {
      awaited[cell] == to_come(grid, culverts, flows, awaited, cell)
    }
}

proof fn inflow_differs_at(
  grid: Grid,
  culverts: Culverts,
  flows: [u8],
  cell: Int,
  source: Int,
  before: fn(Int) -> Int,
  after: fn(Int) -> Int,
) {
  require flows.size == grid.size, 0 <= source < flows.size
  require every other in 0..flows.size { other == source or before(other) == after(other) }

  spec is_tributary =
    (downstream(grid, culverts, source, flows[source]) is some(next) and next == cell)
  spec change = if is_tributary { after(source) - before(source) } else { 0 }

  claim inflow(grid, culverts, flows, cell, after)
    == inflow(grid, culverts, flows, cell, before) + change

  sum_differs_at(
    range_list(0, grid.size),
    source,
    other => share(grid, culverts, flows, cell, other, before),
    other => share(grid, culverts, flows, cell, other, after),
  )
}

proof fn inflows_agree(
  grid: Grid,
  culverts: Culverts,
  flows: [u8],
  cell: Int,
  first: fn(Int) -> Int,
  second: fn(Int) -> Int,
) {
  require flows.size == grid.size
  require every source in 0..grid.size {
    share(grid, culverts, flows, cell, source, first)
      == share(grid, culverts, flows, cell, source, second)
  }

  claim inflow(grid, culverts, flows, cell, first) == inflow(grid, culverts, flows, cell, second)
}

proof fn inflow_is_made_of_shares(
  grid: Grid,
  culverts: Culverts,
  flows: [u8],
  cell: Int,
  amount: fn(Int) -> Int,
) {
  require flows.size == grid.size, every source in 0..grid.size { amount(source) >= 0 }

  claim inflow(grid, culverts, flows, cell, amount) >= 0
  claim (inflow(grid, culverts, flows, cell, amount) == 0)
    == every source in 0..grid.size { share(grid, culverts, flows, cell, source, amount) == 0 }
}

proof fn each_source_adds_one(grid: Grid, culverts: Culverts, flows: [u8], source: Int) {
  require flows.size == grid.size, 0 <= source < grid.size

  claim every cell in 0..grid.size {
    inflow(grid, culverts, flows, cell, other => Int(other < source + 1))
      == inflow(grid, culverts, flows, cell, other => Int(other < source))
        + Int((downstream(grid, culverts, source, flows[source]) is some(next) and next == cell))
  } by {
    inflow_differs_at(
      grid,
      culverts,
      flows,
      cell,
      source,
      other => Int(other < source),
      other => Int(other < source + 1),
    )
  }
}

proof fn nothing_is_passed_yet(
  grid: Grid,
  culverts: Culverts,
  flows: [u8],
  awaited: [u32],
  counts: [u32],
  cell: Int,
) {
  require flows.size == grid.size, awaited.size == grid.size, counts.size == grid.size
  require every number in awaited { number != passed_on }
  require 0 <= cell < grid.size, counts[cell] == Int(flows[cell] != no_flow)
  require awaited[cell] == inflow(grid, culverts, flows, cell, source => Int(source < grid.size))

  claim is_cell_tallied(grid, culverts, flows, awaited, counts, cell)

  inflow_is_made_of_shares(grid, culverts, flows, cell, source => passed(awaited, counts, source))
  inflows_agree(
    grid,
    culverts,
    flows,
    cell,
    source => Int(source < grid.size),
    source => pending(awaited, source),
  )
}

proof fn passing_keeps_the_tally(
  grid: Grid,
  culverts: Culverts,
  flows: [u8],
  awaited: [u32],
  counts: [u32],
  cell: Int,
  next: Int,
) {
  require is_tallied(grid, culverts, flows, awaited, counts),
    0 <= cell < grid.size,
    is_ready(flows, awaited, cell)
  require downstream(grid, culverts, cell, flows[cell]) == next, 0 <= next < grid.size

  claim next != cell and 0 < awaited[next] < passed_on and counts[next] + counts[cell] <= max_cells
  claim is_tallied(
    grid,
    culverts,
    flows,
    awaited.with_item_at(cell, passed_on).with_item_at(next, awaited[next] - 1),
    counts.with_item_at(next, counts[next] + counts[cell]),
  )

  prove 0 < to_come(grid, culverts, flows, awaited, next) by {
    inflow_is_made_of_shares(grid, culverts, flows, next, source => pending(awaited, source))
  }

  prove is_cell_tallied(grid, culverts, flows, awaited, counts, cell)
    and is_cell_tallied(grid, culverts, flows, awaited, counts, next)

  // The two counts are part of a sum that's at most the grid's size.
  others = held(awaited, counts).with_item_at(cell, 0)
  sum_bounds(others.without(next), count => count, 0, max_cells)

  new_awaited: [u32] = awaited.with_item_at(cell, passed_on).with_item_at(next, awaited[next] - 1)
  new_counts: [u32] = counts.with_item_at(next, counts[next] + counts[cell])
  prove held(new_awaited, new_counts) == others.with_item_at(next, new_counts[next])
  prove every other in 0..grid.size {
    is_cell_tallied(grid, culverts, flows, new_awaited, new_counts, other)
  } by {
    prove to_come(grid, culverts, flows, new_awaited, other)
        == to_come(grid, culverts, flows, awaited, other) - Int(other == next) by {
      inflow_differs_at(
        grid,
        culverts,
        flows,
        other,
        cell,
        source => pending(awaited, source),
        source => pending(new_awaited, source),
      )
    }

    prove received(grid, culverts, flows, new_awaited, new_counts, other)
        == received(grid, culverts, flows, awaited, counts, other)
          + if other == next { counts[cell] } else { 0 } by {
      inflow_differs_at(
        grid,
        culverts,
        flows,
        other,
        cell,
        source => passed(awaited, counts, source),
        source => passed(new_awaited, new_counts, source),
      )
    }
  }
}

proof fn outlets_hold_the_rest(grid: Grid, flows: [u8], awaited: [u32], counts: [u32], size: Int) {
  require flows.size == grid.size,
    awaited.size == grid.size,
    counts.size == grid.size,
    0 <= size <= grid.size
  require every cell, flow in flows { leads_on(flow) == (awaited[cell] == passed_on) }
  require every cell, flow in flows { flow != no_flow or counts[cell] == 0 }

  claim held(awaited, counts)[..size].sum()
    == range_list(0, size).sum(cell => if is_outlet(flows[cell]) { counts[cell] } else { 0 })

  if size > 0 {
    outlets_hold_the_rest(grid, flows, awaited, counts, size - 1)
  }
}

proof fn each_valid_cell_holds_one(
  grid: Grid,
  flows: [u8],
  awaited: [u32],
  counts: [u32],
  size: Int,
) {
  require flows.size == grid.size,
    awaited.size == grid.size,
    counts.size == grid.size,
    0 <= size <= grid.size
  require every cell in 0..grid.size {
    awaited[cell] != passed_on and counts[cell] == Int(flows[cell] != no_flow)
  }

  claim held(awaited, counts)[..size].sum()
    == range_list(0, size).count(cell => flows[cell] != no_flow)

  if size > 0 {
    each_valid_cell_holds_one(grid, flows, awaited, counts, size - 1)
  }
}

// A cell that still waited would have a tributary that did too, and so on without end.
proof fn every_count_is_passed_on(
  grid: Grid,
  culverts: Culverts,
  flows: [u8],
  ranks: Ranks,
  awaited: [u32],
  counts: [u32],
  cell: Int,
) {
  require is_loop_free(grid, culverts, flows, ranks)
    and is_tallied(grid, culverts, flows, awaited, counts)
  require every other in 0..grid.size { not is_ready(flows, awaited, other) }
  require 0 <= cell < grid.size
  decreases (1 << 64) - ranks.of[cell]

  claim leads_on(flows[cell]) == (awaited[cell] == passed_on)

  prove every source in 0..grid.size {
    if downstream(grid, culverts, source, flows[source]) is some(next) and next == cell {
      awaited[source] == passed_on
    }
  } by {
    every_count_is_passed_on(grid, culverts, flows, ranks, awaited, counts, source)
  }

  inflow_is_made_of_shares(grid, culverts, flows, cell, source => pending(awaited, source))
}

// Returns the cell at which the directions end.
spec fn mouth(grid: Grid, culverts: Culverts, flows: [u8], ranks: Ranks, cell: Int) -> Int {
  require is_loop_free(grid, culverts, flows, ranks), 0 <= cell < grid.size
  decreases ranks.of[cell]

  next = downstream(grid, culverts, cell, flows[cell]) else return cell
  mouth(grid, culverts, flows, ranks, next)
}

// Says that no outlet is wrong, and that only cells from `done` on may still lack theirs.
spec fn has_true_outlets(
  grid: Grid,
  culverts: Culverts,
  flows: [u8],
  ranks: Ranks,
  outlets: [u32],
  done: Int,
) -> Bool {
  is_loop_free(grid, culverts, flows, ranks)
    and outlets.size == grid.size
    and every cell, outlet in outlets {
      if outlet == no_outlet {
        flows[cell] == no_flow or (leads_on(flows[cell]) and cell >= done)
      } else {
        flows[cell] != no_flow and outlet == mouth(grid, culverts, flows, ranks, cell)
      }
    }
}
