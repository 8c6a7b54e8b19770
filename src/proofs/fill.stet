part of fill

// What's true of the flood between any two of its steps.
spec fn Flood.is_sound(self, land: Land, filled: [F32]) -> Bool {
  @has_true_levels(land, filled)
    and @has_true_order(land, filled)
    and @has_true_queues(land, filled)
}

// A cell is only raised once it's settled, to no higher than the water, its settled neighbors or
// its settled exit.
spec fn Flood.has_true_levels(self, land: Land, filled: [F32]) -> Bool {
  filled.size == land.grid.size
    and @is_settled.size == land.grid.size
    and not @water.is_nan()
    and every cell, kind in land.kinds { kind is :inland | :rim or @is_settled[cell] }
    and every cell, kind in land.kinds {
      identical(filled[cell], land.elevations[cell])
        or (kind is :inland | :rim
          and @is_settled[cell]
          and filled[cell].is_finite()
          and land.elevations[cell] < filled[cell] <= @water
          and every direction in 0..8 {
            next = cell + land.grid.offset(direction)
            if @is_settled[next] and land.kinds[next] is not :missing {
              filled[cell] <= filled[next]
            }
          }
          and if land.culverts.exit_of(cell) is some(exit) and @is_settled[exit] {
            filled[cell] <= filled[exit]
          })
    }
}

// Each settled inland cell or rim has a way down to a valid cell that was settled before it.
spec fn Flood.has_true_order(self, land: Land, filled: [F32]) -> Bool {
  filled.size == land.grid.size
    and @is_settled.size == land.grid.size
    and @order.of.size == land.grid.size
    and every place in @order.of { place >= 0 }
    and every cell, kind in land.kinds {
      if kind is :inland | :rim and @is_settled[cell] {
        (land.culverts.exit_of(cell) is some(exit)
            and @is_settled[exit]
            and is_way_down(filled, @order, cell, exit))
          or any direction in 0..8 {
            next = cell + land.grid.offset(direction)
            @is_settled[next]
              and land.kinds[next] is not :missing
              and is_way_down(filled, @order, cell, next)
          }
      }
    }
}

spec fn Flood.has_true_queues(self, land: Land, filled: [F32]) -> Bool {
  every cell in @front.items() { @is_shore(land, filled, cell) }
    and every cell in @ridges { @is_shore(land, filled, cell) }
    and every dam in @dams.items() {
      @is_shore(land, filled, dam.cell) and dam.key == filled[dam.cell].ordered_bits()
    }
    and is_heap(@dams.items(), is_lower)
}

// Says that a cell is valid and settled, and isn't below the water.
spec fn Flood.is_shore(self, land: Land, filled: [F32], cell: Int) -> Bool {
  0 <= cell < land.grid.size
    and filled.size == land.grid.size
    and @is_settled.size == land.grid.size
    and land.kinds[cell] is not :missing
    and @is_settled[cell]
    and filled[cell] >= @water
}

spec fn Flood.is_queued(self, cell: Int) -> Bool {
  any queued in @front.items() { queued == cell }
    or any ridge in @ridges { ridge == cell }
    or any dam in @dams.items() { dam.cell == cell }
}

// Says that each settled valid cell with a waiting neighbor or inlet is queued, apart from any
// that's being looked at.
spec fn Flood.is_fenced(self, land: Land, apart_from: Int?) -> Bool {
  @is_settled.size == land.grid.size and every cell, is_settled in @is_settled {
    if is_settled
        and cell != apart_from
        and land.kinds[cell] is not :missing
        and @leads_to_waiting(land, cell) {
      @is_queued(cell)
    }
  }
}

spec fn Flood.leads_to_waiting(self, land: Land, cell: Int) -> Bool {
  any direction in 0..8 { @is_settled.get(cell + land.grid.offset(direction)) == false }
    or any inlet in 0..land.grid.size {
      land.culverts.exit_of(inlet) == cell and @is_settled.get(inlet) == false
    }
}

// A cell only moves on, from waiting to the front, the ridges and the dams.
spec fn Flood.work_left(self) -> Int {
  4 * @is_settled.count(is_settled => not is_settled)
    + 3 * @front.size
    + 2 * @ridges.size
    + @dams.size
}

// The earliest waiting cell in the land's order would have a settled neighbor or exit, which would
// be queued.
proof fn nothing_is_left(flood: Flood, land: Land, filled: [F32], cell: Int) {
  require flood.is_sound(land, filled) and flood.is_fenced(land, apart_from: none)
  require flood.front.size == 0, flood.ridges.size == 0, flood.dams.size == 0
  require has_ways_out(land.grid, land.culverts, land.kinds, land.order)
  require 0 <= cell < land.grid.size
  decreases land.order.of[cell]

  claim flood.is_settled[cell]

  if land.kinds[cell] is not :inland | :rim { return }

  if land.culverts.exit_of(cell) is some(exit) and land.order.of[exit] < land.order.of[cell] {
    nothing_is_left(flood, land, filled, exit)
    return
  }

  prove every direction in 0..8 {
    next = cell + land.grid.offset(direction)
    if land.kinds[next] is not :missing and land.order.of[next] < land.order.of[cell] {
      flood.is_settled[cell]
    }
  } by {
    next = cell + land.grid.offset(direction)
    if land.kinds[next] is not :missing and land.order.of[next] < land.order.of[cell] {
      nothing_is_left(flood, land, filled, next)
      prove next + land.grid.offset(opposite(direction)) == cell
    }
  }
}
