// Raises each hollow to its spill level.
//
// This is Priority-Flood (Barnes, Lehman and Mulla, 2014). Water rises from the edges and sinks,
// and a cell is settled at the level at which the water first gets to it. As in Zhou, Sun and Fu
// (2016), ground that slopes up from a settled cell is settled at once, so that few cells go in the
// heap.
//
// The flood runs against the way that water drains, so it goes through a culvert from the exit to
// the inlet.

part proofs/fill

import ./grid { Cell, VisitOrder, directions, opposite }
import ./terrain { Land, has_ways_out }

// A settled cell that holds the water back from lower ground until it has risen to the cell's
// level. `key` is that level's ordered bits, which the heap compares faster than a float.
data Dam { key: u32, cell: u32 }

type Flood {
  is_settled: List<Bool>,
  water: F32 = -F32.infinity(),
  // The settled cells whose neighbors haven't been looked at yet.
  front: Deque<u32> = Deque(),
  // Cells that were above unsettled ground when they were looked at. Most of that ground is soon
  // reached from below, so they only become dams if it's still unsettled when the front is empty.
  ridges: List<u32> = [],
  dams: Heap<Dam> = Heap(),
  order: ProofOnly<VisitOrder>,
}

// Says that each inland cell or rim has a valid neighbor or an exit that's no higher, and that the
// flood got to first.
pub spec fn has_no_hollows(land: Land, filled: [F32], order: VisitOrder) -> Bool {
  filled.size == land.grid.size
    and order.of.size == land.grid.size
    and every cell, kind in land.kinds {
      order.of[cell] >= 0 and if kind is :inland | :rim { has_way_down(land, filled, order, cell) }
    }
}

pub spec fn has_way_down(land: Land, filled: [F32], order: VisitOrder, cell: Cell) -> Bool {
  (land.culverts.exit_of(cell) is some(exit) and is_way_down(filled, order, cell, exit))
    or any direction in 0..8 {
      next = cell + land.grid.offset(direction)
      is_way_down(filled, order, cell, next) and land.kinds[next] is not :missing
    }
}

pub spec fn is_way_down(filled: [F32], order: VisitOrder, cell: Int, next: Int) -> Bool {
  0 <= cell < filled.size
    and 0 <= next < filled.size
    and order.of.size == filled.size
    and filled[next] <= filled[cell]
    and order.of[next] < order.of[cell]
}

// Says that only inland cells and rims are raised, and none above a valid neighbor or its exit.
pub spec fn is_least_raised(land: Land, filled: [F32]) -> Bool {
  filled.size == land.grid.size and every cell, kind in land.kinds {
    identical(filled[cell], land.elevations[cell])
      or (kind is :inland | :rim
        and filled[cell].is_finite()
        and filled[cell] > land.elevations[cell]
        and every direction in 0..8 {
          next = cell + land.grid.offset(direction)
          land.kinds[next] is :missing or filled[cell] <= filled[next]
        }
        and if land.culverts.exit_of(cell) is some(exit) { filled[cell] <= filled[exit] })
  }
}

// Writes each cell's spill level to `filled`. The result is for proofs, and shows that it all
// drains.
pub fn fill_hollows(land: Land, edit filled: [F32]) -> ignorable ProofOnly<VisitOrder> {
  require filled.size == land.grid.size
  proved require has_ways_out(land.grid, land.culverts, land.kinds, land.order)

  claim is_least_raised(land, filled) and has_no_hollows(land, filled, result)

  filled.copy_from(land.elevations)
  var flood = Flood.new(land)
  loop {
    // Every way from a settled cell to a waiting one starts at a queued cell that's not under
    // water. So a cell that's raised to the water's level has no lower way out.
    invariant flood.is_sound(land, filled) and flood.is_fenced(land, apart_from: none)
    decreases flood.work_left()

    flood.empty_front(land, edit filled)
    flood.build_dams(land, filled)
    cell = flood.rise(land, filled) else break
    flood.spread_from(land, cell, edit filled)
  }

  prove every cell in 0..filled.size { flood.is_settled[cell] } by {
    nothing_is_left(flood, land, filled, cell)
  }

  flood.order
}

fn Flood.new(land: Land) -> Flood {
  claim result.is_sound(land, land.elevations) and result.is_fenced(land, apart_from: none)

  var front = Deque<u32>()
  for cell, kind in land.kinds {
    invariant every queued in front.items() {
      queued < cell and land.kinds[queued] is :edge | :sink
    }

    invariant every other in 0..cell {
      if land.kinds[other] is :edge | :sink { front.items().has(u32(other)) }
    }

    if kind is :edge | :sink { front.push_back(u32(cell)) }
  }

  Flood {
    is_settled: land.kinds.map(kind => kind is not :inland | :rim),
    front,
    order: proof_only(VisitOrder { of: land.kinds.map(_ => 0) }),
  }
}

fn Flood.empty_front(edit self, land: Land, edit filled: [F32]) {
  proved require @is_sound(land, filled) and @is_fenced(land, apart_from: none)

  claim @is_sound(land, filled) and @is_fenced(land, apart_from: none)
  claim @front.size == 0 and @work_left() <= (old self).work_left()

  while @front.pop_front() is some(cell) {
    invariant @is_sound(land, filled) and @is_fenced(land, apart_from: none)
    decreases @work_left()

    @spread_from(land, cell, edit filled)
  }
}

// Settles the neighbors and inlets that are no lower than the cell, and the others too if it's
// under water.
inline fn Flood.spread_from(edit self, land: Land, cell: Cell, edit filled: [F32]) {
  proved require @is_sound(land, filled)
    and @is_fenced(land, apart_from: cell)
    and @is_shore(land, filled, cell)

  claim @is_sound(land, filled) and @is_fenced(land, apart_from: none)
  claim @work_left() <= (old self).work_left() + if (old filled)[cell] > old @water { 2 } else { 0 }

  level = filled[cell]
  var is_ridge = false
  for done, direction in directions {
    invariant identical(filled[cell], level) and identical(@water, old @water)
    invariant if is_ridge {
      level > @water
    } else {
      every way in 0..done { not @is_waiting(cell + land.grid.offset(way)) }
    }

    neighbor = land.grid.step(cell, direction)
    if not @is_waiting(neighbor) { continue }

    if filled[neighbor] < level and level > @water {
      is_ridge = true
    } else {
      @settle(land, neighbor, cell, edit filled)
    }
  }

  culverts = land.culverts.ending_at(cell)
  for done, culvert in culverts {
    invariant identical(filled[cell], level) and identical(@water, old @water)
    invariant @work_left() <= (old self).work_left()
    invariant if is_ridge {
      level > @water
    } else {
      every way in 0..8 { not @is_waiting(cell + land.grid.offset(way)) }
        and every earlier in 0..done { not @is_waiting(culverts[earlier].inlet) }
    }

    if not @is_waiting(culvert.inlet) { continue }

    if filled[culvert.inlet] < level and level > @water {
      is_ridge = true
    } else {
      @settle(land, culvert.inlet, cell, edit filled)
    }
  }

  if is_ridge { @ridges.push(u32(cell)) }
}

// Settles a cell that's been reached from `shore`, its neighbor or exit, and raises it to that
// one's level.
inline fn Flood.settle(edit self, land: Land, cell: Cell, shore: Cell, edit filled: [F32]) {
  proved require @is_sound(land, filled)
    and @is_fenced(land, apart_from: shore)
    and @is_shore(land, filled, shore)
  proved require @is_waiting(cell)
  proved require land.culverts.exit_of(cell) == shore
    or any way in 0..8 { cell + land.grid.offset(way) == shore }
  proved require filled[cell] >= filled[shore] or filled[shore] <= @water

  claim @is_sound(land, filled) and @is_fenced(land, apart_from: shore)
  claim identical(filled[shore], (old filled)[shore]) and identical(@water, old @water)
  claim @is_settled == (old @is_settled).with_item_at(cell, true)
  claim @work_left() < (old self).work_left()

  prove every way in 0..8 {
    other = cell + land.grid.offset(way)
    if @is_settled[other] and land.kinds[other] is not :missing { filled[other] >= @water }
  } by {
    prove cell + land.grid.offset(way) + land.grid.offset(opposite(way)) == cell
  }

  if filled[cell] < filled[shore] { filled[cell] = filled[shore] }
  @is_settled[cell] = true
  @front.push_back(u32(cell))
  @order = proof_only(VisitOrder { of: @order.of.with_item_at(cell, @order.of[shore] + 1) })
}

fn Flood.build_dams(edit self, land: Land, filled: [F32]) {
  proved require @is_sound(land, filled) and @is_fenced(land, apart_from: none)

  claim @is_sound(land, filled) and @is_fenced(land, apart_from: none)
  claim @front.size == old @front.size
    and @ridges.size == 0
    and @work_left() <= (old self).work_left()

  while @ridges.pop() is some(cell) {
    invariant @is_sound(land, filled) and @is_fenced(land, apart_from: none)

    if directions.any(direction => @is_waiting(land.grid.step(cell, direction)))
        or land.culverts.ending_at(cell).any(culvert => @is_waiting(culvert.inlet)) {
      @dams.push(Dam { key: filled[cell].ordered_bits(), cell }, is_lower)
    }
  }
}

// Raises the water to the lowest dam, and returns its cell.
fn Flood.rise(edit self, land: Land, filled: [F32]) -> Cell? {
  proved require @is_sound(land, filled) and @is_fenced(land, apart_from: none)
  proved require @front.size == 0 and @ridges.size == 0

  claim @is_sound(land, filled) and @is_fenced(land, apart_from: result)
  claim if result is some(cell) {
    @is_shore(land, filled, cell)
      and filled[cell] <= @water
      and @work_left() < (old self).work_left()
  } else {
    @front.size == 0 and @ridges.size == 0 and @dams.size == 0
  }

  dam = try @dams.pop(is_lower)
  @water = filled[dam.cell]
  dam.cell
}

// A step across the border lands out of range or on the opposite border, which is settled from the
// start. So a step that lands on a waiting cell always leads to a true neighbor.
fn Flood.is_waiting(self, place: Int) -> Bool { @is_settled.get(place) == false }

fn is_lower(a: Dam, b: Dam) -> Bool { a.key < b.key }
