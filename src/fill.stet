// Raises each hollow to its spill level.
//
// This is Priority-Flood (Barnes, Lehman and Mulla, 2014). Water rises from the edges and sinks,
// and a cell is settled at the level at which the water first gets to it. As in Zhou, Sun and Fu
// (2016), ground that slopes up from a settled cell is settled at once, so that few cells go in the
// heap.

import ./grid { Cell, Grid, directions }
import ./terrain { Land }

// A settled cell that holds the water back from lower ground until it has risen to the cell's
// level. `key` is that level's ordered bits, which the heap compares faster than a float.
data Dam { key: u32, cell: u32 }

type Flood {
  grid: Grid,
  is_settled: List<Bool>,
  water: F32 = -F32.infinity(),
  // The settled cells whose neighbors haven't been looked at yet.
  front: Deque<u32> = Deque(),
  // Cells that were above unsettled ground when they were looked at. Most of that ground is soon
  // reached from below, so they only become dams if it's still unsettled when the front is empty.
  ridges: List<u32> = [],
  dams: Heap<Dam> = Heap(),
}

pub fn fill_hollows(land: Land, edit filled: [F32]) {
  require filled.size == land.grid.size

  filled.copy_from(land.elevations)
  var flood = Flood { grid: land.grid, is_settled: land.kinds.map(kind => kind is not :inland) }
  for cell, kind in land.kinds {
    if kind is :edge | :sink { flood.front.push_back(u32(cell)) }
  }

  loop {
    while flood.front.pop_front() is some(cell) { flood.spread_from(cell, edit filled) }
    flood.build_dams(filled)
    dam = flood.dams.pop(is_lower) else break
    flood.water = filled[dam.cell]
    flood.spread_from(dam.cell, edit filled)
  }
}

// Settles the neighbors that are no lower than the cell, and the others too if it's under water.
fn Flood.spread_from(edit self, cell: Cell, edit filled: [F32]) {
  level = filled[cell]
  var is_ridge = false
  for direction in directions {
    neighbor = @grid.step(cell, direction)
    if not @is_waiting(neighbor) { continue }

    if filled[neighbor] < level {
      if level > @water {
        is_ridge = true
        continue
      }

      filled[neighbor] = level
    }

    @is_settled[neighbor] = true
    @front.push_back(u32(neighbor))
  }

  if is_ridge { @ridges.push(u32(cell)) }
}

fn Flood.build_dams(edit self, filled: [F32]) {
  while @ridges.pop() is some(cell) {
    if directions.any(direction => @is_waiting(@grid.step(cell, direction))) {
      @dams.push(Dam { key: filled[cell].ordered_bits(), cell }, is_lower)
    }
  }
}

// A step across the border lands out of range or on the opposite border, which is settled from the
// start. So a step that lands on a waiting cell always leads to a true neighbor.
fn Flood.is_waiting(self, place: Int) -> Bool { @is_settled.get(place) == false }

fn is_lower(a: Dam, b: Dam) -> Bool { a.key < b.key }
