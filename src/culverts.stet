// The pipes that carry water under the ground, and how to find those at a cell.

import bitset { BitSet }
import ./grid { Cell, max_cells }

// A pipe that runs one way between two cells, at any distance. Each is row * width + column.
pub data Culvert { inlet: u32, exit: u32 }

// A terrain's culverts, in two sorted lists. A hash map would ask the system for a random seed,
// which can fail.
pub type Culverts {
  by_inlet: List<Culvert>,
  // Those that share an exit are sorted by inlet, so the job's order can't change an answer.
  by_exit: List<Culvert>,
  // The cells at which a culvert starts or ends. Few do, so this saves nearly every search.
  ends: BitSet,
}
  claim are_consistent(@by_inlet)
  claim every culvert in @by_inlet { @ends.has(culvert.inlet) and @ends.has(culvert.exit) }
  claim every culvert in @by_inlet { @by_exit.has(culvert) }
  claim every culvert in @by_exit { @by_inlet.has(culvert) }
  claim every later in 0..@by_inlet.size {
    every earlier in 0..later { @by_inlet[earlier].inlet <= @by_inlet[later].inlet }
  }
  claim every later in 0..@by_exit.size {
    every earlier in 0..later { @by_exit[earlier].exit <= @by_exit[later].exit }
  }

// Says that each end could be a cell, and that no inlet has two exits.
pub spec fn are_consistent(culverts: [Culvert]) -> Bool {
  every culvert in culverts {
    max(culvert.inlet, culvert.exit) < max_cells
      and every other in culverts { other.inlet != culvert.inlet or other.exit == culvert.exit }
  }
}

pub spec fn Culverts.has(self, inlet: Int, exit: Int) -> Bool {
  any culvert in @by_inlet { culvert.inlet == inlet and culvert.exit == exit }
}

pub fn Culverts.new(listed: [Culvert]) -> Culverts {
  proved require are_consistent(listed)

  claim every culvert in listed { result.exit_of(culvert.inlet) == culvert.exit }
  claim every cell: Cell {
    result.exit_of(cell) is none or any culvert in listed { culvert.inlet == cell }
  }

  var ends = BitSet.new()
  for done, culvert in listed {
    invariant every earlier in 0..done {
      ends.has(listed[earlier].inlet) and ends.has(listed[earlier].exit)
    }

    ends.add(culvert.inlet)
    ends.add(culvert.exit)
  }

  Culverts {
    by_inlet: listed.sorted_by(culvert => culvert.inlet),
    by_exit: listed.sorted_by(culvert => (culvert.exit, culvert.inlet)),
    ends,
  }
}

// Returns the exit of the culvert whose inlet is this cell, if there is one.
pub inline fn Culverts.exit_of(self, cell: Cell) -> Cell? {
  if @ends.has(cell) { @find_exit(cell) } else { none }
}

// Returns the culverts whose exit is this cell.
pub inline fn Culverts.ending_at(self, cell: Cell) -> [Culvert] {
  claim every culvert in result {
    culvert.inlet < max_cells and @exit_of(culvert.inlet) == cell
  }

  claim every inlet: Cell {
    if @exit_of(inlet) == cell {
      any culvert in result { culvert.inlet == inlet }
    }
  }

  if @ends.has(cell) { @find_ending_at(cell) } else { [] }
}

// The loops that visit every cell seldom get as far as these two searches.
fn Culverts.find_exit(self, cell: Cell) -> Cell? {
  claim never panics
  claim if result is some(exit) { @has(cell, exit) }
  claim every culvert in @by_inlet { culvert.inlet != cell or result == culvert.exit }

  culvert = try @by_inlet.get(@by_inlet.partition_point(other => other.inlet < cell))
  if culvert.inlet == cell { culvert.exit } else { none }
}

fn Culverts.find_ending_at(self, cell: Cell) -> [Culvert] {
  rest = @by_exit[@by_exit.partition_point(culvert => culvert.exit < cell)..]
  rest[..rest.partition_point(culvert => culvert.exit == cell)]
}

// For each culvert, returns the place of the first in the list that has the same inlet.
pub fn firsts_at_inlets(listed: [Culvert]) -> List<Size> {
  claim never panics
  claim result.size == listed.size
  claim every index, first in result {
    first <= index
      and listed[first].inlet == listed[index].inlet
      and every earlier in 0..first { listed[earlier].inlet != listed[index].inlet }
  }

  var places = List.filled_by(listed.size, index => (listed[index].inlet, Size(index)))
  places.sort()
  listed.map(culvert => places[places.partition_point(place => place.0 < culvert.inlet)].1)
}
