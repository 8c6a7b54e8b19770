// The pipes that carry water under the ground, and how to find those at a cell.

import bitset { BitSet }
import hint
import ./grid { Cell, max_cells }

// A pipe that runs one way between two cells, at any distance. Each is row * width + column.
pub data Culvert { inlet: u32, exit: u32 }

// A terrain's culverts, each of them once.
pub type Culverts {
  exits: Map<Cell, Cell>,
  // These are sorted by exit and then by inlet, so the order of the job's list can't change an
  // answer.
  by_exit: List<Culvert>,
  // The cells at which a culvert starts or ends. Few do, so this saves nearly every search.
  ends: BitSet,
}
  claim every inlet, exit in @exits { @ends.has(inlet) and @ends.has(exit) }
  claim every culvert in @by_exit {
    culvert.inlet < max_cells and @exits.get(culvert.inlet) == culvert.exit
  }
  claim every inlet, exit in @exits {
    any culvert in @by_exit { culvert.inlet == inlet and culvert.exit == exit }
  }
  claim every later in 0..@by_exit.size {
    every earlier in 0..later { @by_exit[earlier].exit <= @by_exit[later].exit }
  }

// `exits` has the exit of each inlet.
pub fn Culverts.new(take exits: Map<Cell, Cell>) -> Culverts {
  claim every cell: Cell { result.exit_of(cell) == (old exits).get(cell) }

  var ends = BitSet.new()
  for inlet, exit in exits {
    ends.add(inlet)
    ends.add(exit)
  }

  var by_exit = exits.map((inlet, exit) => Culvert { inlet: u32(inlet), exit: u32(exit) })
  by_exit.sort_by(culvert => (culvert.exit, culvert.inlet))
  Culverts { exits, by_exit, ends }
}

// Returns the exit of the culvert whose inlet is this cell, if there is one.
pub inline fn Culverts.exit_of(self, cell: Cell) -> Cell? {
  if @ends.has(cell) { @find_exit(cell) } else { none }
}

// Returns the culverts whose exit is this cell.
pub inline fn Culverts.ending_at(self, cell: Cell) -> [Culvert] {
  claim every culvert in result {
    culvert.inlet < max_cells and @exit_of(culvert.inlet) == cell
  }

  claim every inlet: Cell {
    if @exit_of(inlet) == cell {
      any culvert in result { culvert.inlet == inlet }
    }
  }

  if @ends.has(cell) { @find_ending_at(cell) } else { [] }
}

// The two searches stay out of line, since the loops that visit every cell seldom need them.
fn Culverts.find_exit(self, cell: Cell) -> Cell? {
  hint.no_inline()
  @exits.get(cell)
}

fn Culverts.find_ending_at(self, cell: Cell) -> [Culvert] {
  hint.no_inline()
  rest = @by_exit[@by_exit.partition_point(culvert => culvert.exit < cell)..]
  rest[..rest.partition_point(culvert => culvert.exit == cell)]
}
