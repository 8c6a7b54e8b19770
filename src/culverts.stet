// The pipes that carry water under the ground, and how to find those at a cell.

import bitset { BitSet }
import ./grid { Cell }

// A pipe that runs one way between two cells, at any distance. Each is row * width + column.
pub data Culvert { inlet: u32, exit: u32 }

// A terrain's culverts, each of them once.
pub type Culverts {
  exits: Map<u32, u32>,
  // The cells at which a culvert starts or ends. Few do, so this saves nearly every search.
  ends: BitSet,
}
  claim every inlet, exit in @exits { @ends.has(inlet) and @ends.has(exit) }

// `exits` has the exit of each inlet.
pub fn Culverts.new(take exits: Map<u32, u32>) -> Culverts {
  claim every cell: Cell { result.exit_of(cell) == (old exits).get(u32(cell)) }

  var ends = BitSet.new()
  for inlet, exit in exits {
    ends.add(inlet)
    ends.add(exit)
  }

  Culverts { exits, ends }
}

// Returns the exit of the culvert whose inlet is this cell, if there is one.
pub inline fn Culverts.exit_of(self, cell: Cell) -> u32? {
  if @ends.has(cell) { @exits.get(u32(cell)) } else { none }
}
