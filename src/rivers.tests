// `stet test` prints two "MAY NOT TERMINATE" notes for this file, which are expected. It runs each
// test again with its flows damaged, and some of those run in a loop, which `find_outlets` follows
// forever. That breaks its `proved require` of `is_loop_free`, which a test isn't made to meet.
// `drain` is proved to meet it, and to end, so no job can give it such flows.

import ./flows { into_sink, off_edge }
import ./grid { east, north, northwest, south, west }

const two_basins = [
  south,
  no_flow,
  south,
  west,
  off_edge,
  west,
  into_sink,
  north,
  north,
  north,
  northwest,
  north,
]

// Only proofs read the ranks.
fn no_ranks() -> ProofOnly<Ranks> { proof_only(Ranks { of: [] }) }

fn no_culverts() -> Culverts { Culverts([]) }

fn counts_of(grid: Grid, culverts: Culverts, flows: [u8]) -> List<u32> {
  var counts = List.filled(grid.size, u32(99)), awaited = List.filled(grid.size, u32(99))
  count_upstream(grid, culverts, flows, no_ranks(), edit counts, edit awaited)
  counts
}

test "a count includes the cell itself, and all of its tributaries" {
  counts = counts_of(Grid { width: 4, size: 12 }, no_culverts(), two_basins)
  expect counts == [1, 0, 4, 3, 6, 3, 5, 2, 1, 1, 1, 1]
}

test "each cell gets the outlet of its own basin" {
  var outlets = List.filled(12, u32(99))
  find_outlets(Grid { width: 4, size: 12 }, no_culverts(), two_basins, no_ranks(), edit outlets)
  expect outlets == [4, no_outlet, 6, 6, 4, 4, 6, 6, 4, 4, 4, 6]
}

test "a long river is counted whichever way it runs" {
  size = 100_000
  (flow, mouth) = each((east, size - 1), (west, 0))
  flows = List.filled_by(size, cell => if cell == mouth { off_edge } else { flow })

  counts = counts_of(Grid { width: size, size }, no_culverts(), flows)
  var outlets = List.filled(size, u32(0))
  find_outlets(Grid { width: size, size }, no_culverts(), flows, no_ranks(), edit outlets)
  for cell in 0..size {
    expect counts[cell] == size - (cell - mouth).abs() and outlets[cell] == mouth
  }
}
