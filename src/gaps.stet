// Finds the gaps that water can be sent round.

import ./culverts { Culverts }
import ./grid { Cell, Grid, directions }
import ./terrain { Kind }

// A gap is open if it reaches the border. Land is open if ground and culverts lead from it to the
// border, an open gap or a sink.
type Search {
  is_open: List<Bool>,
  // The open cells that the sweep has passed, and whose neighbors haven't been looked at yet.
  front: Deque<u32> = Deque(),
}

// Turns each edge cell that's only beside inland gaps into a rim. An island that's cut off keeps
// its edges, since its water would otherwise have no outlet.
pub fn mark_rims(grid: Grid, culverts: Culverts, edit kinds: [Kind]) {
  require kinds.size == grid.size

  search = find_open_cells(grid, culverts, kinds)
  for cell in 0..grid.size {
    if kinds[cell] is not :edge or grid.is_on_border(cell) { continue }

    is_on_coast = directions.any(direction => {
      neighbor = grid.step(cell, direction)
      kinds[neighbor] is :missing and search.is_open[neighbor]
    })

    if search.is_open[cell] and not is_on_coast { kinds[cell] = :rim }
  }
}

// Spreads from the border and the sinks, against the way that water drains. It passes from a gap to
// the land beside it, but never from land to a gap.
fn find_open_cells(grid: Grid, culverts: Culverts, kinds: [Kind]) -> Search {
  require kinds.size == grid.size

  var search = Search {
    is_open: List.filled_by(grid.size, cell => kinds[cell] is :sink or grid.is_on_border(cell)),
  }

  // On a large grid, sweeping the rows in order is over twice as fast as a queue alone.
  for swept in 0..grid.size {
    if not search.is_open[swept] { continue }

    search.front.push_back(u32(swept))
    while search.front.pop_front() is some(cell) {
      search.spread_from(grid, culverts, kinds, cell, swept)
    }
  }

  search
}

inline fn Search.spread_from(
  edit self,
  grid: Grid,
  culverts: Culverts,
  kinds: [Kind],
  cell: Cell,
  swept: Cell,
) {
  // A step across the border lands out of range or on the opposite border, which is already open.
  for direction in directions {
    neighbor = grid.step(cell, direction)
    if @is_open.get(neighbor) == false
        and (kinds[cell] is :missing or kinds[neighbor] is not :missing) {
      @open(neighbor, swept)
    }
  }

  for culvert in culverts.ending_at(cell) {
    if not @is_open[culvert.inlet] { @open(culvert.inlet, swept) }
  }
}

inline fn Search.open(edit self, cell: Cell, swept: Cell) {
  @is_open[cell] = true
  if cell < swept { @front.push_back(u32(cell)) }
}
