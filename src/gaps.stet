// Finds the gaps that water can be sent round.

part proofs/gaps

import ./culverts { Culverts }
import ./grid { Cell, Grid, VisitOrder, directions, opposite }
import ./rules
import ./terrain { Kind, Terrain, has_way_out, has_ways_out, is_surrounded, joins_valid_cells }

// A gap is open if it reaches the border. Land is open if ground and culverts lead from it to the
// border, an open gap or a sink.
type Search {
  is_open: List<Bool>,
  // The open cells that the sweep has passed, and whose neighbors haven't been looked at yet.
  front: Deque<u32> = Deque(),
  order: ProofOnly<VisitOrder>,
}

// Says that these are a terrain's grid and culverts, and its kinds before any rim is marked.
pub spec fn is_laid_out(terrain: Terrain, grid: Grid, culverts: Culverts, kinds: [Kind]) -> Bool {
  grid.width == terrain.width
    and grid.size == terrain.width * terrain.height
    and grid.size == terrain.elevations.size
    and kinds.size == grid.size
    and joins_valid_cells(culverts, kinds)
    and every cell in 0..grid.size { culverts.exit_of(cell) == rules.exit_of(terrain, cell) }
    and every cell, kind in kinds {
      kind is not :rim
        and (kind is :missing) == (not rules.is_valid(terrain, cell))
        and (kind is :sink) == (rules.is_valid(terrain, cell) and rules.is_sink(terrain, cell))
        and if kind is :inland { is_surrounded(grid, kinds, cell) }
    }
}

// Turns each edge cell that's only beside inland gaps into a rim. An island that's cut off keeps
// its edges, since its water would otherwise have no outlet. The result is for proofs.
pub fn mark_rims(
  terrain: Terrain,
  grid: Grid,
  culverts: Culverts,
  edit kinds: [Kind],
) -> ProofOnly<VisitOrder> {
  require kinds.size == grid.size
  proved require is_laid_out(terrain, grid, culverts, kinds)

  claim has_ways_out(grid, culverts, kinds, result)
  claim every cell, kind in old kinds {
    kinds[cell]
      == if kind is :edge
          and not rules.is_outer_edge(terrain, cell)
          and not rules.is_cut_off(terrain, cell) {
            Kind.rim
          } else {
            kind
          }
  }

  claim every cell, kind in kinds {
    if kind is :rim { not grid.is_on_border(cell) }
  }

  search = find_open_cells(grid, culverts, kinds)
  for cell in 0..grid.size {
    invariant every other, kind in old kinds {
      kinds[other]
        == if other < cell and search.is_rim(grid, old kinds, other) { Kind.rim } else { kind }
    }

    if kinds[cell] is not :edge or grid.is_on_border(cell) { continue }

    is_on_coast = directions.any(direction => {
      neighbor = grid.step(cell, direction)
      kinds[neighbor] is :missing and search.is_open[neighbor]
    })

    if search.is_open[cell] and not is_on_coast { kinds[cell] = :rim }
  }

  prove every cell, kind in old kinds {
    search.is_rim(grid, old kinds, cell)
      == (kind is :edge
        and not rules.is_outer_edge(terrain, cell)
        and not rules.is_cut_off(terrain, cell))
  } by {
    rims_are_as_defined(terrain, grid, culverts, old kinds, search, cell)
  }

  proof rims_have_ways_out(terrain, grid, culverts, old kinds, search, kinds)
  search.order
}

// Spreads from the border and the sinks, against the way that water drains. It passes from a gap to
// the land beside it, but never from land to a gap.
fn find_open_cells(grid: Grid, culverts: Culverts, kinds: [Kind]) -> Search {
  require kinds.size == grid.size
  proved require joins_valid_cells(culverts, kinds)

  claim never panics
  claim terminates
  claim result.is_finished(grid, culverts, kinds)

  var search = Search {
    is_open: List.filled_by(grid.size, cell => kinds[cell] is :sink or grid.is_on_border(cell)),
    order: proof_only(VisitOrder { of: range_list(0, grid.size) }),
  }

  // On a large grid, sweeping the rows in order is over twice as fast as a queue alone.
  for swept in 0..grid.size {
    invariant search.is_sound(grid, culverts, kinds) and search.front.size == 0
    invariant search.is_fenced(grid, culverts, kinds, swept, apart_from: none)

    if not search.is_open[swept] { continue }

    search.front.push_back(u32(swept))
    while search.front.pop_front() is some(cell) {
      invariant search.is_sound(grid, culverts, kinds)
      invariant search.is_fenced(grid, culverts, kinds, swept + 1, apart_from: none)
        and search.is_open[swept]
      decreases search.work_left()

      search.spread_from(grid, culverts, kinds, cell, swept)
    }
  }

  search
}

inline fn Search.spread_from(
  edit self,
  grid: Grid,
  culverts: Culverts,
  kinds: [Kind],
  cell: Cell,
  swept: Cell,
) {
  proved require joins_valid_cells(culverts, kinds) and @is_sound(grid, culverts, kinds)
  proved require @is_fenced(grid, culverts, kinds, swept + 1, apart_from: cell)
  proved require @is_open.get(cell) == true and @is_open.get(swept) == true

  claim @is_sound(grid, culverts, kinds)
    and @is_fenced(grid, culverts, kinds, swept + 1, apart_from: none)
  claim @is_open[swept] and @work_left() <= (old self).work_left()

  // A step across the border lands out of range or on the opposite border, which is already open.
  for done, direction in directions {
    invariant every way in 0..done { not @can_open(kinds, cell, cell + grid.offset(way)) }

    neighbor = grid.step(cell, direction)
    if @can_open(kinds, cell, neighbor) {
      prove neighbor + grid.offset(opposite(direction)) == cell
      @open(grid, culverts, kinds, neighbor, cell, swept)
    }
  }

  inflows = culverts.ending_at(cell)
  for done, culvert in inflows {
    invariant every way in 0..8 { not @can_open(kinds, cell, cell + grid.offset(way)) }
    invariant every earlier in 0..done { @is_open[inflows[earlier].inlet] }

    if not @is_open[culvert.inlet] { @open(grid, culverts, kinds, culvert.inlet, cell, swept) }
  }
}

inline fn Search.can_open(self, kinds: [Kind], cell: Cell, neighbor: Int) -> Bool {
  @is_open.get(neighbor) == false and (kinds[cell] is :missing or kinds[neighbor] is not :missing)
}

inline fn Search.open(
  edit self,
  grid: Grid,
  culverts: Culverts,
  kinds: [Kind],
  cell: Cell,
  from: Cell,
  swept: Cell,
) {
  proved require @is_sound(grid, culverts, kinds)
    and @is_fenced(grid, culverts, kinds, swept + 1, apart_from: from)
  proved require @is_open.get(cell) == false
    and @is_open.get(from) == true
    and @is_open.get(swept) == true
  proved require leads_to(grid, culverts, kinds, cell, from)

  claim @is_sound(grid, culverts, kinds)
    and @is_fenced(grid, culverts, kinds, swept + 1, apart_from: from)
  claim @is_open == (old @is_open).with_item_at(cell, true)
  claim @work_left() <= (old self).work_left()

  @is_open[cell] = true
  if cell < swept { @front.push_back(u32(cell)) }
  @order = proof_only(VisitOrder { of: @order.of.with_item_at(cell, @order.of[from] + 1) })
}
