// Draws each cell as the first letter of its kind.
fn kinds_of(terrain: Terrain) -> List<Text> {
  Land.new(terrain).kinds.chunks(terrain.width).map(row => row.map(kind => kind.name[..1]).join(""))
}

fn level(size: Size) -> List<F32> { List.filled(size, F32(1)) }

test "the border and the cells beside a gap are edges" {
  var elevations = level(24)
  elevations[7] = each(F32.nan(), F32(-9999))
  expect kinds_of(Terrain { width: 6, height: 4, elevations, no_data: -9999.0 })
    == ["eeeeee", "emeiie", "eeeiie", "eeeeee"]
}

test "sinks may be anywhere, in any order, and marked twice" {
  expect kinds_of(Terrain { width: 4, height: 3, elevations: level(12), sinks: [6, 0, 6] })
    == ["seee", "eise", "eeee"]
}

test "a size has to match the elevations, and fit in 32 bits" {
  expect Land.new(Terrain { width: -1, height: -1, elevations: level(1) }) fails :negative_size
  expect Land.new(Terrain { width: 2, height: 2, elevations: level(5) }) fails :wrong_grid_size
  expect Land.new(Terrain { width: 65_535, height: 65_537, elevations: [] }) fails :wrong_grid_size

  side = each(65_536, 1 << 32, Int.max_value())
  expect Land.new(Terrain { width: side, height: side, elevations: [] }) fails :too_many_cells
}

test "an infinite elevation is refused, unless it means no data" {
  infinity = each(F32.infinity(), -F32.infinity())
  terrain = Terrain { width: 2, height: 1, elevations: [1.0, infinity] }
  expect Land.new(terrain) fails :infinite_elevation(1)
  expect kinds_of(Terrain { ..terrain, no_data: infinity }) == ["em"]
}

test "a sink has to be a valid cell" {
  terrain = Terrain { width: 2, height: 1, elevations: [1.0, F32.nan()] }
  expect Land.new(Terrain { ..terrain, sinks: [0, 2] }) fails :sink_outside_grid(2)
  expect Land.new(Terrain { ..terrain, sinks: [0, 1] }) fails :sink_without_data(1)
}

test "with around_gaps, a cell that's only beside an inland gap is a rim" {
  var elevations = level(24)
  (elevations[7], elevations[23]) = (F32.nan(), F32.nan())
  expect kinds_of(Terrain { width: 6, height: 4, elevations, around_gaps: true })
    == ["eeeeee", "emriie", "erriee", "eeeeem"]
}
