test "each direction leads to the cell that its name says" {
  grid = Grid { width: 3, size: 9 }
  expect [northwest, north, northeast].map(direction => grid.step(4, direction)) == [0, 1, 2]
  expect [west, east].map(direction => grid.step(4, direction)) == [3, 5]
  expect [southwest, south, southeast].map(direction => grid.step(4, direction)) == [6, 7, 8]
}

test "a cell's neighbors are the cells that touch it, in every small grid" {
  width = each(1..=4)
  grid = Grid { width, size: width * each(1..=4) }
  for cell in 0..grid.size {
    neighbors = directions
      .filter(direction => grid.has_neighbor(cell, direction))
      .map(direction => grid.step(cell, direction))

    touching = List.filled_by(grid.size, other => other).filter(other => {
      max((other % width - cell % width).abs(), (other / width - cell / width).abs()) == 1
    })

    expect neighbors.sorted() == touching
  }
}
