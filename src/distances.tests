import ./model { Sample }

test "each distance is the model's fewest steps to a marked cell" (sample: Sample) {
  (survey, ways) = (sample.survey(), each(Ways.all))
  size = survey.elevations.size

  // The sinks stand for the marked cells. A gap gets 0 too, so that the search skips it.
  var distances = List.filled_by(size, cell => {
    if survey.is_valid(cell) and not survey.sinks.has(u32(cell)) { unreached } else { 0 }
  })

  measure_distances(Land.new(survey.terrain()), survey.elevations, ways, edit distances)

  counted = if ways is :overland { survey.with_culverts([]) } else { survey }
  steps = counted.steps_to(survey.elevations, cell => survey.sinks.has(u32(cell)))
  for cell in survey.valid_cells() {
    expect distances[cell] == if steps[cell] == size { unreached } else { steps[cell] }
  }
}
