import ./model { Relief, Sample, Survey, drawn }

fn filled(survey: Survey) -> List<F32> {
  var levels = List.filled(survey.elevations.size, F32(0))
  fill_hollows(Land.new(survey.terrain()), edit levels)
  levels
}

fn expect_spill_levels(survey: Survey) {
  (levels, expected) = (filled(survey), survey.spill_levels())
  for cell, level in levels {
    expect level == expected[cell] or (level.is_nan() and expected[cell].is_nan())
  }
}

test "a hollow is raised to its lowest pass, even a diagonal one" {
  expect filled(drawn(["9999", "9129", "9695"])) == drawn(["9999", "9559", "9695"]).elevations
}

test "a chain of hollows fills in steps" {
  expect filled(drawn(["99999999", "91713101", "99999999"]))
    == drawn(["99999999", "97733111", "99999999"]).elevations
}

test "a sink keeps its hollow, but not a false pit on its slope" {
  expect filled(drawn(["999999", "9o3419", "999999"]))
    == drawn(["999999", "9o3449", "999999"]).elevations
}

test "water runs out into a gap" {
  expect filled(drawn(["999999", "9.2519", "999999"]))
    == drawn(["999999", "9.2559", "999999"]).elevations
}

test "every cell ends at the model's spill level" (sample: Sample) {
  expect_spill_levels(sample.survey())
}

test "so does every cell of a larger terrain" {
  (relief, culverts) = (each(Relief.all), each(0, 1))
  sample = Sample { width: 0, height: 0, relief, gaps: 0, sinks: 0, culverts, seed: 1 }
  expect_spill_levels(sample.survey_of_size(47, 31))
}
