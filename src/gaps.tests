import ./model { Sample, Survey, drawn }
import ./terrain { Land }

fn open_cells(survey: Survey) -> List<Bool> {
  land = Land.new(survey.terrain())
  find_open_cells(land.grid, land.culverts, land.kinds).is_open
}

// Draws an open cell as + and any other as -.
fn picture(survey: Survey) -> List<Text> {
  open_cells(survey)
    .chunks(survey.width)
    .map(row => row.map(is_open => if is_open { "+" } else { "-" }).join(""))
}

test "a gap is open only if its sides or corners join it to the border" {
  expect picture(drawn(["11111", "11.11", "11111"]))[1] == "++-++"
  expect picture(drawn(["11111", "11.11", each("11.11", "111.1")]))[1] == "+++++"
}

test "a gap on one border doesn't open a gap near the other" {
  expect picture(drawn(["1111.", "1.11.", "1111."]))[1] == "+-+++"
}

// Cells 24 and 26 are islands in one inland gap.
const lake: List<Str> = ["1111111111", "1........1", "1...1.1..1", "1........1", "1111111111"]

fn islands(ends: [(Int, Int)]) -> Text { picture(drawn(lake).with_culverts(ends))[2][4..7] }

test "an island is open only if its culverts lead to open land" {
  expect islands([]) == "---"
  expect islands([(24, 0)]) == "+--"
  expect islands([(0, 24)]) == "---"
  expect islands([(24, 26), (26, 24)]) == "---"
  expect islands([(24, 26), (26, 0)]) == "+-+"
}

test "a sink opens its island, but not the gap round it" {
  expect picture(Survey { ..drawn(lake), sinks: [26] })[2] == "+-----+--+"
}

test "the open cells are the model's outer gaps, and its land with a way out" (sample: Sample) {
  survey = sample.survey_with_moats()
  (outer_gaps, drained) = (survey.outer_gaps(), survey.land_with_way_out())
  for cell, is_open in open_cells(survey) {
    expect is_open == (outer_gaps.has(cell) or drained.has(cell))
  }
}
