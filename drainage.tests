// Tests `drain` as a whole, topic by topic. src/model.tests explains how terrains and flows are
// drawn.

import random
import ./src/answers {
  Grids, column_counts, drained, expect_every_rule, expect_same_bits, inner_arrows, middle_row,
  raised_cells, refusal, row_counts, row_flows,
}
import ./src/flows { off_edge }
import ./src/grid { southeast }
import ./src/model { Relief, Sample, Survey, arrows, drawn }

// ---- The terrains and helpers that are used below ----

const open_valley: List<Str> = ["99999", "95555", "95555", "95555", "99999"]

// Cells 7 to 13 are the middle row, and cell 10 has no data.
const bridge: List<Str> = ["9999999", "965.321", "9999999"]

const dropout: List<Str> = ["99999", "99699", "85.21", "99999"]

// Cells 20 and 21 are an island in an inland gap, and cells 23 and 24 are another. On the mainland,
// cell 37 is a pit beside the gap, and cell 53 is the lowest on the border.
const lake: List<Str> = [
  "999999999", "9.......9", "9.53.42.9", "9.......9", "969999999", "999999991",
]

// A row between two rows of 9s, with culverts from one of its columns to another.
fn valley(row: Str, ends: [(Int, Int)]) -> Survey {
  wall = "9".repeat(row.size)
  drawn([wall, row, wall])
    .with_culverts(ends.map(((inlet, exit)) => (row.size + inlet, row.size + exit)))
}

fn road(ends: [(Int, Int)]) -> Survey { valley("9548321", ends) }

// Sends water round the gaps in a picture, with each kind of no-data value in turn.
fn gappy(rows: [Str]) -> Survey {
  drawn(rows, no_data: each(F32(-9999), F32(9999), F32.nan())).going_round_gaps()
}

fn switched_off(survey: Survey) -> Survey { Survey { ..survey, around_gaps: false } }

// Returns the arrow of a cell whose only ways down are east and northwest.
fn side_or_corner(level: F32, side: F32, corner: F32) -> Text {
  var elevations = List.filled(9, level)
  (elevations[5], elevations[0]) = (side, corner)
  inner_arrows(Survey { width: 3, height: 3, elevations })[0]
}

// Shows a level row that has these culverts.
fn ditch(ends: [(Int, Int)]) -> Text { middle_row(valley("5555555", ends)) }

// Checks every rule, and draws the flows on the islands in `lake`.
fn islands(survey: Survey) -> Text {
  expect_every_rule(survey)
  arrows(drained(survey).flows[20..=24])
}

fn culvert_refusal(ends: [(Int, Int)]) -> Problem? {
  refusal(drawn(bridge).with_culverts(ends).terrain(), 21)
}

// ---- Every rule, against the model ----

test "a generated terrain keeps every rule" (sample: Sample) { expect_every_rule(sample.survey()) }

test "a larger terrain keeps every rule" {
  (gaps, sinks, culverts) = each((0, 0, 0), (1, 0, 0), (0, 1, 0), (0, 0, 1))
  sample = Sample { width: 0, height: 0, relief: each(Relief.all), gaps, sinks, culverts, seed: 2 }
  expect_every_rule(sample.survey_of_size(29, 41))
}

test "every floor of a small basin keeps every rule" {
  floor = List.filled_by(6, _ => each("1", "2", "3")).join("")
  expect_every_rule(drawn(["33333", "2{floor[..3]}3", "3{floor[3..]}3", "33331"]))
}

test "so does a terrain with no inland cells, or no valid ones" {
  rows = each<List<Str>>([""], ["5"], ["31213"], ["3", "1", "3"], ["11", "11"], ["...", "..."])
  expect_every_rule(drawn(rows))
}

test "every way to join four cells by culverts keeps every rule" {
  places = [1, 3, 5, 6]
  ends = places.map(inlet => (inlet, each(places))).filter(((inlet, exit)) => inlet != exit)
  expect_every_rule(valley(each("9182837", "5555555", "9383831", "2484849"), ends))
}

test "a generated terrain keeps every rule when water goes round its gaps" (sample: Sample) {
  expect_every_rule(sample.survey().going_round_gaps())
  expect_every_rule(sample.survey_with_moats().going_round_gaps())
}

test "every pattern of gaps inside a small survey keeps every rule" {
  cells = "312042131".bytes.map(digit => each("{Char(digit)}", ".")).join("")
  rows = ["33333", "3{cells[..3]}3", "3{cells[3..6]}3", "2{cells[6..]}3", "33333"]
  expect_every_rule(drawn(rows).going_round_gaps())
}

test "a larger terrain with islands keeps every rule" {
  (gaps, sinks, culverts) = each((1, 0, 0), (12, 0, 0), (1, 1, 1))
  sample = Sample { width: 0, height: 0, relief: each(Relief.all), gaps, sinks, culverts, seed: 3 }
  expect_every_rule(sample.survey_of_size(19, 27).with_moats(4, sample.seed).going_round_gaps())
}

// ---- One run against another ----

test "a terrain that has been filled drains as it did before" (sample: Sample) {
  survey = sample.survey()
  grids = drained(survey)
  again = drained(Survey { ..survey, elevations: grids.filled })
  expect again.filled.map(level => level.bits()) == grids.filled.map(level => level.bits())
  expect again.flows == grids.flows
}

test "neither the order of the culverts nor a repeat changes any bit" (sample: Sample) {
  survey = sample.survey()
  var rng = random.new(sample.seed)
  var culverts = survey.culverts + survey.culverts.filter(_ => rng.below(2) == 0)
  rng.shuffle(edit culverts)
  expect_same_bits(drained(Survey { ..survey, culverts }), drained(survey))
}

test "nor does the order decide which zero a hollow between two inlets is raised to" {
  var survey = valley("9000900", [(1, 5), (3, 5)])
  (survey.elevations[8], survey.elevations[9], survey.elevations[12]) = (-0.0, -1.0, -1.0)
  expect_same_bits(
    drained(Survey { ..survey, culverts: survey.culverts.reversed() }),
    drained(survey),
  )
}

test "culverts never leave a cell higher than it is without them" (sample: Sample) {
  survey = sample.survey()
  (piped, dammed) = (drained(survey), drained(survey.with_culverts([])))
  expect survey.valid_cells().all(cell => piped.filled[cell] <= dammed.filled[cell])
}

test "the switch never leaves a cell lower than it is without it" (sample: Sample) {
  survey = sample.survey_with_moats()
  (off, on) = (drained(survey), drained(survey.going_round_gaps()))
  expect survey.valid_cells().all(cell => on.filled[cell] >= off.filled[cell])
}

test "the switch changes no bit if every gap reaches the border" (sample: Sample) {
  var survey = sample.survey_with_moats()
  outer_gaps = survey.outer_gaps()
  for cell in 0..survey.elevations.size {
    if not survey.is_valid(cell) and not outer_gaps.has(cell) { survey.elevations[cell] = 1.0 }
  }

  expect_same_bits(drained(survey.going_round_gaps()), drained(survey))
}

// ---- Going downhill ----

test "water takes the steepest drop after filling, and not the one into the deepest pit" {
  expect inner_arrows(drawn(["99999", "44817", "99999"])) == ["←←→"]
}

test "of two equally steep ways, water takes the first clockwise from east" {
  (first, second) = (each(0..8), each(0..8))
  if first >= second or first % 2 != second % 2 { return }

  var survey = drawn(["999", "959", "999"])
  for direction in [first, second] {
    survey.elevations[survey.neighbor(4, direction) else panic("the middle is inland")] = 1.0
  }

  expect drained(survey).flows[4] == first
}

test "water takes the lower of two neighbors, even if the drops to them round to one number" {
  // Interpolation leaves such specks around sea level. A gap makes the middle an edge cell.
  (speck, corner) = (F32(1e-16), each(F32(9), F32.nan()))
  sides = Survey { width: 3, height: 3, elevations: [corner, 9, 9, 9, 3, speck, 9, 0, 9] }
  corners = Survey { width: 3, height: 3, elevations: [corner, 9, 9, 9, 3, 9, 0, 9, speck] }
  expect inner_arrows(sides) == ["↓"]
  expect inner_arrows(corners) == ["↙"]
}

// The ratios of these drops are within 1e-11 of √2, on either side, which 32 bits couldn't tell
// apart. In the last, the slopes round to one 64-bit number, and that counts as a tie.
test side_or_corner {
  275_807.0, 80_782.0, 0.0      => "→"
  665_857.0, 195_025.0, 0.0     => "↖"
  665_857.0, 195_025.0, 7.51e-7 => "→"
}

test "of a side and a corner whose slopes round to one number, water takes the first" {
  (side, corner) = (each(0, 2, 4, 6), each(1, 3, 5, 7))
  var survey = Survey { width: 3, height: 3, elevations: List.filled(9, F32(665_857)) }
  for (direction, level) in [(side, F32(195_025)), (corner, F32(7.51e-7))] {
    survey.elevations[survey.neighbor(4, direction) else panic("the middle is inland")] = level
  }

  expect drained(survey).flows[4] == min(side, corner)
}

// ---- Crossing flats ----

test "water leaves a level valley by the outlet in its middle" {
  survey = drawn(open_valley)
  expect inner_arrows(survey) == ["↘↘↘", "→→→", "↗↗↗"]
  expect column_counts(survey, 4)[1..4] == [2, 21, 2]
}

test "a filled hollow drains as a level valley does" {
  hollow = drawn(["99999", "91235", "92215", "93125", "99999"])
  expect drained(hollow).filled == drawn(open_valley).elevations
  expect drained(hollow) == drained(drawn(open_valley))
}

test "water leaves a terrace by the way down in its middle" {
  survey = drawn(["999999", "955554", "955554", "955554", "999999"])
  expect inner_arrows(survey) == ["↘↘↘→", "→→→→", "↗↗↗→"]
  expect column_counts(survey, 5)[1..4] == [4, 22, 4]
}

test "of two sinks, water takes the one farther from higher ground" {
  basin = drawn(["9999999", "9555559", "9555559", "9555559", "9999999"])
  survey = Survey { ..basin, sinks: [1 * 7 + 3, 2 * 7 + 3] }
  expect inner_arrows(survey)[0] == "↘↘o↙↙"
  expect column_counts(survey, 3)[1..3] == [2, 33]
}

test "the distance from higher ground is measured over outlets too" {
  survey = drawn(["111", "111", "212"])
  expect inner_arrows(survey) == ["↑"]
  expect drained(survey).counts[1] == 2
}

test "the border isn't higher ground, and no distance is measured across it" {
  expect inner_arrows(drawn(["55555", "55555", "55555", "55555", "55559"])) == ["←↑↑", "←←↗", "←↙↙"]
}

test "a gap isn't higher ground, even if its no-data value is high" {
  survey = drawn(["5555.", "55555", "55555", "95555"], no_data: 9999.0)
  expect inner_arrows(survey) == ["↑→x", "↘↘→"]
  expect drained(survey).counts[1 * 5 + 3] == 2
}

test "with no higher ground, water takes a side before a corner, clockwise from east" {
  expect inner_arrows(drawn(["55555", "55555", "55555", "55555", "55555"])) == ["←↑→", "←→→", "↓↓→"]
}

test "water parts round a building on level ground, which isn't higher ground" {
  survey = gappy(["999999", "955559", "95.554", "955559", "999999"])
  expect raised_cells(survey) == []
  expect [1, 2, 3].map(row => row_flows(survey, row)) == ["→→↘→↘↓", "→↘.→→x", "→→↗→↗↑"]
  expect row_counts(survey, 2)[5] == 29
}

// ---- Culverts ----

test "a culvert keeps a road from being a dam" {
  expect middle_row(road([])) == "9888321 →→→→→→x 1 6 9 10 15 18 21"
  expect middle_row(road([(2, 4)])) == "9548321 →→c→→→x 1 6 9 1 15 18 21"
  expect drained(road([(2, 4)])).outlets.all(outlet => outlet == 13)
}

test "a culvert that's entered backwards, or again, changes nothing" {
  expect drained(road([(4, 2)])) == drained(road([]))
  expect drained(road([(4, 2), (2, 4), (2, 4)])) == drained(road([(2, 4)]))
}

test "a culvert comes before a steeper neighbor" {
  expect middle_row(valley("47860", [(2, 1)])) == "47860 x←c→x 7 2 1 3 8"
}

test "a culvert carries a river over a gap in the survey" {
  expect middle_row(valley("965.321", [])) == "965.321 →→x.→→x 1 6 9 0 5 8 11"
  expect middle_row(valley("965.321", [(2, 4)])) == "965.321 →→c.→→x 1 6 9 0 14 17 20"
}

test "a sink keeps its water, even at an inlet" {
  expect middle_row(Survey { ..road([(2, 4)]), sinks: [9] }) == "9548321 →→o→→→x 1 6 9 1 6 9 12"
}

test "a hollow below an inlet is filled up to the inlet" {
  expect middle_row(valley("9528321", [(1, 4)])) == "9558321 →c←→→→x 1 9 3 1 15 18 21"
}

test "a hollow at an exit backs the water up through the culvert" {
  survey = valley("9528341", [(2, 4)])
  expect middle_row(survey) == "9548441 →→c→→→x 1 6 10 1 15 16 21"
  expect drained(valley("9528341", [(2, 4), (4, 2)])) == drained(survey)
}

test "two hollows drain to a shared exit" {
  expect middle_row(valley("9586831", [(1, 5), (3, 5)])) == "9586831 →c←c→→x 1 9 1 3 1 18 21"
}

test "any number of culverts may share an exit" {
  size = each(256, 257, 700)
  elevations = List.filled_by(size, cell => F32(min(cell, 1)))
  ends = List.filled_by(size - 1, cell => (cell + 1, 0))
  grids = drained(Survey { width: size, height: 1, elevations }.with_culverts(ends))
  expect grids.counts[0] == size and grids.counts[1..].all(count => count == 1)
}

test "water leaves a ring of culverts without going round it" {
  ring = valley("9182837", [(1, 3), (3, 5), (5, 1)])
  expect middle_row(ring) == "9787877 →c→c→→x 1 7 1 13 1 18 21"
}

// A level culvert is taken if it ties or is shorter, and can shorten a neighbor's way too.
test ditch {
  []       => "5555555 x←←→→→x 9 6 3 3 6 9 12"
  [(2, 5)] => "5555555 x←c→→→x 6 3 3 3 6 12 15"
  [(2, 6)] => "5555555 x←c←→→x 6 3 6 3 3 6 15"
}

test "a level culvert changes nothing if it's the longer way, or starts at an outlet" {
  expect drained(valley("5555555", [each((2, 4), (0, 6))])) == drained(valley("5555555", []))
}

// ---- Going round gaps ----

test "a dropout swallows a river, unless water is sent round it" {
  survey = switched_off(gappy(dropout))
  expect raised_cells(survey) == [] and row_flows(survey, 2) == "→x.→x"
  expect row_counts(survey, 2)[1] == 6 and row_counts(survey, 2)[4] == 11
}

test "a river rises to get round a dropout" {
  survey = gappy(dropout)
  expect raised_cells(survey) == ["2,1 to 6"]
  expect row_flows(survey, 2) == "→↗.→x" and row_counts(survey, 2) == [1, 5, 0, 14, 17]
  expect drained(survey).flows[1 * 5 + 2] == southeast and row_counts(survey, 1)[2] == 10
}

test "a gap that a side or a corner joins to the border isn't gone round" {
  survey = gappy(["99999", "99699", "85.21", each("99.99", "999.9")])
  expect_same_bits(drained(survey), drained(switched_off(survey)))
  expect raised_cells(survey) == [] and row_flows(survey, 2) == "→x.→x"
  expect row_counts(survey, 2)[1] == 6 and row_counts(survey, 2)[4] == 10
}

test "a cell beside both kinds of gap is an edge" {
  survey = gappy(["9999999", "9969999", "85.2...", "9999999"])
  expect raised_cells(survey) == ["2,1 to 6"]
  expect row_flows(survey, 2) == "→↗.x..." and row_counts(survey, 2)[3] == 16
}

test "a gap across a valley is a dam, which a culvert or a sink relieves" {
  dam = gappy(bridge)
  expect middle_row(dam).starts_with("999.321 ") and row_counts(dam, 1)[6] == 11
  expect middle_row(dam.with_culverts([(9, 11)])) == "965.321 →→c.→→x 1 6 9 0 14 17 20"
  expect middle_row(Survey { ..dam, sinks: [9] }) == "965.321 →→o.→→x 1 6 9 0 5 8 11"
}

test "water passes between two missing cells that meet at a corner" {
  survey = gappy(["99999", "93.99", "9.599", "99949"])
  Grids { flows, counts, .. } = drained(survey)
  expect raised_cells(survey) == ["1,1 to 5"]
  expect [flows[6], flows[12], flows[18]] == [southeast, southeast, off_edge] and counts[18] == 14
}

// ---- Islands in inland gaps ----

test "an island with no way out keeps its edges, and the shore facing it doesn't" {
  survey = gappy(lake)
  expect islands(survey) == "→x.→x" and raised_cells(survey) == ["4,1 to 9"]
  expect row_counts(survey, 2)[2..7] == [1, 2, 0, 1, 2]
}

test "an island that has a sink has no edges" {
  survey = Survey { ..gappy(lake), sinks: [20] }
  expect islands(survey) == "o←.→x" and raised_cells(survey) == ["2,3 to 5", "4,1 to 9"]
}

test "an island drains by culverts that lead to the mainland, even by way of another" {
  expect islands(gappy(lake).with_culverts([(20, 53)])) == "c←.→x"
  expect islands(gappy(lake).with_culverts([(21, 23), (24, 53)])) == "→c.→c"
}

test "an island is raised to the level of its only way out" {
  survey = gappy(lake).with_culverts([(21, 0)])
  expect islands(survey) == "→c.→x"
  expect raised_cells(survey) == ["2,2 to 9", "2,3 to 9", "4,1 to 9"]
}

test "culverts between islands are no way out, even in a ring" {
  expect islands(gappy(lake).with_culverts([(21, 23)])) == "→x.→x"
  expect islands(gappy(lake).with_culverts([(21, 23), (24, 20)])) == "→x.→x"
}

test "a hollow on the mainland may drain to an island that's cut off" {
  survey = gappy(lake).with_culverts([(37, 20)])
  expect islands(survey) == "→x.→x" and raised_cells(survey) == []
  expect drained(survey).outlets[37] == 21
}

test "an island that's cut off drains as it does with the switch off" {
  survey = gappy([
    "999999999", "9.......9", "9.77777.9", "9.71777.9", "9.777.6.9", "9.77777.9", "9.......9",
    "999999999",
  ])
  expect raised_cells(survey) == ["3,3 to 7"]
  expect [2, 3, 4, 5].all(row => row_flows(survey, row) == row_flows(switched_off(survey), row))
}

// ---- Refusals ----

test "a refused terrain leaves the grids as they were" {
  var grids = Grids(2)
  expect grids.drain(Survey { ..drawn(["1."]), sinks: [1] }.terrain()) fails :sink_without_data(1)
  expect grids == Grids(2)
}

test "each of the grids has to be the terrain's size" {
  other = Grids(each(1, 3))
  before = each(
    Grids { ..Grids(2), filled: other.filled },
    Grids { ..Grids(2), flows: other.flows },
    Grids { ..Grids(2), counts: other.counts },
    Grids { ..Grids(2), outlets: other.outlets },
  )

  var grids = copy before
  expect grids.drain(drawn(["12"]).terrain()) fails :wrong_grid_size
  expect grids == before
}

test "as a terrain's faults are mended one by one, each refusal names the next" {
  (infinity, gap) = (F32.infinity(), F32.nan())
  var survey = Survey {
    width: 1 << 32,
    height: -1,
    elevations: [gap, -infinity, 1, infinity],
    sinks: [2, 9, 0, 4],
  }

  expect refusal(survey.terrain(), 5) == :negative_size
  survey.height = 0
  expect refusal(survey.terrain(), 5) == :too_many_cells
  survey.width = (1 << 32) - 1
  expect refusal(survey.terrain(), 5) == :wrong_grid_size
  (survey.width, survey.height) = (2, 2)
  expect refusal(survey.terrain(), 5) == :infinite_elevation(1)
  survey.elevations[1] = 1.0
  expect refusal(survey.terrain(), 5) == :infinite_elevation(3)
  survey.elevations[3] = 1.0
  expect refusal(survey.terrain(), 5) == :sink_outside_grid(9)
  survey.sinks[1] = 1
  expect refusal(survey.terrain(), 5) == :sink_without_data(0)
  survey.sinks[2] = 1
  expect refusal(survey.terrain(), 5) == :sink_outside_grid(4)
  survey.sinks[3] = 3
  expect refusal(survey.terrain(), 5) == :wrong_grid_size
  expect refusal(survey.terrain(), 4) is none
}

test "a refusal names the first bad culvert, and its first reason" {
  expect culvert_refusal([(9, 11), (10, 21)]) == :culvert_outside_grid(1)
  expect culvert_refusal([(10, 10)]) == :culvert_without_data(0)
  expect culvert_refusal([(8, 8), (9, 21)]) == :culvert_to_itself(0)
  expect culvert_refusal([(9, 11), (9, 11), (9, 12)]) == :culvert_with_second_exit(2)
  expect culvert_refusal([(9, 11), (9, 9)]) == :culvert_to_itself(1)
}

test "either end of a culvert can be at fault" {
  outside = each(21, (1 << 32) - 1)
  expect culvert_refusal([each((9, outside), (outside, 9))]) == :culvert_outside_grid(0)
  expect culvert_refusal([each((9, 10), (10, 9))]) == :culvert_without_data(0)
}

test "culverts may be listed twice, share an exit, and form a ring" {
  expect culvert_refusal([(0, 20), (0, 20), (8, 20), (20, 9), (9, 0)]) is none
}

test "a bad culvert is blamed after a bad sink, and before a grid of the wrong size" {
  survey = drawn(bridge).with_culverts([(8, 8)])
  expect refusal(Survey { ..survey, sinks: [10] }.terrain(), 21) == :sink_without_data(10)
  expect refusal(survey.terrain(), 20) == :culvert_to_itself(0)
}

test "a sink or a culvert's end on an inland gap is still refused" {
  dam = gappy(bridge)
  expect refusal(Survey { ..dam, sinks: [10] }.terrain(), 21) == :sink_without_data(10)
  expect refusal(dam.with_culverts([each((9, 10), (10, 9))]).terrain(), 21)
    == :culvert_without_data(0)
}
