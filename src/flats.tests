import ./fill { fill_hollows }
import ./model { Sample, Survey, drawn }
import ./slopes { follow_slopes }
import ./terrain { Land }

data Routed { filled: List<F32>, before: List<u8>, after: List<u8> }

fn route(survey: Survey) -> Routed {
  land = Land.new(survey.terrain())
  var filled = List.filled(land.grid.size, F32(0)), flows = List.filled(land.grid.size, u8(0))
  var to_outfall = List.filled(land.grid.size, u32(7))
  var to_bank = List.filled(land.grid.size, u32(7))
  order = fill_hollows(land, edit filled)
  follow_slopes(land, filled, edit flows)
  before = copy flows
  cross_flats(land, filled, order, edit flows, edit to_outfall, edit to_bank)
  Routed { filled, before, after: flows }
}

fn flow_picture(rows: [Str]) -> List<Text> { drawn(rows).draw(route(drawn(rows)).after) }

test "a flat with two outfalls is split between them" {
  expect flow_picture(["999999", "555555", "999999"])[1] == "x←←→→x"
}

test "water crosses a filled hollow, whatever the shape of its old floor" {
  expect flow_picture(["999999", "912345", "999999"])[1] == "→→→→→x"
}

test "water follows a level channel around its bend" {
  expect flow_picture(["99999", "55559", "99959", "95559", "99999"])[1..4]
    == ["x←←←←", "↑↓→↖←", "→→↗↑←"]
}

test "a level floor drains to its sink" {
  expect flow_picture(["99999", "90009", "90o09", "90009", "99999"])[1..4]
    == ["→↘↓↙←", "→→o←←", "→↗↑↖←"]
}

test "streams join in the middle of a level valley" {
  rows = ["99999999", "95555559", "95555559", "95555555", "95555559", "95555559", "99999999"]
  expect flow_picture(rows)[1..6] == ["→↘↘↘↘↘↓←", "→→↘↘→→↘↓", "→→→→→→→x", "→→↗↗→→↗←", "→↗↗↗↗↗↑←"]
}

test "each flat cell leaves its flat in the fewest steps, and no other changes" (sample: Sample) {
  survey = sample.survey()
  Routed { filled, before, after } = route(survey)

  steps = survey.steps_to(filled, cell => before[cell] != on_flat)
  for cell, flow in after {
    if before[cell] == on_flat {
      expect survey.destination(cell, flow) is some(next)
        and filled[next] == filled[cell]
        and steps[next] == steps[cell] - 1
    } else {
      expect flow == before[cell]
    }
  }
}
