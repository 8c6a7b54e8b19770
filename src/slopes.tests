import ./model { Sample, Survey, drawn }

fn flows_of(survey: Survey) -> List<u8> {
  var flows = List.filled(survey.elevations.size, u8(255))
  follow_slopes(Land.new(survey.terrain()), survey.elevations, edit flows)
  flows
}

fn flow_picture(rows: [Str]) -> List<Text> { drawn(rows).draw(flows_of(drawn(rows))) }

test "a corner has to be lower by more than its extra distance" {
  expect flow_picture(["999", "996", "995"])[1] == "x→↓"
  expect flow_picture(["999", "996", "994"])[1] == "x↘↓"
}

test "a tie goes to the first direction clockwise from east" {
  expect flow_picture(["919", "151", "919"]) == ["→x↓", "x→x", "→x←"]
}

test "a river along an edge leaves at its lowest cell, and not into a gap's no-data value" {
  expect flow_picture(["4321."]) == ["→→→x."]
}

test "a sink keeps its water, even above lower ground" {
  survey = Survey { ..drawn(["321"]), sinks: [1] }
  expect survey.draw(flows_of(survey)) == ["→ox"]
}

test "no neighbor is steeper than the one that's taken" (sample: Sample) {
  survey = sample.survey()
  sinks_and_edges = survey.sinks_and_edges()
  for cell, flow in flows_of(survey) {
    if not survey.is_valid(cell) {
      expect flow == no_flow
      continue
    }

    expected = if survey.sinks.has(u32(cell)) {
      into_sink
    } else if survey.way_down(survey.elevations, cell) is some(direction) {
      u8(direction)
    } else if sinks_and_edges.has(cell) {
      off_edge
    } else {
      on_flat
    }

    expect flow == expected
  }
}
