import ./helpers { performed }

fn lines(rows: [Row]) -> List<Text> {
  rows.map(row => copy row.map(run => run.text).join("").trim_end())
}

test "plates spin, wobble and fall" {
  expect lines(plates_on_poles(performed([4, 6, 3, 9], [3, 3, 3]), 0, 28)) == [
    " ‾‾━__  ‾━━━_         ━━━●━",
    "   │      │      │      │",
    "   │      │      │     (│)",
    "───┴──────┴────▖▚┴▞▗────┴───",
    "   A      B      C      D",
  ]
}

test "the chart shows the touches and the deadlines" {
  expect lines(chart(performed([2, 5, 100], [0, 1, 0]), 0, 37, 3)) == [
    "   period   left   played │ ahead",
    " A      2      2       ●·●│─◆",
    " B      5      4       ·●·│───◆",
    " C    100     97       ···│───────→",
  ]
}

test "the chart can be drawn at any width" (columns: u8, lit_beats: u8) {
  performance = performed([2, Int.max_value()], List.filled(300, 0))
  expect chart(performance, lit_beats, columns, 2).size == 3
}
