// Draws a performance in two ways: as plates on poles, and as a chart of touches and deadlines.
import extra/tui { Run, Style }
import ./act { Plate, all_plates, plate_name }
import ./performance { Performance }

pub type Row = List<Run>

pub const stage_height = 5
pub const narrowest_pole = 6
const widest_pole = 10

// How many beats the chart shows ahead, if there's room.
const beats_ahead = 20

const faint = Style { dim: true }

// The shapes differ as well as the colors, so that a screen with no color can be read too.
table Poise | color: tui.Color {
  steady    | :green
  wobbling  | :yellow
  due       | :red
  fallen    | :red
}

fn poise_of(performance: Performance, plate: Plate) -> Poise {
  time_left = performance.time_left(plate)
  if time_left <= 0 { return :fallen }
  if time_left == 1 { return :due }
  if time_left <= performance.periods[plate] / 2 { :wobbling } else { :steady }
}

// `tick` counts the frames of the animation.
fn plate_picture(poise: Poise, tick: Size) -> Str {
  match poise {
    :steady => ["●━━━━", "━●━━━", "━━●━━", "━━━●━", "━━━━●", "━━━━━"][tick % 6]
    :wobbling => ["‾━━━_", "━━━━━", "_━━━‾", "━━━━━"][tick / 2 % 4]
    :due => ["‾‾━__", "__━‾‾"][tick % 2]
    :fallen => "     "
  }
}

// Needs `narrowest_pole` columns for each plate.
pub fn plates_on_poles(performance: Performance, tick: Size, columns: Size) -> List<Row> {
  require columns >= narrowest_pole * performance.periods.size

  width = min(columns / performance.periods.size, widest_pole)
  var rows = List.filled(stage_height, Row())
  for plate in 0..performance.periods.size {
    poise = poise_of(performance, plate)
    style = Style { color: poise.color, bold: true }
    is_touched = performance.touches.last() == plate
    rows[0].push(Run { text: centered(plate_picture(poise, tick + plate), width, " "), style })
    rows[1].push(Run { text: centered("│", width, " ") })
    rows[2].push(Run { text: centered(if is_touched { "(│)" } else { "│" }, width, " ") })
    rows[3].push(
      if poise is :fallen {
        Run { text: centered("▖▚┴▞▗", width, "─"), style }
      } else {
        Run { text: centered("┴", width, "─"), style: faint }
      }
    )

    rows[4].push(Run { text: centered(plate_name(plate), width, " "), style })
  }

  rows
}

fn centered(text: Str, width: Size, fill: Str) -> Text {
  spare = width - text.char_count()
  fill.repeat(spare / 2) + text + fill.repeat(spare - spare / 2)
}

// A heading and a row for each plate. Past beats are left of the line, and right of it each plate's
// time runs out at a diamond, so two diamonds in one column are a clash. The last `lit_beats`
// touches are highlighted. If there are more than `max_plates`, it has the most urgent.
pub fn chart(
  performance: Performance,
  lit_beats: Size,
  columns: Size,
  max_plates: Size,
) -> List<Row> {
  digits = max("period".size, "{performance.periods.max() else 0}".size)
  room = max(columns - 2 * digits - 9, 2)
  ahead = min(room / 2, beats_ahead)
  behind = room - ahead

  var rows: List<Row> = [
    [
      Run {
        text: "   {"period".pad_start(digits)} {"left".pad_start(digits)}  {"played ".last_bytes(behind).pad_start(behind)}│ ahead",
        style: faint,
      },
    ],
  ]

  for plate in most_urgent(performance, max_plates) {
    period = performance.periods[plate]
    style = Style { color: poise_of(performance, plate).color }
    time_left = performance.time_left(plate)
    past = performance.touches.last_items(behind)
    lit_from = max(past.size - lit_beats, 0)
    rows.push([
      Run { text: " {plate_name(plate)} ", style: Style { ..style, bold: true } },
      Run { text: "{period}".pad_start(digits) },
      Run { text: " {"{time_left}".pad_start(digits)}  ", style },
      Run { text: " ".repeat(behind - past.size) + marks(past[..lit_from], plate) },
      Run { text: marks(past[lit_from..], plate), style: Style { color: :cyan, bold: true } },
      Run { text: "│", style: faint },
      Run { text: runway(time_left, ahead), style },
    ])
  }

  rows
}

// The plates with the least time left, in the order of the row. A tie goes to the earlier letter.
fn most_urgent(performance: Performance, count: Size) -> List<Plate> {
  row = all_plates(performance.periods.size)
  row.sorted_by(plate => performance.time_left(plate)).first_items(count).sorted()
}

// The row below a chart that leaves out this many plates.
pub fn hidden_note(hidden: Size) -> Row {
  if hidden == 0 { return [] }
  [Run { text: " {hidden.with_noun("plate", "plates")} hidden", style: faint }]
}

fn marks(touches: [Plate], plate: Plate) -> Text {
  touches.map(touched => if touched == plate { "●" } else { "·" }).join("")
}

fn runway(time_left: Int, width: Size) -> Text {
  if time_left <= 0 { return "fell" }
  if time_left > width { "─".repeat(width - 1) + "→" } else { "─".repeat(time_left - 1) + "◆" }
}
