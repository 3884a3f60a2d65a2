// Puts plates, routines, verdicts and books into words.
import ./act { Period, Plate, plate_name }
import ./bars { Bar }
import ./book { Puzzle }
import ./solver { Answer, Cause }
import ./undecided

// A routine can have millions of beats, and a list of their names would pass the memory limit.
pub fn names(plates: [Plate]) -> Text {
  var text = ""
  for beat, plate in plates {
    if beat > 0 { text.push(' ') }
    text.add(plate_name(plate))
  }

  text
}

// Names the plates for a sentence, as in "A, B and C".
pub fn listed(plates: [Plate]) -> Text {
  require plates.size > 0

  last = plate_name(plates[plates.size - 1])
  others = plates[..plates.size - 1].map(plate => plate_name(plate))
  if others.is_empty() { last } else { "{others.join(", ")} and {last}" }
}

// The share of all beats that the plates need. It's only for show, so a float will do.
pub fn load(periods: [Period]) -> Text {
  "{(100.0 * periods.sum(period => 1.0 / F64(period))).to_fixed(1)}%"
}

fn beat_count(beats: Size) -> Text { beats.with_noun("beat", "beats") }

pub fn routine(touches: [Plate]) -> Text { "{beat_count(touches.size)}: {names(touches)}" }

// The bars can be 16 times as long as the routine, so their whole text would pass the memory limit.
fn write_in_bars(periods: [Period], touches: [Plate], bar: Bar, write: fn(Str)) {
  proved require act.lasts_forever(periods, touches)

  beats = bars.beats_needed(periods, touches, bar)
  write("{beat_count(beats)}: ")
  for start in 0..beats by bar {
    if start > 0 { write(" | ") }
    write(names(List.filled_by(bar, beat => touches[(start + beat) % touches.size])))
  }
}

pub fn cause(why: Cause) -> Text {
  match why {
    :overloaded => "The plates need more than one touch a beat."
    :exhausted(plates) => "Every way of keeping up {listed(plates)} ends in a crash."
  }
}

// Passes on what `plates solve` prints, a piece at a time.
pub fn write_report(periods: [Period], answer: Answer, bar: Bar?, write: fn(Str)) {
  proved require if answer.verdict is :endless(plan) { act.lasts_forever(periods, plan.routine) }

  plates = List.filled_by(periods.size, plate => "{plate_name(plate)}={periods[plate]}")
  write("Plates: {plates.join(" ")} (load {load(periods)})\n")
  match answer.verdict {
    :endless(plan) => {
      write("Endless. Repeat ")
      match bar {
        some(beats) => write_in_bars(periods, plan.routine, beats, write)
        none => write(routine(plan.routine))
      }
    }
    :doomed(why) => write("Doomed. {cause(why)}")
    :undecided(limit) => write(undecided.sentence(limit))
  }

  write("\nStates searched: {answer.states.with_commas()}\n")
}

// What `plates book` prints.
pub fn listing(puzzles: [Puzzle], has_answers: Bool) -> Text {
  var text = ""
  for at, puzzle in puzzles {
    text.add("{at + 1}.")
    for period in puzzle.periods { text.add(" {period}") }
    if has_answers {
      text.add(if puzzle.is_doomed { ": doomed" } else { ": endless" })
    }

    text.push('\n')
  }

  text + "Puzzles: {puzzles.size}"
}
