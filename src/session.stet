// Runs a visit on the terminal, beside the helper threads that make its book and answer its
// questions.
import screen_io { ScreenIo }
import tasks
import terminal
import extra/term_ui as ui
import ./backstage
import ./foyer { Order, Visit }

pub type Ending = quit | interrupted | no_terminal(reason: LogLine)

// How long the program has to finish after a signal such as SIGTERM.
const time_to_stop = 5s

pub fn run(edit visit: Visit) -> Ending {
  (ending, received) = terminal.full_screen(time_to_stop, screen => with ScreenIo = screen.io() {
    run_with_helpers(edit visit)
  }) catch e {
    return :no_terminal("{e}")
  }

  if received is some(signal) { Signals.exit_with_signal(signal) }
  match ending {
    :quit => :quit
    :interrupted => :interrupted
  }
}

fn run_with_helpers(edit visit: Visit) -> ui.Ending {
  awaited: Order? = if visit is :waiting(order) { order } else { none }
  tasks.cancel_when(
    () => run_view(edit visit),
    () => {
      if awaited is some(order) { foyer.make_book(order) }
      backstage.answer_questions()
    },
  )
}

fn run_view(edit visit: Visit) -> ui.Ending {
  // With Alt, a key that came just after Esc would hide both of them. Keys may be waiting behind an
  // answer, so it isn't held back for the next frame.
  options = ui.Options { uses_alt: false, redraw_on: backstage.changed, frame_interval: 0ms }
  ui.run(edit visit, options, (edit draft, edit provider) => with ui.View = edit provider {
    foyer.show(edit draft)
  })
}
