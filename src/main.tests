// What no command line can bring about. Each command's own tests are in a file named after it, such
// as solve_command.tests.
import server/scenarios { CommandResult, run_command, start_command }
import ./command_line { check_last_words }
import ./helpers { out_of_memory }

// Even --memory 1 is enough for every book, so only a test can ask for this.
const too_few_bytes = 2000

const book_5 = Edition { plates: 5, longest: 20 }

test "a book that doesn't fit in memory prints only that it's undecided" with scenarios {
  scenarios.run(() => print_book(book_5, true, too_few_bytes), autostart: false, () => {
    expect run_command("") == CommandResult { exit_code: 3, stdout: "{out_of_memory}\n" }
  })
}

test "a book that doesn't fit in memory is undecided once the terminal is restored" with scenarios {
  scenarios.run(
    () => play(Order { bill: :book(book_5), level: none, max_bytes: too_few_bytes }),
    autostart: false,
    () => check_last_words(start_command("", has_terminal: true), 3, out_of_memory),
  )
}
