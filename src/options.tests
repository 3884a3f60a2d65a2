import server/scenarios { run_command }
import ./command_line { check_refused, with_tool }

// The help comes from comments, and a condition's message is a literal, so neither follows a limit.
test "the help and the refusals give the limits that really apply" with scenarios {
  with_tool(() => {
    check_refused("book 0", "has to be from {book.min_plates} to {book.max_plates}")
    expect run_command("solve --help").stdout.contains("({min_bar} to {max_bar})")
    for command in ["play", "book"] {
      expect run_command("{command} --help").stdout.contains("({max_period} by default)")
    }
  })
}
