// What `plates book` prints and refuses.
import server/scenarios { CommandResult, run_command }
import ./command_line { check_refused, with_tool }

fn check_book(arguments: Str, lines: [Str]) {
  expect run_command("book {arguments}")
    == CommandResult { exit_code: 0, stdout: lines.join("\n") + "\n" }
}

test "book prints its puzzles, and their answers only when it's asked" with scenarios {
  with_tool(() => {
    check_book("4", [
      "1. 4 4 4 4",
      "2. 3 3 6 6",
      "3. 3 5 5 5",
      "4. 3 4 5 7",
      "5. 2 6 6 6",
      "6. 3 4 5 8",
      "7. 2 4 8 8",
      "Puzzles: 7",
    ])
    check_book("4 --longest 7 --answers", [
      "1. 4 4 4 4: endless",
      "2. 3 3 6 6: endless",
      "3. 3 5 5 5: endless",
      "4. 3 4 5 7: doomed",
      "5. 2 6 6 6: endless",
      "Puzzles: 5",
    ])
    check_book("3 --answers", [
      "1. 3 3 3: endless",
      "2. 2 4 4: endless",
      "Puzzles: 2",
    ])
    check_book("3 --longest 3", [
      "1. 3 3 3",
      "Puzzles: 1",
    ])
  })
}

const book_5: [u8] = embed "listings/book_5.txt"
const book_6: [u8] = embed "listings/book_6.txt"
const short_book_8: [u8] = embed "listings/book_8_longest_10.txt"

test "books 5 and 6, and book 8 with short periods, match their listings" with scenarios {
  with_tool(() => {
    check_book("5 --answers", book_5.utf8_lossy().lines())
    check_book("6 --answers --memory 64", book_6.utf8_lossy().lines())
    check_book("8 --longest 10 --answers", short_book_8.utf8_lossy().lines())
  })
}

test "book refuses a number that's out of range" with scenarios {
  with_tool(() => {
    for plates in [-1, 2, 9] { check_refused("book {plates}", "from 3 to 8") }
    for longest in [-1, 4, 21] {
      check_refused("book 5 --longest {longest}", "--longest has to be from 5 to 20")
    }
  })
}
