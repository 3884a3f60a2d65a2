// What `plates solve` prints and refuses.
import server/scenarios { CommandResult, run_command }
import ./act { Period }
import ./command_line { check_refused, with_tool }
import ./helpers { forties, hungry_act, out_of_memory, too_wide, undecided_act }

fn check_solve(arguments: Str, exit_code: u8, lines: [Str]) {
  expect run_command("solve {arguments}")
    == CommandResult { exit_code, stdout: lines.join("\n") + "\n" }
}

test "solve prints each kind of verdict" with scenarios {
  with_tool(() => {
    check_solve("4 2 4", 0, [
      "Plates: A=4 B=2 C=4 (load 100.0%)",
      "Endless. Repeat 4 beats: B C B A",
      "States searched: 4",
    ])
    check_solve("2 3 12", 0, [
      "Plates: A=2 B=3 C=12 (load 91.7%)",
      "Doomed. Every way of keeping up A, B and C ends in a crash.",
      "States searched: 0",
    ])
    check_solve("2 2 9", 0, [
      "Plates: A=2 B=2 C=9 (load 111.1%)",
      "Doomed. The plates need more than one touch a beat.",
      "States searched: 0",
    ])
    check_solve("3 4 4 1000000 --memory 1", 3, [
      "Plates: A=3 B=4 C=4 D=1000000 (load 83.3%)",
      out_of_memory,
      "States searched: 27,985",
    ])
  })
}

test "solve takes a single plate, and names plates past Z with two letters" with scenarios {
  with_tool(() => {
    check_solve("1", 0, [
      "Plates: A=1 (load 100.0%)",
      "Endless. Repeat 1 beat: A",
      "States searched: 0",
    ])

    names = "A B C D E F G H I J K L M N O P Q R S T U V W X Y Z AA AB"
    check_solve("28 ".repeat(28), 0, [
      "Plates: {names.replace(" ", "=28 ")}=28 (load 100.0%)",
      "Endless. Repeat 28 beats: {names}",
      "States searched: 0",
    ])
  })
}

test "solve blames plates in the order of the row, and leaves out the blameless" with scenarios {
  with_tool(() => {
    check_solve("12 2 100 3", 0, [
      "Plates: A=12 B=2 C=100 D=3 (load 92.7%)",
      "Doomed. Every way of keeping up A, B and D ends in a crash.",
      "States searched: 0",
    ])
  })
}

test "an act needs plates, with whole periods of at least 1" with scenarios {
  with_tool(() => {
    for periods in ["", "0", "2 -3", "2.5", "two", "2 --memory 0", "9223372036854775808"] {
      refused = run_command("solve {periods}")
      expect refused.exit_code == 2 and refused.stdout == "" and refused.stderr != ""
    }

    check_refused("solve 2 0", "least")
  })
}

test "solve finds a routine for an easy act that's too wide to search" with scenarios {
  with_tool(() => {
    easy = run_command("solve 3{" 100".repeat(15)}")
    expect easy.exit_code == 0 and easy.stdout.contains("Endless.")

    check_solve("2 16 32 32 32 32 32 32 32 32 32 32 32 32 32 32", 0, [
      "Plates: A=2 B=16 C=32 D=32 E=32 F=32 G=32 H=32 I=32 J=32 K=32 L=32 M=32 N=32 O=32 P=32 (load 100.0%)",
      "Endless. Repeat 32 beats: A B A C A D A E A F A G A H A I A B A J A K A L A M A N A O A P",
      "States searched: 0",
    ])
    check_solve("64 64 64 64 64 64 32 4 32 2 64 64 64 64 64 64", 0, [
      "Plates: A=64 B=64 C=64 D=64 E=64 F=64 G=32 H=4 I=32 J=2 K=64 L=64 M=64 N=64 O=64 P=64 (load 100.0%)",
      "Endless. Repeat 64 beats: J H J G J H J I J H J A J H J B J H J C J H J D J H J E J H J F J H J G J H J I J H J K J H J L J H J M J H J N J H J O J H J P",
      "States searched: 0",
    ])

    var ruler = "A"
    for letter in "BCDEFGHI".chars { ruler = "{ruler} {letter} {ruler}" }
    check_solve("2 4 8 16 32 64 128 256 512 512", 0, [
      "Plates: A=2 B=4 C=8 D=16 E=32 F=64 G=128 H=256 I=512 J=512 (load 100.0%)",
      "Endless. Repeat 512 beats: {ruler} J",
      "States searched: 0",
    ])
  })
}

test "an act that a search or another shortcut settles keeps that answer" with scenarios {
  with_tool(() => {
    check_solve("2 3 100 100 100 100 100 100 100 100 100 100 100 100 100 100", 0, [
      "Plates: A=2 B=3 C=100 D=100 E=100 F=100 G=100 H=100 I=100 J=100 K=100 L=100 M=100 N=100 O=100 P=100 (load 97.3%)",
      "Doomed. Every way of keeping up A, B and C ends in a crash.",
      "States searched: 0",
    ])
    check_solve("2 4 8 8", 0, [
      "Plates: A=2 B=4 C=8 D=8 (load 100.0%)",
      "Endless. Repeat 8 beats: A B A D A B A C",
      "States searched: 8",
    ])
  })
}

test "a wide act is undecided if its routine doesn't fit in memory" with scenarios {
  with_tool(() => {
    check_solve(
      "2 4 8 16 32 64 128 256 512 1024 2048 4096 8192 16384 32768 65536 131072 131072 --memory 1",
      3,
      [
        "Plates: A=2 B=4 C=8 D=16 E=32 F=64 G=128 H=256 I=512 J=1024 K=2048 L=4096 M=8192 N=16384 O=32768 P=65536 Q=131072 R=131072 (load 100.0%)",
        out_of_memory,
        "States searched: 0",
      ],
    )
  })
}

fn spaced(periods: [Period]) -> Text { periods.map(period => "{period}").join(" ") }

test "a wide act is told of the memory limit if a search reached it, and only then" with scenarios {
  with_tool(() => {
    check_solve("{spaced(hungry_act)} --memory 1", 3, [
      "Plates: A=4 B=4 C=9 D=11 E=14 F=15 G=20 H=65 I=96 J=134 K=145 L=186 (load 93.6%)",
      out_of_memory,
      "States searched: 95,466",
    ])
    check_solve("3 4 5 16 46 72 97 126 141 170 190 --memory 1", 3, [
      "Plates: A=3 B=4 C=5 D=16 E=46 F=72 G=97 H=126 I=141 J=170 K=190 (load 91.8%)",
      out_of_memory,
      "States searched: 130,067",
    ])
    check_solve("3 4 5 16 46 72 97 126 141 170 190 --memory 2", 0, [
      "Plates: A=3 B=4 C=5 D=16 E=46 F=72 G=97 H=126 I=141 J=170 K=190 (load 91.8%)",
      "Doomed. Every way of keeping up A, B, C, D, E, F, G, H, I and J ends in a crash.",
      "States searched: 94,145",
    ])
    check_solve("{spaced(forties)} --memory 1", 3, [
      "Plates: A=2 B=4 C=40 D=40 E=40 F=40 G=40 H=40 I=40 J=40 K=40 L=40 (load 100.0%)",
      too_wide,
      "States searched: 35",
    ])
    check_solve(spaced(undecided_act), 3, [
      "Plates: A=3 B=4 C=8 D=8 E=64 F=64 G=64 H=64 I=64 J=64 K=64 L=64 (load 95.8%)",
      too_wide,
      "States searched: 910",
    ])
  })
}

test "--bar prints a routine in bars, and leaves other answers alone" with scenarios {
  with_tool(() => {
    check_solve("3 4 5 8 --bar 4", 0, [
      "Plates: A=3 B=4 C=5 D=8 (load 90.8%)",
      "Endless. Repeat 8 beats: A C B A | C A B D",
      "States searched: 25",
    ])
    check_solve("4 6 7 9 12 14 16 18 --bar 16", 0, [
      "Plates: A=4 B=6 C=7 D=9 E=12 F=14 G=16 H=18 (load 94.3%)",
      "Endless. Repeat 48 beats: F C A B D E A C G B A F D C A B | H E A D C B A F G C A B D E A H | C B A F D C A B G E A D C B A H",
      "States searched: 577",
    ])
    check_solve("2 4 4 --bar 4", 0, [
      "Plates: A=2 B=4 C=4 (load 100.0%)",
      "Endless. Repeat 4 beats: A C A B",
      "States searched: 4",
    ])
    check_solve("8 8 8 8 8 --bar 3", 0, [
      "Plates: A=8 B=8 C=8 D=8 E=8 (load 62.5%)",
      "Endless. Repeat 6 beats: A B C | D E A",
      "States searched: 0",
    ])
    check_solve("4 4 --bar 7", 0, [
      "Plates: A=4 B=4 (load 50.0%)",
      "Endless. Repeat 7 beats: A B A B A B A",
      "States searched: 0",
    ])
    check_solve("3 4 4 12 --bar 2", 0, [
      "Plates: A=3 B=4 C=4 D=12 (load 91.7%)",
      "Doomed. Every way of keeping up A, B, C and D ends in a crash.",
      "States searched: 23",
    ])
    check_solve("3 4 4 1000000 --memory 1 --bar 4", 3, [
      "Plates: A=3 B=4 C=4 D=1000000 (load 83.3%)",
      out_of_memory,
      "States searched: 27,985",
    ])
  })
}

test "--bar goes on for more bars if filling the last one would drop a plate" with scenarios {
  with_tool(() => {
    check_solve("2 4 4 --bar 3", 0, [
      "Plates: A=2 B=4 C=4 (load 100.0%)",
      "Endless. Repeat 12 beats: A C A | B A C | A B A | C A B",
      "States searched: 4",
    ])
    check_solve("6 6 6 6 6 --bar 4", 0, [
      "Plates: A=6 B=6 C=6 D=6 E=6 (load 83.3%)",
      "Endless. Repeat 16 beats: A B C D | E A B C | D E A B | C D E A",
      "States searched: 0",
    ])

    long = run_command("solve 2 4 8 16 32 64 128 256 512 512 --bar 3")
    expect long.stdout.contains("\nEndless. Repeat 1,536 beats: A B A | C A B | ")
  })
}

test "--bar is from 2 to 16, and is only for solve" with scenarios {
  with_tool(() => {
    for bar in ["-1", "0", "1", "17", "99999999999999999999", "four"] {
      check_refused("solve 2 4 4 --bar {bar}", "from 2 to 16")
    }

    for command in ["", "play", "book 4"] { check_refused("{command} --bar 4", "--bar") }
    expect run_command("solve --help").stdout.contains("in bars of B beats (2 to 16)")
  })
}
