// These tests run the real main on a simulated machine.
import server/scenarios {
  CommandResult, read_file, read_file_bytes, run_command, start_command, write_file,
}

const flat = "# The Flat\n2018-05-02 Got the keys\n2019-07-14 Painted the hall\n2021-02-20 Left\n"

fn with_tool(scene: fn()) {
  scenarios.run(main, autostart: false, files: [("flat", flat), ("bad", "2020-01-01\n")], scene)
}

test "a log is read from a file or from standard input" with scenarios {
  with_tool(() => {
    expect run_command("flat") == CommandResult { stdout: poster.draw(log_format.parse(flat), 0) }
    expect run_command("-", input: flat) == run_command("flat")
  })
}

test "a bad log exits with 1, and a missing one with 2" with scenarios {
  with_tool(() => {
    expect run_command("bad") == CommandResult {
      exit_code: 1,
      stderr: "how-long: line 1: there's a date here, but no memory after it\n",
    }

    expect run_command("-", input: "")
      == CommandResult { exit_code: 1, stderr: "how-long: the log has no memories in it\n" }
    expect run_command("missing.txt") == CommandResult {
      exit_code: 2,
      stderr: "how-long: \"missing.txt\": no such file or folder\n",
    }
  })
}

test "a seed invents a log, which gives the same poster when it's fed back" with scenarios {
  with_tool(() => {
    log = run_command("--seed 7 --print-log").stdout
    expect log == log_format.to_log(invent.diary_from(7))
    expect run_command("- --seed 7", input: log) == run_command("--seed 7")
    expect run_command("").stdout.starts_with("<svg")
  })
}

test "--out saves the poster, but never over the log, nor for a bad log" with scenarios {
  with_tool(() => {
    expect run_command("flat -o flat.svg") == CommandResult {}
    expect run_command("bad -o flat.svg").exit_code == 1
    expect read_file("flat.svg") == run_command("flat").stdout
    expect run_command("flat -o ./flat")
      == CommandResult { exit_code: 2, stderr: "how-long: --out is a log, so it was left alone\n" }
    expect read_file("flat") == flat
  })
}

test "a log that comes through a pipe isn't replaced by its poster" with scenarios {
  with_tool(() => {
    expect run_command("- -o flat", input: flat).exit_code == 2
    expect read_file("flat") == flat
  })
}

test "a log that tee saves while the program waits for it isn't replaced" with scenarios {
  log = "2020-01-01 Moved in\n"
  with_tool(() => {
    tool = start_command("- --out log.txt")
    expect tool.wait_for_exit(1s) is none
    write_file("log.txt", log)
    tool.type_text(log)
    tool.close_input()
    expect tool.wait_for_exit(1m) == 2
    expect read_file("log.txt") == log
  })
}

test "a log that's saved as UTF-16 isn't replaced" with scenarios {
  saved = concat([[0xff, 0xfe], "2020-01-01 Moved in\r\n".bytes.flat_map(byte => [byte, 0])])
  with_tool(() => {
    write_file("log.txt", saved)
    expect run_command("flat --out log.txt").exit_code == 2
    expect read_file_bytes("log.txt") == saved
  })
}

test "no command line replaces a file that has a memory in it" with scenarios {
  kept = each(
    flat,
    "\u{feff}2020-01-01,Walk",
    "date,what\r2020-01-01,Walk\roops",
    "# Title\u{2029}2020-01-01 Walk",
    "2020-01-01\u{b}Walk",
  )

  source = each("", "-", "flat", "kept")
  product = each("", "--print-log")
  with_tool(() => {
    write_file("kept", kept)
    expect run_command("--seed 1 {source} {product} -o kept", input: flat).exit_code == 2
    expect read_file("kept") == kept
  })
}

test "--out replaces a file that isn't a log, even a poster that quotes memories" with scenarios {
  set_time_limit(120s)
  before = each("", "# A title\n2020-01-01\n", poster.draw(log_format.parse(flat), 1))
  with_tool(() => {
    write_file("old", before)
    expect run_command("flat --print-log -o old") == CommandResult {}
    expect read_file("old") == flat
  })
}

test "a name with no room is refused by its line, except by --print-log" with scenarios {
  wide = "W".repeat(60)
  log = "2021-02-20 Left\r\n> name: Door\r\n\r\n2018-05-02 {wide}\r\n>name:  {wide}\r\n"
  with_tool(() => {
    expect run_command("- -o new.svg", input: log) == CommandResult {
      exit_code: 1,
      stderr: "how-long: line 5: the sea has no room for this name, so try a shorter one, or another seed\n",
    }

    expect read_file("new.svg") is none
    expect run_command("- --print-log", input: log) == CommandResult {
      stdout: "2018-05-02 {wide}\n> name: {wide}\n2021-02-20 Left\n> name: Door\n",
    }
  })
}

test "notes that clash are refused and nothing is written, even for --print-log" with scenarios {
  product = each("", "--print-log")
  log = "2019-01-10 In\n2019-06-20 Clinic\n> quote\n> name: The Corridor\n> quiet\n2020-03-15 Out"
  with_tool(() => {
    expect run_command("- {product} -o new", input: log) == CommandResult {
      exit_code: 1,
      stderr: "how-long: line 5: a memory can't be both quiet and quoted\n",
    }

    expect read_file("new") is none
  })
}

test "a note after a word processor's line break is obeyed" with scenarios {
  log = """
    # The flat\u{2029}2019-01-05 Moved in\u{b}2019-05-11 Mum's funeral\u{2028}> quiet
    2019-06-01 Tea > coffee, and shouting > quietly fuming
    2019-12-01 -5 outside

    """
  printed = """
    # The flat
    2019-01-05 Moved in
    2019-05-11 Mum's funeral
    > quiet
    2019-06-01 Tea > coffee, and shouting > quietly fuming
    2019-12-01 -5 outside

    """
  with_tool(() => {
    expect run_command("- --print-log", input: log) == CommandResult { stdout: printed }
    picture = run_command("-", input: log).stdout
    expect picture.contains("Moved in") and not picture.lower_ascii().contains("funeral")
  })
}

test "a note that ends a memory's line or a name's is refused" with scenarios {
  (log, line) = each(
    ("2019-01-05 Moved in\n2019-05-11 Mum's funeral > quiet\n2019-09-07 Left\n", 2),
    (
      "2019-01-05 Moved in\u{b}2019-05-11 Mum's funeral\n> name: Margaret's Rest >Quiet\n2019-09-07 Left\n",
      3,
    ),
  )

  product = each("", "--print-log")
  with_tool(() => {
    expect run_command("- {product}", input: log) == CommandResult {
      exit_code: 1,
      stderr: "how-long: line {line}: a note needs its own line, under its memory\n",
    }
  })
}

test "a short log may quote the firsts of two months" with scenarios {
  log = """
    2023-05-21 Opened the kiosk
    2023-06-01 Ran out of cones
    > quote
    2023-07-01 The freezer broke
    > quote
    2023-07-10 Pulled down the shutter

    """
  with_tool(() => {
    expect run_command("- --print-log", input: log) == CommandResult { stdout: log }
  })
}

test "a short log can't quote two days with weekly pegs, and is told the rule by weeks"
    with scenarios {
  product = each("", "--print-log")
  log = """
    2023-06-05 Launched the boat
    2023-06-19 Ran aground
    > quote
    2023-06-12 Saw a seal
    > quote
    2023-06-30 Sold the boat
    """
  with_tool(() => {
    expect run_command("- {product}", input: log) == CommandResult {
      exit_code: 1,
      stderr: "how-long: line 5: no row is left for this quotation: one can be from 1 January or the log's first or last day, and two from other days, but in a log of 90 days or fewer, only one of those from the same day of the week as the log's first\n",
    }
  })
}

test "the help explains each note" with scenarios {
  with_tool(() => {
    help = run_command("--help").stdout
    expect ["> name: ", "> quote ", "> quiet "].all(note => help.contains("\n{note}"))
    expect help.contains("90 days or fewer")
  })
}

test "--print-log sorts and tidies a log, whatever its marks and line endings" with scenarios {
  log = [
    "\u{feff}## Learning C# ##\r\n",
    "2020-03-01 | Gave  it up\r\n",
    "2020-02-29,Wrote\tthe loop\r",
    "2020-02-29—Broke the loop\r\n",
    "# > quiet\r\n",
    "2020-01-06: - 5 outside, stayed in\r\n",
  ]

  printed = """
    # Learning C#
    2020-01-06 - - 5 outside, stayed in
    2020-02-29 Wrote the loop
    2020-02-29 Broke the loop
    2020-03-01 Gave it up

    """
  with_tool(() => {
    expect run_command("- --print-log", input: log.join("")) == CommandResult { stdout: printed }
  })
}

test "a refusal counts blank lines and soft breaks, and comments aren't memories" with scenarios {
  wide = "W".repeat(60)
  (arguments, log, why) = each(
    ("-", "2020-02-29 Moved in\n\n2021-02-29 Moved out\n", "line 3: expected a real date"),
    ("-", "# The flat\n\n# 2019-01-05 Moved in\n", "the log has no memories"),
    (
      "- --print-log",
      "2019-01-05 Moved in\u{c}2019-05-11 Painted the hall\n> name: \u{200b}\n",
      "line 3: there's no name",
    ),
    (
      "-",
      "2021-02-20 Left\u{2028}> name: Door\r\n\r\n2018-05-02 Got the keys\n> name: {wide}\n",
      "line 5: the sea has no room",
    ),
  )

  with_tool(() => {
    refusal = run_command(arguments, input: log)
    expect refusal.exit_code == 1 and refusal.stdout == ""
    expect refusal.stderr.starts_with("how-long: {why}")
  })
}

test "--out spares a log whose only entry is refused" with scenarios {
  crete = "# Crete\n2020-01-01-05 Crete\n"
  with_tool(() => {
    write_file("crete.txt", crete)
    expect run_command("--seed 1 --out crete.txt")
      == CommandResult { exit_code: 2, stderr: "how-long: --out is a log, so it was left alone\n" }
    expect run_command("crete.txt --print-log") == CommandResult {
      exit_code: 1,
      stderr: "how-long: line 2: a dash joins this date to a number, so give just one date, and a space before the memory\n",
    }

    expect read_file("crete.txt") == crete
  })
}

test "a long log is told the rule for quotations by months" with scenarios {
  log = "2019-01-10 In\n2019-05-01 Beans\n> quote\n2019-09-01 Plums\n> quote\n2020-03-15 Out"
  with_tool(() => {
    expect run_command("-", input: log) == CommandResult {
      exit_code: 1,
      stderr: "how-long: line 5: no row is left for this quotation: one can be from 1 January or the log's first or last day, and two from other days, but only one of those from the first of a month\n",
    }
  })
}
