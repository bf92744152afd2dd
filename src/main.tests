// These tests run the real main on a simulated machine.
import server/scenarios { CommandResult, run_command }

const flat = "# The Flat\n2018-05-02 Got the keys\n2019-07-14 Painted the hall\n2021-02-20 Left\n"

fn with_tool(scene: fn()) {
  scenarios.run(main, autostart: false, files: [("flat", flat), ("bad", "2020-01-01\n")], scene)
}

test "a log is read from a file or from standard input" with scenarios {
  with_tool(() => {
    expect run_command("flat") == CommandResult { stdout: poster.draw(diary.parse(flat), 0) }
    expect run_command("-", input: flat) == run_command("flat")
  })
}

test "a bad log exits with 1, and a missing one with 2" with scenarios {
  with_tool(() => {
    expect run_command("bad") == CommandResult {
      exit_code: 1,
      stderr: "how-long: line 1: there's a date here, but no memory after it\n",
    }

    expect run_command("-", input: "")
      == CommandResult { exit_code: 1, stderr: "how-long: the log has no memories in it\n" }
    expect run_command("x")
      == CommandResult { exit_code: 2, stderr: "how-long: \"x\": no such file or folder\n" }
  })
}
