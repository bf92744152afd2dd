// The command. Only this module touches the outside world.
import cli
import io
import system
import ./diary

const program = "how-long"

// Reads a log of dated memories, and prints it in order.
data Options {
  log: cli.FileOrDash,  // lines such as "2019-04-27 Found the blue ball", or - for standard input
}

Options is cli.Cli { log as "LOG" }

fn run(options: Options) {
  memories = diary.parse(io.reader_or_stdin(options.log.path()).read_all())
  io.write_stdout(memories.to_log())
}

fn main() -> u8 {
  options = cli.read<Options>(program) catch e { return cli.report(e) }
  run(options) catch e {
    return match e {
      diary.Unreadable(why) => io.report(1, "how-long: {system.unquoted_line(why.message())}")
      io.Error(why) => io.report(2, "how-long: {why}")
    }
  }

  0
}
