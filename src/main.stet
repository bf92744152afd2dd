// The command. Only this module touches the outside world.
import cli
import io
import system
import ./diary
import ./poster

const program = "how-long"

// Draws a log of dated memories as an island, in SVG.
data Options {
  log: cli.FileOrDash,  // lines such as "2019-04-27 Found the blue ball", or - for standard input
}

Options is cli.Cli { log as "LOG" }

fn run(options: Options) {
  memories = diary.parse(io.reader_or_stdin(options.log.path()).read_all())
  io.write_stdout(poster.draw(memories, 0))
}

fn main() -> u8 {
  options = cli.read<Options>(program) catch e { return cli.report(e) }
  run(options) catch e {
    return match e {
      diary.Unreadable(why) => io.report(1, "how-long: {system.unquoted_line(why.message())}")
      io.Error(why) => io.report(2, "how-long: {why}")
    }
  }

  0
}
