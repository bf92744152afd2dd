// The command. Only this module touches the outside world.
import cli
import io
import system
import ./diary
import ./invent
import ./poster

const program = "how-long"

// Draws a log of dated memories as an island on a seed packet, in SVG. Without a log, a seed
// invents one.
data Options {
  log: cli.FileOrDash?,  // lines such as "2019-04-27 Found the blue ball", or - for standard input
  seed: Int?,  // varies the island and the inks (default: 0 with a log, and random without)
  out: cli.File?,  // save to this file, and print nothing
  print_log: Bool,  // give the log itself, in order, in place of the poster
}

Options is cli.Cli { log as "LOG", seed as "-s --seed N", out as "-o --out FILE" }

type WouldOverwriteLog {}

// Refuses a log that `out` would replace, even one that comes by `< file`.
fn read_log(log: cli.FileOrDash, out: cli.File?) -> List<u8> {
  if log.path() is some(path) {
    if out is some(named) and io.is_same_file(path, named.path()) { fail WouldOverwriteLog {} }
    return io.reader(path).read_all()
  }

  file = io.open_stdin() else return io.read_stdin()
  if out is some(named)
      and io.stat(named.path()) is some(target)
      and target.is_same_file(file.stat()) {
    fail WouldOverwriteLog {}
  }

  file.read_all()
}

fn run(options: Options) {
  seed = options.seed else if options.log is none { Random.below(100_000) } else { 0 }
  memories = if options.log is some(log) {
    diary.parse(read_log(log, options.out))
  } else {
    invent.diary_from(seed)
  }

  output = if options.print_log { memories.to_log() } else { poster.draw(memories, seed) }
  io.save_or_print(options.out?.path(), add => add(output))
}

fn main() -> u8 {
  options = cli.read<Options>(program) catch e { return cli.report(e) }
  run(options) catch e {
    return match e {
      diary.Unreadable(why) => io.report(1, "how-long: {system.unquoted_line(why.message())}")
      WouldOverwriteLog(_) => io.report(2, "how-long: --out is the log itself")
      io.Error(why) => io.report(2, "how-long: {why}")
    }
  }

  0
}
