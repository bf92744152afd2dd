// The command. Only this module touches the outside world.
import cli
import io
import system
import ./chart
import ./invent
import ./log_format
import ./log_search
import ./mistakes { Unreadable }
import ./poster

const program = "how-long"

// Draws a log of dated memories as an island on a seed packet, in SVG. Without a log, a seed
// invents one.
//
// A line of the log that begins with > is a note on the memory above it:
// > name: Margaret's Rest  gives its place this name, which no other place may have
// > quote                  puts it on the back
// > quiet                  keeps its words out of the poster, and shows only its date
//
// You can choose 26 names and three quotations: one from 1 January or the log's first or last day,
// and two from other days, but only one of those from a day with a peg in the middle row. That's
// the first of a month, or in a log of 90 days or fewer, which is sown by weeks, every seventh day
// after the first. Notes never change the shore, the yields or the inks.
data Options {
  log: cli.FileOrDash?,  // lines such as "2019-04-27 Found the blue ball", or - for standard input
  seed: Int?,  // varies the island and the inks (default: 0 with a log, and random without)
  out: cli.File?,  // save to this file, and print nothing
  print_log: Bool,  // give the log itself, in order and with its notes, in place of the poster
}

Options is cli.Cli { log as "LOG", seed as "-s --seed N", out as "-o --out FILE" }

type WouldOverwriteLog {}

// This goes by what's in the file, since a log that comes through a pipe has no name to compare.
fn holds_a_log(path: Path) -> Bool {
  io.stat(path)?.kind == :file and log_search.has_a_memory(io.read(path))
}

spec fn has_just_found_no_log() -> Bool {
  last holds_a_log returned false
    and after io.Reader.read_all returned _ { holds_a_log returned false }
    and after poster.draw returned _ { holds_a_log returned false }
}

fn run(options: Options) {
  // A log can be saved at --out at any time, so a look from before the slow steps doesn't count.
  claim before io.save_or_print(_, _) { options.out is none or has_just_found_no_log() }
  claim never uses files except [files.read, io.save_or_print]

  if options.out is some(out) and holds_a_log(out.path()) { fail WouldOverwriteLog {} }

  seed = options.seed else if options.log is none { Random.below(100_000) } else { 0 }
  log = if options.log is some(file) {
    io.reader_or_stdin(file.path()).read_all()
  } else {
    List<u8>()
  }

  diary = if options.log is none { invent.diary_from(seed) } else { log_format.parse(log) }
  output = if options.print_log {
    log_format.to_log(diary)
  } else {
    poster.draw(diary, seed) catch chart.NoRoom(e) {
      line = log_format.line_of_name(log, e.name) else panic("a chosen name comes from the log")
      fail Unreadable.line(line, :no_room)
    }
  }

  // Reading and drawing take time, in which a log may have been saved there, as by `tee`.
  if options.out is some(out) and holds_a_log(out.path()) { fail WouldOverwriteLog {} }
  io.save_or_print(options.out?.path(), add => add(output))
}

fn main() -> u8 {
  options = cli.read<Options>(program) catch e { return cli.report(e) }
  run(options) catch e {
    return match e {
      Unreadable(why) => io.report(1, "how-long: {system.unquoted_line(why.message())}")
      WouldOverwriteLog(_) => io.report(2, "how-long: --out is a log, so it was left alone")
      io.Error(why) => io.report(2, "how-long: {why}")
    }
  }

  0
}
