// The command: reads a map of a field, and prints a report on it.
import cli
import io
import system
import ./field
import ./report
import ./threshold { Threshold }

// Decides whether the stressed plots of a narrow field form patches.
data Options {
  map: cli.FileOrDash,   // a line for each row: . healthy, # stressed, ? unobserved
  threshold: Threshold,  // declare clustering at this chance or less, such as 0.05 or 1/20
  counts: Bool,          // also list how many placements make each number of pairs
}

Options is cli.Cli { map as "MAP", threshold as "-t --threshold CHANCE" }

const bad_map: u8 = 1
const unreadable: u8 = 2
const output_lost: u8 = 3

fn report_error(exit_code: u8, message: Str) -> u8 {
  io.report(exit_code, "patches: {system.unquoted_line(message)}")
}

fn main() -> u8 {
  options = cli.read<Options>("patches") catch e { return cli.report(e) }
  map = io.reader_or_stdin(options.map.path()).read_all() catch e {
    return report_error(unreadable, "{e}")
  }

  text = map.utf8() else return report_error(bad_map, "the map isn't UTF-8 text")
  surveyed = field.parse(text) catch e { return report_error(bad_map, e.message()) }
  output = report.of(surveyed, options.threshold, with_counts: options.counts)
  io.with_stdout(print => print(output)) catch e {
    return report_error(output_lost, "the report is incomplete: {e}")
  }

  0
}
