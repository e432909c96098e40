// The command: reads a map of a field, and prints a report on it.
import cli
import io
import system
import ./field
import ./map_format { is_well_formed, plots_on }
import ./report
import ./report_format { is_report_of }
import ./threshold { Threshold }

// Decides whether the stressed plots of a narrow field form patches.
data Options {
  map: cli.FileOrDash,   // a line for each row: . healthy, # stressed, ? unobserved
  threshold: Threshold,  // declare clustering at this chance or less, such as 0.05 or 1/20
  counts: Bool,          // also list how many placements make each number of pairs
}

Options is cli.Cli { map as "MAP", threshold as "-t --threshold CHANCE" }

const bad_map: u8 = 1
const unreadable: u8 = 2
const output_lost: u8 = 3

fn report_error(exit_code: u8, message: Str) -> u8 {
  io.report(exit_code, "patches: {system.unquoted_line(message)}")
}

// Prints the report on this map, or refuses it.
fn answer(map: [u8], options: Options) -> u8 {
  claim if map.utf8() is some(text) and is_well_formed(text.lines(), :survey) {
    result == output_lost
      or result == 0 and any surveyed: field.Field {
        surveyed.rows == plots_on(text.lines())
          and io.printed() is some(output)
          and is_report_of(output, surveyed, options.threshold, options.counts)
      }
  } else {
    result == bad_map and io.printed() == ""
  }

  claim if result == output_lost { io.with_stdout failed _ }

  text = map.utf8() else return report_error(bad_map, "the map isn't UTF-8 text")
  surveyed = field.parse(text) catch e { return report_error(bad_map, e.message(:survey)) }
  output = report.of(surveyed, options.threshold, with_counts: options.counts)
  io.with_stdout(print => print(output)) catch e {
    return report_error(output_lost, "the report is incomplete: {e}")
  }

  0
}

fn main() -> u8 {
  // The one answer is for the options that were given and the map that was read.
  claim before answer(map, options) {
    (any cli.read<Options>(_, _, _, _, _) returned given { identical(given, options) })
      and any io.Reader.read_all(_, _) returned contents { contents == map }
  }

  claim before io.reader_or_stdin(path) {
    any cli.read<Options>(_, _, _, _, _) returned given { identical(path, given.map.path()) }
  }

  claim before io.Reader.read_all(reader, _) {
    any io.reader_or_stdin(_) returned opened { identical(opened, reader) }
  }

  claim answer.calls.size <= 1
  claim every answer(_, _) returned code { result == code }
  claim after io.Reader.read_all(_, _) returned _ { answer called }
  claim never uses Stdout except [answer, cli.read, cli.report]

  options = cli.read<Options>("patches") catch e { return cli.report(e) }
  map = io.reader_or_stdin(options.map.path()).read_all() catch e {
    return report_error(unreadable, "{e}")
  }

  answer(map, options)
}
