// The command: reads a map of a field, and prints a report on it.
import cli
import io
import system
import ./field { Field }
import ./map_format { fits, is_well_formed, plots_on, zones_on }
import ./report
import ./report_format { is_report_of }
import ./row_list { RowList }
import ./skipping { can_skip, is_rest_of }
import ./splits
import ./survey
import ./threshold { Threshold }
import ./zones

// Decides whether the stressed plots of a narrow field form patches.
data Options {
  // a line for each row: . healthy, # stressed, ? unobserved (- for standard input)
  map: cli.FileOrDash,
  threshold: Threshold,    // declare clustering at this chance or less, such as 0.05 or 1/20
  zones: cli.FileOrDash?,  // a map of known zones, with a capital letter for each plot
  skip_rows: RowList?,     // leave out these rows, such as 1,11-12
  counts: Bool,            // also list how many placements make each number of pairs
}

Options is cli.Cli {
  map as "MAP",
  threshold as "-t --threshold CHANCE",
  zones as "--zones FILE",
  skip_rows as "--skip-rows LIST"
}

const bad_map: u8 = 1
const too_much_to_count: u8 = 1
const bad_option: u8 = 2
const unreadable: u8 = 2
const output_lost: u8 = 3

fn report_error(exit_code: u8, message: Str) -> u8 {
  io.report(exit_code, "patches: {system.unquoted_line(message)}")
}

// The two files can have the same faults, so each message about the zones is labeled.
fn report_zones_error(exit_code: u8, message: Str) -> u8 {
  claim result == exit_code

  report_error(exit_code, "zones: {message}")
}

// The map is well formed, and any zone map fits it.
spec fn are_valid(map: [u8], zone_map: [u8]?) -> Bool {
  map.utf8() is some(text)
    and is_well_formed(text.lines(), :survey)
    and if zone_map is some(bytes) {
      bytes.utf8() is some(letters) and fits(letters.lines(), plots_on(text.lines()))
    }
}

spec fn is_read_from(surveyed: Field, map: [u8], zone_map: [u8]?) -> Bool {
  map.utf8() is some(text)
    and surveyed.rows == plots_on(text.lines())
    and surveyed.skipped is none
    and if zone_map is some(bytes) {
      bytes.utf8() is some(letters)
        and surveyed.zones is some(zoned)
        and zoned == zones_on(letters.lines())
    } else {
      surveyed.zones is none
    }
}

spec fn is_too_much(surveyed: Field) -> Bool {
  surveyed.zones is not none and splits.count_for(surveyed.by_zone(:stressed)) > 20_000
}

// The field gets its report, unless it has zones that are too much to count.
spec fn is_answer_for(field: Field, options: Options, exit_code: u8, printed: [u8]?) -> Bool {
  if is_too_much(field) { return exit_code == too_much_to_count and printed == "" }
  exit_code == output_lost
    or exit_code == 0
      and printed is some(output)
      and is_report_of(output, field, options.threshold, options.counts)
}

// Prints the report on this map, or refuses it, its zones or the rows to skip.
fn answer(map: [u8], zone_map: [u8]?, options: Options) -> u8 {
  claim if are_valid(map, zone_map) {
    any whole: Field {
      is_read_from(whole, map, zone_map) and match options.skip_rows {
        none => is_answer_for(whole, options, result, io.printed())
        some(list) if can_skip(list, whole.rows.size) => any rest: Field {
          is_rest_of(rest, whole, list) and is_answer_for(rest, options, result, io.printed())
        }
        else => result == bad_option and io.printed() == ""
      }
    }
  } else {
    result == bad_map and io.printed() == ""
  }

  claim if result == output_lost { io.with_stdout failed _ }

  text = map.utf8() else return report_error(bad_map, "the map isn't UTF-8 text")
  var surveyed = survey.parse(text) catch e { return report_error(bad_map, e.message(:survey)) }
  if zone_map is some(bytes) {
    letters = bytes.utf8() else return report_zones_error(bad_map, "the map isn't UTF-8 text")
    surveyed = zones.add(surveyed, letters) catch e {
      return report_zones_error(bad_map, e.message())
    }
  }

  spec whole = surveyed
  prove is_read_from(whole, map, zone_map)
  if options.skip_rows is some(list) {
    surveyed = skipping.drop_rows(surveyed, list) catch e {
      return report_error(bad_option, e.message())
    }
  }

  if zone_map is not none and zones.are_too_much(surveyed) {
    return report_zones_error(too_much_to_count, zones.too_much_message())
  }

  output = report.of(surveyed, options.threshold, with_counts: options.counts)
  io.with_stdout(print => print(output)) catch e {
    return report_error(output_lost, "the report is incomplete: {e}")
  }

  0
}

// Reads a whole file, or standard input if there's no path.
fn read_input(path: Path?) -> List<u8> {
  claim before io.reader_or_stdin(opened) { identical(opened, path) }
  claim before io.Reader.read_all(reader, _) {
    any io.reader_or_stdin(_) returned opened { identical(opened, reader) }
  }

  claim if succeeds {
    any io.Reader.read_all(_, _) returned contents { contents == result }
  }

  io.reader_or_stdin(path).read_all()
}

// When cli.read refuses the command line, it doesn't say which options it found, so they're
// looked for here. A value that starts with a dash has to be joined to its option, so until
// `--`, an argument with this name can only be the option.
fn was_skip_rows_given() -> Bool {
  for argument in Env.args() {
    if argument == "--" { break }
    if argument.cut('=').0 == "--skip-rows" { return true }
  }

  false
}

// A list that has a space in it, or is left out, looks like the wrong number of maps.
fn with_list_advice(error: cli.Error) -> cli.Error {
  if error.reason is not :too_few | :too_many or not was_skip_rows_given() { return error }
  cli.invalid("patches", "{error}, and --skip-rows takes one list with no spaces, such as 1,11-12")
}

fn main() -> u8 {
  // The one answer is for the options that were given and the files that they name.
  claim before answer(map, zone_map, options) {
    (any cli.read<Options>(_, _, _, _, _) returned given { identical(given, options) })
      and (any read_input(path) returned contents {
        identical(path, options.map.path()) and contents == map
      })
      and if options.zones is some(file) {
        any read_input(path) returned contents {
          identical(path, file.path()) and zone_map is some(bytes) and contents == bytes
        }
      } else {
        zone_map is none
      }
  }

  claim before io.reader_or_stdin(path) {
    any cli.read<Options>(_, _, _, _, _) returned given {
      identical(path, given.map.path())
        or given.zones is some(file) and identical(path, file.path())
    }
  }

  claim answer.calls.size <= 1
  claim every answer(_, _, _) returned code { result == code }
  claim after read_input(_) returned _ { answer called or read_input failed _ }
  claim never uses Stdout except [answer, cli.read, cli.report]

  options = cli.read<Options>("patches") catch e { return cli.report(with_list_advice(e)) }
  if options.map.path() is none and options.zones is some(file) and file.path() is none {
    return cli.report(cli.invalid("patches", "the map and --zones can't both be standard input"))
  }

  map = read_input(options.map.path()) catch e { return report_error(unreadable, "{e}") }
  file = options.zones else return answer(map, none, options)
  zone_map = read_input(file.path()) catch e { return report_zones_error(unreadable, "{e}") }
  answer(map, zone_map, options)
}
