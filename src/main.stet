// The command. It reads all of the uploads first, so a bad line never leaves half a diary.
import cli
import io
import system
import time
import ./corrections { Refusal }
import ./diary { Diary }
import ./records { Uploads }
import ./report
import ./wearer_clock { ZoneProblem }

// Prints a sleep diary from a ring's records and any corrections. With no FILE, it reads standard
// input.
data Options {
  files: List<cli.FileOrDash>,
  max_gap: Duration?,  // the longest break that's joined (by default 1h, or 2h in a broken night)
  min_nap: Duration?,  // fold each day's naps with less than TIME asleep into one "Dozes" line
}

Options is cli.Cli { files as "FILE" }

// This rounds up, so that a nap of 1s is under a limit of 1.5s.
fn Options.min_nap_seconds(self) -> Int {
  claim every seconds: Int {
    (seconds < result) == (seconds * 1_000_000 < (@min_nap?.micros() else 0))
  }

  (@min_nap else 0s).micros().ceil_div(1_000_000)
}

// Each case holds the message for the user.
type Failure = bad_input(Text) | read_failed(Text) | write_failed(Text)

fn read_into(edit uploads: Uploads, path: Path?, name: Str) {
  // The input is read, however long its lines are.
  claim if succeeds {
    any io.Reader.each_line(max_line_bytes: limit) returned _ { limit == system.no_limit }
  }

  // No line is skipped for being bad, and no earlier file's records or corrections are lost.
  claim if succeeds { Uploads.add_line never failed }
  claim (old uploads).records.is_prefix_of(uploads.records)
  claim (old uploads).corrections.is_prefix_of(uploads.corrections)

  var line_number = 0
  io.reader_or_stdin(path).each_line(line => {
    // Each line is added, whole.
    claim if succeeds {
      any Uploads.add_line(_, added, _, _) returned _ { added == line }
    }

    line_number += 1
    uploads.add_line(line, name, line_number)
  }) catch e {
    match e {
      records.Problem(problem) => fail Failure.bad_input("{name}:{line_number}: {problem.message}")
      io.Error(reason) => fail Failure.read_failed("{reason}")
    }
  }
}

fn describe(problem: ZoneProblem) -> Text {
  match problem {
    :missing(at) => "the wearer's time zone isn't known when the records begin; "
      + "add a line such as: zone {utc(at)} Europe/Berlin"
    :conflicting(at, first, second) => "the zone at {utc(at)} is given as both {first} and {second}"
  }
}

fn utc(instant: Int) -> Text { "{time.Timestamp.of(Moment.from_seconds(instant))}" }

fn run(options: Options) {
  // What's printed is the whole report of the diary, and only once all of the input is accepted.
  claim before io.with_stdout(_) { read_into never failed and Diary.of returned _ }
  claim if succeeds {
    any Diary.of(_, max_gap) returned assembled {
      max_gap == options.max_gap?.seconds()
        and io.printed() == report.text(assembled, options.min_nap_seconds()).bytes
    }
  }

  // Each file is read, or else standard input.
  claim if succeeds { read_into returned _ }
  claim if succeeds {
    every file in options.files {
      any read_into(_, _, name) returned _ { name == file.text() }
    }
  }

  var uploads = Uploads()
  if options.files.is_empty() { read_into(edit uploads, none, "-") }
  for file in options.files { read_into(edit uploads, file.path(), file.text()) }

  assembled = Diary.of(uploads, options.max_gap?.seconds()) catch e {
    match e {
      ZoneProblem(problem) => fail Failure.bad_input(describe(problem))
      Refusal { source, fault } =>
        fail Failure.bad_input("{source.file}:{source.line_number}: {fault.message}")
    }
  }

  io.with_stdout(add => add(report.text(assembled, options.min_nap_seconds()))) catch e {
    fail Failure.write_failed("the diary is incomplete: {e}")
  }
}

fn report_error(exit_code: u8, message: Str) -> u8 {
  io.report(exit_code, "nights: {system.unquoted_line(message)}")
}

fn main() -> u8 {
  options = cli.read<Options>("nights") catch e { return cli.report(e) }
  run(options) catch failure {
    return match failure {
      :bad_input(message) => report_error(1, message)
      :read_failed(message) => report_error(2, message)
      :write_failed(message) => report_error(3, message)
    }
  }

  0
}
