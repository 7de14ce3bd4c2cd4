// convert-burials [--section NAME]... [--report FILE]
//
// Converts the old register at REGISTER_URL into graves, and lists the contradictions in it.
import cli
import error
import io
import settings
import time
import ./dates { Date }
import ./places { SectionName }
import ./plan { Cemetery, Plan }
import ./problems { Problem }
import ./register { Register }
import ./report

// Converts a cemetery's burial register into graves, and lists its contradictions as CSV.
data Options {
  sections: List<SectionName> = [],  // a section of the cemetery, to create if it's missing
  report: cli.File?,                 // save the list here, for a spreadsheet, and don't print it
}

Options is cli.Cli { sections as "-s --section NAME", report as "--report FILE" }

// The ways that a run can fail. Each one holds the message for the user.
type Failure = bad_setting(LogLine) | unfinished(LogLine) | report_lost(LogLine)

table exit_code(failure: Failure) -> u8 {
  :bad_setting(_) => 2
  :unfinished(_)  => 3
  :report_lost(_) => 4
}

fn connect() -> Register {
  Register(settings.url("REGISTER_URL") else fail error.other("REGISTER_URL isn't set"))
}

// The date in the earliest time zone, so that a burial held today is never in the future.
fn today() -> Date {
  dates.parse("{time.date(Clock.now() + 14h)}") else panic("the clock's year has four digits")
}

fn write_report(found: [Problem], file: cli.File?) {
  // Excel needs the byte-order mark to show accented names.
  mark = if file is none { "" } else { "\u{feff}" }
  io.save_or_print(file?.path(), add => add("{mark}{report.table_of(found)}")) catch e {
    fail Failure.report_lost("can't write the list of problems: {e}")
  }
}

fn run(options: Options) -> u8 {
  old_register = connect() catch e { fail Failure.bad_setting("{e}") }
  rows = old_register.rows() catch e { fail Failure.unfinished("can't read the register: {e}") }
  planned = Plan(rows, Cemetery {}, options.sections, today())
  write_report(planned.problems, options.report)
  if planned.problems.is_empty() { 0 } else { 1 }
}

fn main() -> u8 {
  options = cli.read<Options>("convert-burials") catch e { return cli.report(e) }
  run(options) catch failure {
    message = match failure {
      :bad_setting(line) | :unfinished(line) | :report_lost(line) => line
    }

    io.report(exit_code(failure), "convert-burials: {message}")
  }
}
