// convert-burials [--section NAME]... [--report FILE]
//
// Converts the old register at REGISTER_URL into graves on the new service at SERVICE_URL, whose
// token is SERVICE_TOKEN, and lists the contradictions that hold any back.
import cli
import error
import io
import settings
import time
import ./dates { Date }
import ./places { SectionName }
import ./plan { Plan }
import ./problems { Problem }
import ./register { Register }
import ./report
import ./service { Revision, Service }

// Converts a cemetery's burial register into graves, and lists its contradictions as CSV.
data Options {
  sections: List<SectionName> = [],  // a section of the cemetery, to create if it's missing
  report: cli.File?,                 // save the list here, for a spreadsheet, and don't print it
}

Options is cli.Cli { sections as "-s --section NAME", report as "--report FILE" }

// The ways that a run can fail. Each one holds the message for the user.
type Failure = bad_setting(LogLine) | unfinished(LogLine) | report_lost(LogLine)

table exit_code(failure: Failure) -> u8 {
  :bad_setting(_) => 2
  :unfinished(_)  => 3
  :report_lost(_) => 4
}

fn connect() -> (Register, Service) {
  register_url = settings.url("REGISTER_URL") else fail error.other("REGISTER_URL isn't set")
  service_url = settings.url("SERVICE_URL") else fail error.other("SERVICE_URL isn't set")
  (Register(register_url), Service(service_url))
}

// The date in the earliest time zone, so that a burial held today is never in the future.
fn today() -> Date {
  dates.parse("{time.date(Clock.now() + 14h)}") else panic("the clock's year has four digits")
}

fn write_report(found: [Problem], file: cli.File?) {
  // Excel needs the byte-order mark to show accented names.
  mark = if file is none { "" } else { "\u{feff}" }
  io.save_or_print(file?.path(), add => add("{mark}{report.table_of(found)}")) catch e {
    fail Failure.report_lost("can't write the list of problems: {e}")
  }
}

const rooms_per_request = 500

fn apply(planned: Plan, new_service: Service, planned_from: Revision) {
  var revision = planned_from
  for rooms in planned.withheld_rooms.chunks(rooms_per_request) {
    revision = new_service.set_rooms(revision, rooms)
  }

  if not planned.new_sections.is_empty() {
    revision = new_service.add_sections(revision, planned.new_sections)
  }

  for group in planned.groups { revision = new_service.save_graves(revision, group) }
  for rooms in planned.corrected_rooms.chunks(rooms_per_request) {
    revision = new_service.set_rooms(revision, rooms)
  }
}

fn run(options: Options) -> u8 {
  (old_register, new_service) = connect() catch e { fail Failure.bad_setting("{e}") }

  // The service is read first, so that the rows are never older than what another run has saved.
  (saved, revision) = new_service.cemetery() catch e {
    fail Failure.unfinished("can't read the new service: {e}")
  }

  rows = old_register.rows() catch e { fail Failure.unfinished("can't read the register: {e}") }

  planned = Plan(rows, saved, options.sections, today())
  apply(planned, new_service, revision) catch e {
    fail Failure.unfinished("can't finish saving to the new service, so run this again: {e}")
  }

  write_report(planned.problems, options.report)
  if planned.problems.is_empty() { 0 } else { 1 }
}

fn main() -> u8 {
  options = cli.read<Options>("convert-burials") catch e { return cli.report(e) }
  run(options) catch failure {
    message = match failure {
      :bad_setting(line) | :unfinished(line) | :report_lost(line) => line
    }

    io.report(exit_code(failure), "convert-burials: {message}")
  }
}
