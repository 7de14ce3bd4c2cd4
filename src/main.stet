// convert-burials [--section NAME]... [--only NAME]... [--findings FILE] [--report FILE]
//   [--dry-run]
//
// Converts the old register at REGISTER_URL into graves on the new service at SERVICE_URL, whose
// token is SERVICE_TOKEN, and lists the contradictions that hold any back.
import cli
import error
import io
import settings
import time
import web
import ./dates { Date }
import ./findings { Finding }
import ./places { SectionName }
import ./plan { Plan }
import ./problems { Problem }
import ./records { Row }
import ./register { Register }
import ./report
import ./saving { Progress }
import ./scopes { Scope }
import ./service { Service }

// Converts a cemetery's burial register into graves, and lists its contradictions as CSV.
data Options {
  sections: List<SectionName> = [],  // a section of the cemetery, to create if it's missing
  only: List<Text> = [],             // convert this section, and leave the others for later
  findings: cli.File?,               // a CSV file of untraced burials and probed graves
  report: cli.File?,                 // save the list here, for a spreadsheet, and don't print it
  is_dry_run: Bool,                  // list the problems, but change nothing
}

Options is cli.Cli {
  sections as "-s --section NAME",
  only as "--only NAME",
  findings as "--findings FILE",
  report as "--report FILE",
  is_dry_run as "-n --dry-run"
}

// The ways that a run can fail. Each one holds the message for the user.
type Failure = bad_setting(LogLine) | unfinished(LogLine) | report_lost(LogLine)

table exit_code(failure: Failure) -> u8 {
  :bad_setting(_) => 2
  :unfinished(_)  => 3
  :report_lost(_) => 4
}

fn connect() -> (Register, Service) {
  register_url = settings.url("REGISTER_URL") else fail error.other("REGISTER_URL isn't set")
  service_url = settings.url("SERVICE_URL") else fail error.other("SERVICE_URL isn't set")
  (Register(register_url), Service(service_url))
}

fn read_findings(named: cli.File?, report_file: cli.File?) -> List<Finding> {
  file = named else return []
  contents = io.read(file.path()) catch e {
    fail Failure.bad_setting("can't read the findings: {e}")
  }

  // A report that can't be looked at is noticed when it's written.
  if report_file is some(list) and (io.is_same_file(file.path(), list.path()) catch _ { false }) {
    fail Failure.bad_setting("--report would overwrite the findings")
  }

  findings.parse(contents, today()) catch bad {
    fail Failure.bad_setting("can't read the findings: line {bad.line}: {bad.reason}")
  }
}

fn check_sections(named: [Text], existing: [Text]) {
  clash = places.first_clash(named, existing) else return
  var message: LogLine = "a location can't tell sections {clash.name} and {clash.other} apart: "
  message.add("use one spelling if they're one section, or else rename one, in the register too")
  fail Failure.bad_setting(message)
}

fn choose_scope(options: Options, existing: [Text]) -> Scope {
  sections = places.known_sections(options.sections, existing).all
  scopes.choose(options.only, sections) catch unknown {
    fail Failure.bad_setting(
      "--only {unknown.name}: must be one section that the service has or that --section names"
    )
  }
}

// The register has no revision, so only a second reading shows an edit between two of its pages.
fn read_register(old_register: Register) -> List<Row> {
  (first, second) = (old_register.rows(), old_register.rows()) catch e {
    fail Failure.unfinished("can't read the register: {e}")
  }

  if Set.of(first) != Set.of(second) {
    fail Failure.unfinished("the register changed while it was being read, so run this again")
  }

  first
}

// The date in the earliest time zone, so that a burial held today is never in the future.
fn today() -> Date {
  dates.parse("{time.date(Clock.now() + 14h)}") else panic("the clock's year has four digits")
}

fn write_report(found: [Problem], file: cli.File?) {
  text = report.table_of(found)
  {
    if file is some(named) {
      // Excel needs the byte-order mark to show accented names.
      io.save_or_print(named.path(), add => add("\u{feff}{text}"))
    } else {
      io.write_stdout(text)
    }
  } catch e {
    fail Failure.report_lost("can't write the list of problems: {e}")
  }
}

fn print_summary(planned: Plan, progress: Progress, problem_count: Int, options: Options) {
  planned_count = planned.requests.sum(request => request.graves.size)
  saved = if options.is_dry_run {
    "{planned_count} to save"
  } else {
    "{progress.saved_count} saved"
  }

  held_count = planned.counts.held + progress.refused_graves.size
  untraced = if options.findings is none {
    ""
  } else {
    " Untraced burials: {planned.counts.untraced}."
      + " Graves withheld only for them: {planned.counts.unmeasured}."
  }

  io.print_error(
    "Graves: {saved}, {planned.counts.finished} saved before, {held_count} held back. "
      + "Problems: {problem_count}.{untraced}"
  )
}

fn run(options: Options) -> u8 {
  // A dry run changes nothing.
  claim if options.is_dry_run { service.Service.change never called }

  // Otherwise the service is only changed by carrying out one plan. That's made from all that the
  // two servers returned, and starts from the revision that was read.
  claim never uses service.Service.change except [saving.save]
  claim never uses network except [web.Client.get, web.Client.get_json, service.Service.change]
  claim saving.save.calls.size <= 1
  claim before saving.save(planned, _, revision, _) {
    any Plan.new(rows, saved, _, _, _, _) returned made {
      made == planned
        and any Register.rows(_) returned listed { listed == rows }
        and any Service.cemetery(_) returned found {
          identical(found.0, saved) and found.1 == revision
        }
    }
  }

  // The plan is for the sections that --only names.
  claim before Plan.new(_, _, _, _, _, scope) {
    any scopes.choose(names, _) returned chosen {
      names == options.only and identical(chosen, scope)
    }
  }

  claim before Register.rows(_) { Service.cemetery returned _ }

  // No plan is made, even in a dry run, until the register has been read through twice, and each
  // reading has had just the rows that it's made from.
  claim before Plan.new(rows, _, _, _, _, _) {
    Register.rows.calls.size >= 2
      and Register.rows never failed
      and every Register.rows(_) returned listed {
        every row: Row { listed.has(row) == rows.has(row) }
      }
  }

  staff_findings = read_findings(options.findings, options.report)
  (old_register, new_service) = connect() catch e { fail Failure.bad_setting("{e}") }

  // The service is read first, so that the rows are never older than what another run has saved.
  (saved, revision) = new_service.cemetery() catch e {
    fail Failure.unfinished("can't read the new service: {e}")
  }

  check_sections(options.sections, saved.sections)
  scope = choose_scope(options, saved.sections)
  rows = read_register(old_register)
  planned = Plan(rows, saved, options.sections, today(), staff_findings, scope)
  var progress = Progress {}, stopped: Failure? = none
  if not options.is_dry_run {
    saving.save(planned, new_service, revision, edit progress) catch e {
      stopped = :unfinished("can't finish saving to the new service, so run this again: {e}")
    }
  }

  found = planned.reported + progress.refusals()
  print_summary(planned, progress, found.size, options)
  write_report(found, options.report) catch lost { fail stopped else lost }
  if stopped is some(failure) { fail failure }
  if found.is_empty() { 0 } else { 1 }
}

fn main() -> u8 {
  options = cli.read<Options>("convert-burials", reject_repeats: true) catch e {
    return cli.report(e)
  }

  run(options) catch failure {
    message = match failure {
      :bad_setting(line) | :unfinished(line) | :report_lost(line) => line
    }

    io.report(exit_code(failure), "convert-burials: {message}")
  }
}
