// The command itself. This is the only module that reads files or prints.
import cli
import io
import system
import time
import tzdata
import ./audit { Audit }
import ./dpkg
import ./input { BadLine, Source }
import ./lists
import ./logs
import ./plan
import ./replay { Replay }
import ./report
import ./warning {
  Warning, cut_warning, epoch_warnings, no_restart_warning, rename_warnings, spelling_warnings,
}

// Shows how long services kept using an old library after its fix had been installed.
// Exits with 0 if every advisory is fixed and no warning leaves doubt, 1 if one isn't fixed,
// 2 for bad input, 3 if the report couldn't be written,
// and 4 if every advisory reads as fixed but a warning leaves doubt.
data Options {
  advisories: cli.File,  // lines of NAME PUBLISHED LIBRARY FIXED_VERSION [DEADLINE, as 7d or 48h]
  programs: cli.File,    // lines of PROGRAM LIBRARY...
  packages: Logs,        // a package log; repeat for several, oldest first
  processes: Logs,       // a process log; repeat for several, oldest first
  zone: ZoneName?,       // the time zone of a dpkg.log, such as UTC or Europe/Berlin
  at: ReportTime?,       // report as of this time, and not the last record's
  plan: Bool,            // print what to install and restart, in order, in place of the report
  first: ServiceName?,   // print the plan with this restart first, after any installation it needs
  copies: Bool,          // also list every copy that each running process holds
}

type Logs = List<cli.File> where it.size > 0
type ServiceName = Text where not it.is_empty(), "must be a service's name"
type ZoneName = Text where tzdata.load(it) is not none, "must be a time zone, such as Europe/Berlin"

type ReportTime = Moment
  where time.min_millis <= it.ms() <= time.max_millis, "must be in the years 0 to 9999, in UTC"

Options is cli.Cli {
  zone as "--zone NAME", at as "--at TIME", first as "--first SERVICE"
}

// An input that failed to export would otherwise look like a machine with no holdouts.
table EmptyInput | message: Str {
  advisories     | "the list of advisories is empty"
  processes      | "the process logs have no records"
}

data Findings { audit: Audit, warnings: List<Warning> }

spec fn is_among(warnings: [Warning], findings: Findings) -> Bool {
  every warning in warnings { findings.warnings.has(warning) }
}

spec fn has_every_cut(warnings: [Warning]) -> Bool {
  every cut_warning(_) returned found {
    if found is some(warning) { warnings.has(warning) }
  }
}

fn read_source(file: cli.File, edit warnings: List<Warning>) -> Source {
  source = Source { name: file.text(), contents: io.read(file.path()) }
  if cut_warning(source) is some(warning) { warnings.push(warning) }
  source
}

fn replay_files(options: Options) -> Findings {
  // A file or a line that's refused is never passed over.
  claim if succeeds {
    io.read never failed and Source.each_line never failed and dpkg.Reader.end_file never failed
  }

  // The replay covers every advisory that was read, as of the time that was asked for.
  claim if succeeds {
    any lists.read_advisories(_) returned advisories { result.audit.is_watching(advisories) }
  }

  // There's never a verdict with nothing to judge.
  claim if succeeds { not result.audit.watches.is_empty() }

  claim if succeeds and options.at is some(at) { result.audit.now == at }
  claim before Replay.new(_, _, _, until) { until == options.at }

  // No warning is dropped on the way out.
  claim if succeeds {
    every Replay.new(_, _, _, _) returned replay { is_among(replay.warnings.found, result) }
      and has_every_cut(result.warnings)
      and every spelling_warnings(_, _, _) returned found { is_among(found, result) }
      and every epoch_warnings(_, _) returned found { is_among(found, result) }
      and every rename_warnings(_) returned found { is_among(found, result) }
  }

  claim if succeeds and result.audit.machine.has_loaded_removed_library() {
    result.warnings.any(warning => warning.leaves_doubt())
  }

  // Good input isn't refused: a file or a line is at fault, or else an input is empty.
  claim if fails {
    io.read failed _
      or Source.each_line failed _
      or dpkg.Reader.end_file failed _
      or Replay.new failed _
      or (any lists.read_advisories(_) returned advisories { advisories.is_empty() })
      or (logs.read_process_log called
        and every logs.read_process_log(_, _) returned records { records.is_empty() })
  }

  var warnings = List<Warning>()
  advisories = lists.read_advisories(read_source(options.advisories, edit warnings))
  programs = lists.read_programs(read_source(options.programs, edit warnings))
  dpkg_zone = options.zone.map(name => tzdata.load(name) else panic("a ZoneName names a zone"))
  var packages = logs.PackageLog()
  for file in options.packages {
    packages.add_file(read_source(file, edit warnings), dpkg_zone)
  }

  var processes = List<logs.Record>()
  for file in options.processes {
    invariant has_every_cut(warnings)
    invariant if processes.is_empty() {
      every logs.read_process_log(_, _) returned records { records.is_empty() }
    }

    processes.append(logs.read_process_log(read_source(file, edit warnings), programs))
  }

  if advisories.is_empty() { fail EmptyInput.advisories }
  if processes.is_empty() { fail EmptyInput.processes }

  replay = Replay(advisories, take packages.records, processes, options.at)

  // This is the order in which they're printed, after those about cut files.
  warnings += spelling_warnings(advisories, programs, packages.logged)
  warnings += epoch_warnings(advisories, packages.with_epoch)
  warnings += replay.warnings.found
  renames = rename_warnings(replay.audit.machine)
  spec first_rename = renames.first()
  warnings += renames
  prove if first_rename is some(rename) { warnings.has(rename) and rename.leaves_doubt() }

  Findings { audit: replay.audit, warnings }
}

fn warning_line(warning: Warning) -> Text { "holdouts: warning: {warning.text}" }

fn print_warnings(warnings: [Warning]) uses Stderr {
  claim every warning in warnings { io.print_error(warning_line(warning)) called }

  for warning in warnings { io.print_error(warning_line(warning)) }
}

fn report_error(exit_code: u8, message: Str) -> u8 {
  io.report(exit_code, "holdouts: {system.unquoted_line(message)}")
}

fn main() -> u8 {
  // Once the options are accepted, the logs are replayed with them.
  claim after cli.read<Options>(_, _, _, _, _) returned options { replay_files(options) called }

  // Bad input gives no report.
  claim before io.with_stdout(_) { replay_files returned _ }
  claim if replay_files failed _ { result == 2 }

  // Otherwise the code is 0 just if the report was written, no old copy is left anywhere and no
  // warning leaves doubt.
  claim every replay_files(_) returned findings {
    result
      == if not io.with_stdout returned _ {
        3
      } else if findings.audit.has_old_copy() {
        1
      } else if findings.warnings.any(warning => warning.doubt is not :harmless | :settled) {
        4
      } else {
        0
      }
  }

  // Nobody gets a 0 while a running process has loaded a library that's logged as removed.
  claim every replay_files(_) returned findings {
    if findings.audit.machine.has_loaded_removed_library() { result != 0 }
  }

  // Every warning is printed, and nobody gets a 0 after one that leaves doubt, or a 4 without one.
  claim after replay_files(_) returned findings { print_warnings(findings.warnings) called }
  claim every print_warnings(warnings) returned _ {
    result != 0 or not warnings.any(warning => warning.leaves_doubt())
  }

  claim if result == 4 {
    any print_warnings(warnings) returned _ { warnings.any(warning => warning.leaves_doubt()) }
  }

  claim never uses Stderr except [print_warnings, report_error, cli.report]

  options = cli.read<Options>("holdouts", reject_repeats: true) catch e { return cli.report(e) }
  findings = replay_files(options) catch e {
    return report_error(2, match e {
      BadLine(bad) => "{bad.place}: {bad.reason}"
      EmptyInput(empty) => "{empty.message}"
      io.Error(problem) => "{problem}"
    })
  }

  print_warnings(findings.warnings)
  wants_plan = options.plan or options.first is not none
  steps = if wants_plan { plan.remaining_steps(findings.audit, options.first) } else { [] }
  if options.first is some(service) and not steps.any(step => step.restarts(service)) {
    print_warnings([no_restart_warning(service)])
  }

  io.with_stdout(add => {
    if wants_plan {
      add(report.plan_report(steps, findings.audit))
    } else {
      add(report.advisory_report(findings.audit))
    }

    if options.copies { add(report.copies_report(findings.audit.machine)) }
  }) catch e {
    return report_error(3, "the report is incomplete: {e}")
  }

  if not findings.audit.watches.all(watch => watch.phase() == :fixed) { return 1 }
  if findings.warnings.any(warning => warning.leaves_doubt()) { 4 } else { 0 }
}
