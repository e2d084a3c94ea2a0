// The command itself. This is the only module that reads files or prints.
import cli
import io
import system
import time
import tzdata
import ./input { BadLine, Source }
import ./lists
import ./logs
import ./replay { Replay }
import ./report

// Shows how long services kept using an old library after its fix had been installed.
// Exits with 0 if every advisory is fixed, 1 if one isn't, and 2 for bad input.
data Options {
  advisories: cli.File,  // lines of NAME PUBLISHED LIBRARY FIXED_VERSION
  programs: cli.File,    // lines of PROGRAM LIBRARY...
  packages: Logs,        // a package log; repeat for several, oldest first
  processes: Logs,       // a process log; repeat for several, oldest first
  zone: ZoneName?,       // the time zone of a dpkg.log, such as UTC or Europe/Berlin
  at: ReportTime?,       // report as of this time, and not the last record's
  copies: Bool,          // also list every copy that each running process holds
}

type Logs = List<cli.File> where it.size > 0
type ZoneName = Text where tzdata.load(it) is not none, "must be a time zone, such as Europe/Berlin"

type ReportTime = Moment
  where time.min_millis <= it.ms() <= time.max_millis, "must be in the years 0 to 9999, in UTC"

Options is cli.Cli { zone as "--zone NAME", at as "--at TIME" }

// An input that failed to export would otherwise look like a machine with no holdouts.
table EmptyInput | message: Str {
  advisories     | "the list of advisories is empty"
  processes      | "the process logs have no records"
}

fn read_source(file: cli.File) -> Source {
  Source { name: file.text(), contents: io.read(file.path()) }
}

fn replay_files(options: Options) -> Replay {
  // A file or a line that's refused is never passed over.
  claim if succeeds { io.read never failed and Source.each_line never failed }

  // The replay covers every advisory that was read, as of the time that was asked for.
  claim if succeeds {
    any lists.read_advisories(_) returned advisories { result.audit.is_watching(advisories) }
  }

  // There's never a verdict with nothing to judge.
  claim if succeeds { not result.audit.watches.is_empty() }

  claim if succeeds and options.at is some(at) { result.audit.now == at }
  claim before Replay.new(_, _, _, until) { until == options.at }

  // Good input isn't refused: a file or a line is at fault, or else an input is empty.
  claim if fails {
    io.read failed _
      or Source.each_line failed _
      or Replay.new failed _
      or (any lists.read_advisories(_) returned advisories { advisories.is_empty() })
      or (logs.read_process_log called
        and every logs.read_process_log(_, _) returned records { records.is_empty() })
  }

  advisories = lists.read_advisories(read_source(options.advisories))
  programs = lists.read_programs(read_source(options.programs))
  dpkg_zone = options.zone.map(name => tzdata.load(name) else panic("a ZoneName names a zone"))
  packages = options.packages.flat_map(file => logs.read_package_log(read_source(file), dpkg_zone))
  var processes = List<logs.Record>()
  for file in options.processes {
    invariant if processes.is_empty() {
      every logs.read_process_log(_, _) returned records { records.is_empty() }
    }

    processes.append(logs.read_process_log(read_source(file), programs))
  }

  if advisories.is_empty() { fail EmptyInput.advisories }
  if processes.is_empty() { fail EmptyInput.processes }

  logged = Set<Text>.of(packages.filter_map(record => record.event.library()))
  replay = Replay(advisories, packages, processes, options.at)
  for warning in lists.spelling_warnings(advisories, programs, logged) + replay.warnings {
    io.print_error("holdouts: warning: {warning}")
  }

  replay
}

fn report_error(exit_code: u8, message: Str) -> u8 {
  io.report(exit_code, "holdouts: {system.unquoted_line(message)}")
}

fn main() -> u8 {
  // Once the options are accepted, the logs are replayed with them.
  claim after cli.read<Options>(_, _, _, _, _) returned options { replay_files(options) called }

  // Bad input gives no report.
  claim before io.with_stdout(_) { replay_files returned _ }
  claim if replay_files failed _ { result == 2 }

  // Otherwise the code is 0 just if the report was written and no old copy is left anywhere.
  claim every replay_files(_) returned replay {
    result
      == if not io.with_stdout returned _ { 3 } else if replay.audit.has_old_copy() { 1 } else { 0 }
  }

  options = cli.read<Options>("holdouts", reject_repeats: true) catch e { return cli.report(e) }
  replay = replay_files(options) catch e {
    return report_error(2, match e {
      BadLine(bad) => "{bad.place}: {bad.reason}"
      EmptyInput(empty) => "{empty.message}"
      io.Error(problem) => "{problem}"
    })
  }

  io.with_stdout(add => {
    add(report.advisory_report(replay.audit))
    if options.copies { add(report.copies_report(replay.audit.machine)) }
  }) catch e {
    return report_error(3, "the report is incomplete: {e}")
  }

  if replay.audit.watches.all(watch => watch.phase() == :fixed) { 0 } else { 1 }
}
