import random
import tzdata
import ./dpkg_model { Job, lines_of_jobs }
import ./logs
import ./samples { hour, install_ssl, package_records, refusal, source_of }

fn read_in_berlin(log: Str) -> List<(Moment, Event)> {
  records = package_records(source_of(log), tzdata.load("Europe/Berlin"))
  records.map(record => (record.at, record.event))
}

test "a version is on disk from its unpacking until its removal" {
  log = """
    1970-01-01 02:00:00 startup archives unpack
    1970-01-01 02:00:00 upgrade ssl 1 2
    1970-01-01 02:00:00 status half-configured ssl 1
    1970-01-01 02:00:00 status half-installed ssl 1
    1970-01-01 03:00:00 status unpacked ssl 2
    1970-01-01 04:00:00 configure ssl 2 <none>
    1970-01-01 04:00:00 conffile ssl.cnf keep
    1970-01-01 04:00:00 status installed ssl 2
    1970-01-01 05:00:00 remove ssl 2 <none>
    1970-01-01 05:00:00 status config-files ssl 2
    1970-01-01 06:00:00 status not-installed ssl <none>
    """
  expect read_in_berlin(log) == [
    (hour(1), install_ssl("1")),
    (hour(2), install_ssl("2")),
    (hour(3), install_ssl("2")),
    (hour(4), :remove("ssl")),
    (hour(5), :remove("ssl")),
  ]
}

test "an upgrade that fails installs nothing" {
  log = "1970-01-01 02:00:00 upgrade ssl 1 2\n1970-01-01 02:00:00 status installed ssl 1"
  expect read_in_berlin(log) == [(hour(1), install_ssl("1"))]
}

test "a rollback that's given up before dpkg starts on it is over" {
  lines = ["upgrade ssl 2 1", "status installed ssl 2", "status half-installed ssl 2"]
  expect read_in_berlin(lines.map(line => "1970-01-01 02:00:00 {line}\n").join(""))
    == [(hour(1), install_ssl("2"))]
}

test "triggers count as installed, and lines that don't say what's on disk add no record" {
  when = "1970-01-01 02:00:00"
  for state in ["triggers-awaited", "triggers-pending"] {
    expect read_in_berlin("{when} status {state} ssl 2") == [(hour(1), install_ssl("2"))]
  }

  for action in ["install", "trigproc", "disappear", "purge"] {
    expect read_in_berlin("{when} {action} ssl 2 <none>\n{when} status installed ssl 2")
      == [(hour(1), install_ssl("2"))]
  }

  expect read_in_berlin("1970-01-01T02:00:00+01:00 status half-installed ssl 2").is_empty()
}

test "a local time is never guessed at" {
  line = "2026-10-25 02:30:00 status installed ssl 1"
  expect refusal(() => package_records(source_of(line)))
    == "in:1: dpkg logs local times, so give its machine's --zone"
  expect refusal(() => read_in_berlin(line))?.starts_with("in:1: the clocks changed") == true
  expect read_in_berlin(line.replace(" 02:30:00", "T02:30:00+01:00"))[0].0
    == time.parse("2026-10-25T01:30:00Z")
}

test "a bad line is refused" {
  (line, reason) = each(
    ("2026-01-01 00:00:00 install ssl 2", "this isn't a line that dpkg writes"),
    ("2026-01-01 00:00:00 status fine ssl 2", "'fine' isn't one of dpkg's states"),
    (
      "0000-01-01 00:00:00 status installed ssl 2",
      "in UTC, this time is outside the years 0 to 9999",
    ),
  )
  expect refusal(() => read_in_berlin(line)) == "in:1: {reason}"
}

fn expect_oldest_on_disk(jobs: [Job]) {
  stages = lines_of_jobs(jobs)
  log = stages.map(((line, _)) => "1970-01-01 02:00:00 {line}\n").join("")
  records = package_records(source_of(log), tzdata.load("UTC"))
  for index, (_, loadable) in stages {
    expected = if loadable.min() is some(oldest) {
      install_ssl("{oldest}")
    } else {
      Event.remove("ssl")
    }

    expect records.last_where(record => record.place.line <= index + 1)?.event == expected
  }
}

test "after each line, the version on disk is the oldest that a program could load" (
  jobs: [Job; 5],
) {
  expect_oldest_on_disk(jobs)
}

// Drawn jobs seldom meet in the one way that shows what a job has left behind.
test "no job of dpkg's changes what the next one is taken to put on disk" {
  jobs = Job.every_kind()
  for first in jobs {
    for second in jobs { expect_oldest_on_disk([Job { to: 2 }, first, second]) }
  }
}

// `is_job` says that the line tells of a change, which only a status line can confirm.
table Sample      | text: Str                                | is_job: Bool | is_status: Bool {
  install         | " 02:00:00 install ssl <none> 2"         | true         | false
  upgrade         | " 02:00:00 upgrade ssl 2 1"              | true         | false
  remove          | " 02:00:00 remove ssl 2 <none>"          | true         | false
  purge           | " 02:00:00 purge ssl 2 <none>"           | true         | false
  disappear       | " 02:00:00 disappear ssl 2 <none>"       | true         | false
  configure       | " 02:00:00 configure ssl 2 <none>"       | false        | false
  trigproc        | " 02:00:00 trigproc ssl 2 <none>"        | false        | false
  startup         | " 02:00:00 startup packages remove"      | false        | false
  conffile        | " 02:00:00 conffile status keep"         | false        | false
  install_by_hand | "T01:00:00Z install ssl 2"               | false        | false
  upgrade_by_hand | "T01:00:00Z upgrade ssl 2"               | false        | false
  remove_by_hand  | "T01:00:00Z remove ssl # status"         | false        | false
  installed       | " 02:00:00 status installed zlib 2"      | false        | true
  half_installed  | " 02:00:00 status half-installed zlib 2" | false        | true
  with_offset     | "T02:00:00+01:00 status installed ssl 2" | false        | true
}

test "a file is refused just if it has one of dpkg's jobs and no status line" {
  for first in Sample.all {
    for second in Sample.all {
      for third in Sample.all {
        lines = [first, second, third]
        log = lines.map(line => "1970-01-01{line.text}\n").join("")
        place = refusal(() => read_in_berlin(log)).map(message => "{message.cut(' ').0}")
        first_job = lines.find_where(line => line.is_job).map(index => "in:{index + 1}:")
        expect place == if lines.any(line => line.is_status) { none } else { first_job }
      }
    }
  }
}

// The records and the epochs that a log gives, or else why it's refused.
fn meaning_of(log: Str) -> (List<logs.Record>, Set<Text>, Text?) {
  var read = logs.PackageLog()
  reason = refusal(() => read.add_file(source_of(log), tzdata.load("Europe/Berlin")))
  (read.records, read.with_epoch, reason)
}

// Each line is given without its time, and says whether that's to be written with an offset.
fn expect_same_with_offsets(lines: [(Text, Bool)]) {
  local = lines.map(((line, _)) => "1970-01-01 02:00:00 {line}\n")
  rewritten = lines.map(((line, has_offset)) => {
    "1970-01-01{if has_offset { "T02:00:00+01:00" } else { " 02:00:00" }} {line}\n"
  })

  expect meaning_of(rewritten.join("")) == meaning_of(local.join(""))
}

test "each kind of dpkg's lines means the same with an offset, alone or before a status line" {
  // dpkg may translate <none>.
  (no_version, version) = each(("<none>", "2"), ("<keine>", "1:2"))
  for kind in Sample.all {
    words = kind.text.strip_prefix(" 02:00:00 ") else continue
    line = words.replace("<none>", no_version).replace(" 2", " {version}")
    expect_same_with_offsets([(line, true)])
    expect_same_with_offsets([(line, true), ("status half-installed ssl 2", true)])
  }
}

test "a dpkg.log means the same whichever of its lines have an offset" (jobs: [Job; 5], seed: u64) {
  var rng = random.new(seed)
  expect_same_with_offsets(lines_of_jobs(jobs).map(((line, _)) => (line, rng.below(2) == 0)))
}

test "a hand-written line with a slip isn't passed over as one of dpkg's" {
  line = each(
    "install ssl 1 again",
    "upgrade ssl to 1",
    "rollback ssl 2 1",
    "remove ssl zlib xml",
    "purge ssl",
  )
  log = "1970-01-01T01:00:00Z {line}\n1970-01-01 02:00:00 status installed zlib 2\n"
  expect refusal(() => read_in_berlin(log))
    == "in:1: expected install, upgrade or rollback LIBRARY VERSION, or remove LIBRARY"
}
