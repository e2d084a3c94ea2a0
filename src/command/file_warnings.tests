// The warnings about the files themselves, which no reboot settles.
import random
import server/scenarios
import ../main { Files, early_start, example, example_report, fixed_on_install }

// Spellings

test "an advisory with a misspelled library is warned of, and isn't fixed" with scenarios {
  run = Files { ..example(), advisories: "A 2026-03-02T09:00:00Z libsl3 3.0.14-1\n" }.run()
  expect run.exit_code == 1 and run.stdout.contains("On disk                unknown version\n")
  expect run.stderr.lines() == [
    "holdouts: warning: no listed program uses libsl3, which A is about",
    "holdouts: warning: the package logs don't mention libsl3 before A was published, so it counts as old until they do",
  ]
}

test "a library that's misspelled for just one program is warned of" with scenarios {
  programs = example().programs.replace("nginx    libssl3 ", "nginx    libssl3, ")
  expect Files { ..example(), programs }.run().stderr
    == "holdouts: warning: no package log or advisory mentions these libraries of the listed "
      + "programs, so check their spelling: 'libssl3,'\n"
}

test "no slip of a key in a program's library changes the report unannounced" (seed: u64)
    with scenarios {
  var rng = random.new(seed)
  var lines = example().programs
    .lines()
    .filter(line => not line.starts_with("#"))
    .map(line => line.words().map(word => "{word}"))
  edit words = lines[rng.below(4)]
  edit library = words[1 + rng.below(words.size - 1)]

  // A character is added, dropped or replaced.
  at = rng.below(library.size + 1)
  typed =
    rng.choice(["", " ", ",", ";", "\"", "L", "3", "é", ":amd64"]) else panic("there's a choice")
  library = "{library[..at]}{typed}{library[min(at + rng.below(2), library.size)..]}"
  run = Files { ..example(), programs: lines.map(line => line.join(" ") + "\n").join("") }.run()
  expect run.stdout == example_report.utf8_lossy() or run.stderr != ""
}

test "a misspelled library that hides a holdout gives 4" with scenarios {
  run = Files { programs: "nginx ssl,\n", processes: early_start }.run()
  expect run.exit_code == 4 and run.stderr.contains("check their spelling")
  expect run.stdout == fixed_on_install("2026-03-03T06:00:00Z")
}

test "a reboot doesn't settle an advisory whose library no program uses" with scenarios {
  run = Files { programs: "nginx\n", processes: "{early_start}2026-03-04T00:00:00Z reboot\n" }.run()

  expect run.exit_code == 4
  expect run.stderr == "holdouts: warning: no listed program uses ssl, which ADV-1 is about\n"
}

// Epochs

test "an advisory without its package's epoch gives 4, unless it says that the epoch is 0"
    with scenarios {
  files = Files {
    advisories: "ADV-2 2026-03-02T09:00:00Z zlib 1.2.13-1\n",
    programs: "nginx zlib\n",
    packages: "2026-03-01T00:00:00Z install zlib 1:1.2.11-1\n",
    processes: early_start,
  }

  run = files.run("--at 2026-03-05T00:00:00Z")
  expect run.exit_code == 4 and run.stdout.contains("ADV-2 (zlib): fixed\n")
  expect run.stderr
    == "holdouts: warning: ADV-2's fix has no epoch, but the package logs give one for zlib, "
      + "so add the fix's, even if it's 0\n"

  meant = Files { ..files, advisories: "ADV-2 2026-03-02T09:00:00Z zlib 0:1.2.13-1\n" }.run()
  expect meant.exit_code == 0 and meant.stderr == ""
}

// Every way in which a package log can give a version, which goes in place of V.
const version_lines: List<Text> = [
  "T00:00:00Z install ssl V",
  "T00:00:00Z upgrade ssl V",
  "T00:00:00Z rollback ssl V",
  "T00:00:00Z status installed ssl V",
  "T00:00:00Z status config-files ssl V",
  " 00:00:00 status unpacked ssl V",
  " 00:00:00 status half-installed ssl V",
  " 00:00:00 status config-files ssl V",
  " 00:00:00 install ssl <none> V",
  " 00:00:00 upgrade ssl V 4",
  " 00:00:00 upgrade ssl 4 V",
  " 00:00:00 remove ssl V <none>",
  " 00:00:00 purge ssl V <none>",
  " 00:00:00 disappear ssl V <none>",
  " 00:00:00 configure ssl V <none>",
  " 00:00:00 trigproc ssl V <none>",
]

test "a fix with no epoch is in doubt just if some line gives its library one above 0"
    with scenarios {
  fix_epoch = each("", "0:", "1:")
  (epoch, is_above_zero) = each(("", false), ("00:", false), ("1:", true), ("010:", true))
  library = each("ssl", "zlib")
  for line in version_lines {
    // The line is in a second file and after --at, and there's a reboot after the fix.
    given = line.replace("ssl", library).replace("V", "{epoch}4")
    run = Files {
      advisories: "ADV-1 2026-03-02T09:00:00Z ssl {fix_epoch}3.0.14-1\n",
      processes: "{early_start}2026-03-04T00:00:00Z reboot\n",
      others: [("more", "2026-03-09{given}\n2026-03-09 01:00:00 status installed bash 5\n")],
    }.run("--packages more --zone UTC --at 2026-03-05T00:00:00Z")

    is_in_doubt = fix_epoch == "" and is_above_zero and library == "ssl"
    expect run.exit_code == if fix_epoch == "1:" { 1 } else if is_in_doubt { 4 } else { 0 }
    expect if is_in_doubt { run.stderr.contains("epoch") } else { run.stderr == "" }
  }
}

// Files that are cut short

test "an advisory that's cut short gives 4" with scenarios {
  run = Files { advisories: "ADV-1 2026-03-02T09:00:00Z ssl 3.0", processes: early_start }.run()
  expect run.exit_code == 4 and run.stdout.contains("  Fixed in               3.0\n")
  expect run.stderr
    == "holdouts: warning: advisories:1: the last line has no line end, so the file may be cut short\n"
}

test "a file that's cut within a record is read as if the line had ended, but never gives 0"
    with scenarios {
  files = Files {}
  (name, contents) = each(
    ("advisories", files.advisories),
    ("programs", files.programs),
    ("packages", files.packages),
    ("processes", files.processes),
  )
  whole = "\u{feff}# note\n\n" + contents.replace("\n", " # x\r\n  ")
  expect files.run().exit_code == 0
  for size in "\u{feff}".size..=whole.size {
    ended = files.with_file(name, "{whole[..size]}\n").run()
    cut = files.with_file(name, whole[..size]).run()

    lines = whole[..size].split('\n').list()
    is_in_record =
      lines[lines.size - 1].cut('#').0.bytes.any(byte => byte.is_letter() or byte.is_digit())
    if is_in_record and ended.exit_code != 2 {
      expect cut.stdout == ended.stdout
      expect cut.exit_code == if ended.exit_code == 0 { 4 } else { ended.exit_code }
      expect cut.stderr.lines()
          .count(line => line.contains(" {name}:{lines.size}: ") and line.contains("cut"))
        == 1
    } else {
      expect cut == ended
    }
  }
}

// Their place among the other warnings

test "the kinds of warning are printed in one order" with scenarios {
  run = Files {
    programs: "nginx ssl zlib xml",
    packages: "2026-03-01T00:00:00Z install ssl 1:3.0.9-1\n2026-03-01T00:00:00Z remove zlib\n",
    processes: "2026-03-04T00:00:00Z exit 7\n{early_start}",
  }.run("--first web")

  kinds = ["cut short", "spelling", "epoch", "backward", "process 7 exits", "renamed", "no restart"]
  warnings = run.stderr.lines()
  expect warnings.size == kinds.size
  for index, kind in kinds { expect warnings[index].contains(kind) }
}
