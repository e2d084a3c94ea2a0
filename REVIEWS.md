# Reviews

## 2027-01-08, of d58f260

### What was tried
All of it ran on the built program. Only the two bugs below turned up.
- 3,000 made-up machines against a separate model, written for this review: the waits, holdouts and "fixed at" times, and the whole plan, with and without `--first` and `--at`.
- 3,938 pairs of versions against `dpkg --compare-versions`, and a real dpkg.log.
- `--first` with no name, twice, before another option, with a library's name and with odd bytes. `--at` in odd spellings, at both ends of its range and a microsecond after a deadline.
- Every byte, and some invisible characters, as a line of each file. Files that are empty, split, filtered, compressed, linked or given twice, the report piped back in, and an output that's full or closed.
- A million records: 5 s against 100 advisories, and 36 s against 500 with 100 libraries to a program. A plan for 100,000 services and 300 advisories took 11 s and 1.3 GB.

### Bugs, worst first
**1. A dpkg.log that's split in the middle of a rollback hides a holdout, with exit 0 and no warning.**

    # advisories
    A 2026-03-02T00:00:00Z libssl3:amd64 3.0.14-1
    # programs
    nginx libssl3:amd64
    # dpkg.log.1
    2026-03-01 00:00:00 status installed libssl3:amd64 3.0.14-1
    2026-03-03 10:00:00 upgrade libssl3:amd64 3.0.14-1 3.0.9-1
    # dpkg.log
    2026-03-03 10:00:00 status half-installed libssl3:amd64 3.0.14-1
    2026-03-03 10:00:04 status unpacked libssl3:amd64 3.0.9-1
    2026-03-04 10:00:00 status installed libssl3:amd64 3.0.14-1
    # processes
    2026-03-01T08:00:00Z reboot
    2026-03-03T10:00:02Z start 400 nginx web

    holdouts --advisories advisories --programs programs --processes processes \
      --zone UTC --packages dpkg.log.1 --packages dpkg.log

- Right: "patched but still running", with 400 as a holdout on 3.0.9-1, and exit 1. That's what the same five lines give in one file. README.md says that a log in several files is read by repeating its option, and NOTES.md that a rollback counts from when it's half-installed.
- Got: "Fixed as of 2026-03-04T10:00:00Z: 1 of 1 advisory", no warning and exit 0. The wait for installation is 4 s short, and `--plan` has 0 steps.
- It's rare. The split has to fall between the `upgrade` line and the `half-installed` one, as it may in a log that's exported in pieces, and a process has to start before the unpacking.

**2. Minor: a dpkg.log is still refused after its repeated hour is rewritten with an offset.** With `--zone Europe/Berlin`, these lines at `2026-10-25 02:30` are refused, and the message says to write the time with an offset. So, with the other files as above:

    2026-10-25T02:30:00+02:00 upgrade libssl3:amd64 3.0.9-1 3.0.14-1
    2026-10-25T02:30:01+02:00 status unpacked libssl3:amd64 3.0.14-1

- Right: a report. NOTES.md says that such a time is refused "until it's rewritten with an offset".
- Got: exit 2, and "expected install, upgrade or rollback LIBRARY VERSION, or remove LIBRARY" for line 1. A rewritten `startup` line is refused too. It only works if the `status` lines alone are rewritten, and nothing says so.

### For the owner to decide
Each was seen, and may be deliberate. These give **exit 0 with no warning**, though an old copy may be running:
- **A library that's spelled another way in the package log.** After `install ssl 2` by hand, a dpkg.log's rollback of `ssl:amd64` is taken for another library's. README.md asks for one spelling, but also says that a misspelled library gets a warning.
- **A library that's misspelled in a reload.** `reload 9 sssl` during a rollback of `ssl` leaves 9 with the fix.
- **A dpkg.log with only its `status` lines.** Bug 1's log, in one file but without its `upgrade` line, reads as fixed. README.md says to give the log whole, but also that only those lines change what's on disk.
- **A dpkg.log that has lost some `status` lines,** such as bug 1's `half-installed` one, or **a log that's cut at a line end.** README.md names both.
- **An empty file among several logs,** as a failed export would leave. Unlike a cut, that could be noticed.
- **Process logs that begin too late,** if the fix is the library's first package record, which README.md names, or if they begin at the very time of the fix. A second later gives a warning and exit 4.

In the plan:
- **A restart can come before an installation that its helper needs.** If web's helper used xml and has exited, "Restart web" has no `After` and is ahead of "Install xml". A helper that it starts in between loads the old copy. README.md names this.
- **`--first` doesn't make a restart step 1 if it has an `After` line,** though the ticket asks for the front. This is the open question in NOTES.md. The program's order is the safe one.

## 2027-01-08, of a7d6625
A second review of the same code, which looks where the one above didn't. That one's bugs aren't fixed yet.

### What was tried
All of it ran on the built program.
- 6,000 made-up machines against a new model of the warnings, the exit code, each advisory's history and `--copies`. Their dpkg.logs had rollbacks, reinstallations, removals and jobs that fail. Seven differed, all by bug 3.
- Local times around five years' clock changes in 598 zones, against Python's. 583 agreed. The other 15 probably differ because the program's zone database is newer, 2026f against 2025b.
- Renamed packages, program lists that are wrapped or repeat themselves, and process logs that end early.
- Leap seconds, odd offsets and fractions, and years 0 and 9999 in the logs. Service names such as `-bash`, `--help` and `foo\x2dbar`. One that begins with a dash needs `--first=NAME`, as the refusal says.
- Named pipes, a writer and a reader that each stall for two minutes, UTF-16, a tail of NULs and odd file names.
- A 4.4 GB log that's mostly comments, 10,000 log files, 500,000 package changes, and 20,000 reboots after 100,000 holdouts.

### Bugs, worst first
**1. After a rename, a program that's still listed with the old name hides a holdout, with exit 0 and no warning.**

    # advisories
    A 2026-03-02T00:00:00Z libssl3t64 3.0.14-1
    # programs
    nginx libssl3
    postfix libssl3t64
    # packages
    2026-02-01T00:00:00Z install libssl3 3.0.9-1
    2026-02-20T00:00:00Z remove libssl3
    2026-02-20T00:00:00Z install libssl3t64 3.0.9-2
    2026-03-03T00:00:00Z upgrade libssl3t64 3.0.14-1
    # processes
    2026-03-01T08:00:00Z reboot
    2026-03-01T08:00:01Z start 400 nginx web

- Right: a warning about 400, and so exit 4. README.md says of this very rename: "Under the old name it's just removed, and a process that then loads it holds no copy, with a warning."
- Got: "1 of 1 advisory" fixed, no warning and exit 0, and `--plan` has 0 steps. With the new name on nginx's line, 400 is a holdout and the exit code is 1. With the old name on both lines, it's 4.
- NOTES.md and the ticket on doubtful logs only ask for that warning if an advisory is about the removed name, so the owner may prefer to change README.md. But it's a false all-clear for someone who follows README.md's advice and misses one line.

**2. Repeated lines in the list of programs turn a second into minutes.** NOTES.md allows several lines for a program, and a list that's gathered with a line for each running process has many that are the same. Take one advisory, a program with 20 libraries that are all in the package log, and 500,000 starts of it, each with its exit.

- Right: about the same time however often the program's line is given, since the report is the same.
- Got: 1.1 s with the line once, and 102 s with it 300 times. With it 1,000 times, just 100,000 starts took 76 s, against 0.2 s.
- The warning that a process loads a library "in the second that it changed" is also printed once for each repeat.

**3. Minor: a rollback that failed is reported as installed, days later.** It takes a later removal that has no `remove` line. As far as I know, that's how dpkg logs a package that it removes in favour of a conflicting one. I wrote this log by hand, and had no real one with such a removal. With `--zone UTC`:

    # advisories
    A 2026-03-02T00:00:00Z ssl 2
    # programs
    nginx ssl
    # dpkg.log
    2026-03-01 00:00:00 status installed ssl 2
    2026-03-03 10:00:00 upgrade ssl 2 1
    2026-03-03 10:00:00 status half-configured ssl 2
    2026-03-03 10:00:01 status installed ssl 2
    2026-03-09 10:00:00 status half-configured ssl 2
    2026-03-09 10:00:00 status half-installed ssl 2
    2026-03-09 10:00:04 status config-files ssl 2
    # processes
    2026-03-01T08:00:00Z reboot
    2026-03-09T10:00:02Z start 400 nginx web

- Right: fixed, with no wait and exit 0, since version 1 never reached the disk. That's what the same lines give if they're split into two files before March 9.
- Got: "1 installed" at 2026-03-09T10:00:00Z, a 4 s wait for installation, 400 as a holdout on version 1, and exit 1. It's rare, and it's a false alarm, not a false all-clear.

### For the owner to decide
Each was seen, and may be deliberate. All give **exit 0 with no warning**, though an old copy may be running:
- **A program's line that's wrapped.** If `nginx` is on one line and an indented `ssl` on the next, they're read as two programs with no libraries. Nothing warns, as long as another program lists `ssl`.
- **An advisory whose name begins with `#`,** as Debian's bug numbers do. `#1068047 2026-03-02T00:00:00Z ssl 2` is a comment, by README.md's rule, and the other advisories decide the exit code.
- **Process logs that end early.** If they stop on March 4, and the package log has a rollback on the 5th and the fix again on the 6th, the report is "fixed" as of the 6th. Logs that begin late get a warning, but these don't.
- **A last record that's far in the future.** A reboot that's mistyped as 2062 ends every holdout. Only the report's dates show it.
