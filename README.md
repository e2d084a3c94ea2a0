# Patched but Still Running

Installing a fixed library doesn't change the programs that already have the old one loaded. `holdouts` reads one machine's package and process logs, and works out which copy every process held. For each security advisory, it reports how long the fix waited to be installed, how long it then waited for a restart, and which processes still hold the old copy. Those processes are the holdouts.

## Try it
Run these commands from the top of the project:

    stet build -o tmp/holdouts
    cd example
    ../tmp/holdouts --advisories advisories.txt --programs programs.txt \
      --packages packages.log --processes processes.log

The last one prints [example/report.txt](example/report.txt), and exits with 1 because two advisories aren't fixed. This is one of them:

    ADV-102 (libssl3): patched but still running
      Published              2026-03-02T09:00:00Z
      Fixed in               3.0.14-1
      On disk                3.0.14-2
      Wait for installation  1d 17h
      Wait for a restart     3d 16h so far

      WHEN                  EVENT               RESULT
      2026-03-03T06:00:00Z  3.0.14-1 installed  patched but still running
      2026-03-03T10:00:00Z  3.0.9-1 installed   fix not installed
      2026-03-04T06:00:00Z  3.0.14-2 installed  patched but still running

      SERVICE  WAIT FOR A RESTART  STATE
      mail     35m                 fixed at 2026-03-04T06:30:00Z
      ssh      3d 16h              fixed at 2026-03-07T18:00:00Z
      web      3d 16h so far       old copy in 2 processes

      HOLDOUT  SERVICE  PROGRAM  STARTED               HOLDS
      400      web      nginx    2026-02-15T03:01:00Z  3.0.9-1
      1250     web      nginx    2026-03-04T07:00:00Z  3.0.9-1

The **wait for installation** is all the time since the advisory was published in which the copy on disk was old. The **wait for a restart** is all the time in which the old copy was gone from the disk, but a process still held one. A service's wait counts just its own processes.

The report is as of the last record, or of an earlier or later time that you give with `--at TIME`. Add `--copies` to list every copy that each process held then.

## See what's left to do
Add `--plan` to print what to install and restart, in place of the report:

    Plan as of 2026-03-07T18:00:00Z: 2 steps, 1 late

    1. Restart web
      Due         2026-03-05T09:00:00Z, late by 2d 9h
      Advisories  ADV-102
      Processes   400 1250

    2. Install libxml2 2.9.14-3 or later
      Due         2026-03-13T15:00:00Z
      Advisories  ADV-103
      On disk     2.9.14-2

The step that's due soonest comes first. A restart ends all the processes that it lists. It may also have an `After` line, for the libraries to install before it, and a `Missing` line, for those that have been removed and may stop the service from starting again.

`--first SERVICE` prints the plan with that service's restart at the front. Only the installations in its `After` line stay ahead of it, since it would otherwise load an old copy again.

## Give it your own logs
Each file is lines of words, and a word that begins with `#` starts a comment. A TIME is written like `2026-03-02T09:00:00Z` or `2026-03-02T10:00:00+01:00`, and a DEADLINE like `7d` or `48h`. If a log is in several files, repeat its option, oldest first.

| Option | Line | Meaning |
|-|-|-|
| `--advisories` | `NAME TIME LIBRARY VERSION [DEADLINE]` | Published at TIME. Every version before VERSION is old. The line is due DEADLINE after TIME. |
| `--programs` | `PROGRAM [LIBRARY...]` | All that it loads as it starts, directly or not. Every program in the logs needs a line, and repeats do no harm. |
| `--packages` | `TIME install LIBRARY VERSION` | This version is now on disk. `upgrade` and `rollback` mean the same. |
| | `TIME remove LIBRARY` | No version is on disk. |
| `--processes` | `TIME start PID PROGRAM [SERVICE]` | A new or running process starts a program, and loads its libraries from disk. |
| | `TIME fork PARENT CHILD` | The child gets its parent's program, service and copies. |
| | `TIME reload PID [LIBRARY...]` | It loads the named libraries from disk again, and keeps the rest. |
| | `TIME exit PID` | It ends, and its children carry on. |
| | `TIME reboot` | Every process ends. |

- Call each library by its package's name, spelled the same in every file. If a package is renamed, use the new name in the advisories and the programs too.
- Begin the package log with a line for each library that was already there, and a `remove` for any advisory's library that wasn't. Otherwise its version is unknown, and counts as old.
- Begin the process log before the fixes were installed. Start it at a reboot, or with a `start` for each process that was running, at the time that it loaded its libraries.
- Versions are ordered as Debian orders them. If a package's versions have an epoch, such as the `1:` in `1:1.2.13-1`, its advisory needs one too, or every copy counts as fixed.
- A package log may be Debian's `dpkg.log`. Give all of its lines, and add the machine's time zone, as in `--zone Europe/Berlin`. Its names include the architecture, as in `libssl3:amd64`.

[NOTES.md](NOTES.md) has the finer rules for the inputs, the warnings and the plan.

## Exit codes and warnings
| Code | Meaning |
|-|-|
| 0 | Every advisory is fixed, and no warning leaves doubt. |
| 1 | An advisory isn't fixed. |
| 2 | The input is bad, and there's no report. |
| 3 | The report couldn't be written. |
| 4 | Every advisory reads as fixed, but a warning leaves doubt. Codes 1, 2 and 3 come first. |

Some signs of trouble in the inputs get a warning on standard error, such as records that are out of order, or an exit by a process that was never started. A warning leaves doubt if the trouble could be hiding a holdout.

## What isn't noticed
Not every missing record or misspelling gets a warning. Each of these can give exit 0 with no warning, while an old copy is still running:
- A process is never mentioned in the logs, or a file is cut at the end of a line.
- A library is spelled another way in just a package log or a reload.
- A dpkg.log has only its `status` lines or has lost some of them, or one of several logs is an empty file.
- A program's line is wrapped onto a second line, or an advisory's name begins with `#`, which makes it a comment.
- The process logs end early, begin at the very time of the fix, or begin after a fix that's its library's first package record.
- A record's time is mistyped far in the future, so that a reboot, say, seems to end every holdout.
- A program is still listed with a renamed package's old name, and that name is never logged as removed.

The plan only knows of the libraries that a service's running processes have loaded. It misses one that's only used by a helper that has since exited.

## What's proved
These rules are proved for any records and advisories, once they've been read. The proofs take the logs for the whole story, and are about runs that finish without crashing.

- **The replay.** Each record up to the report's time is applied once, in order of time, and no later one is. In a tie, package changes come first.
- **The copies.** A package change never changes a running process. A new program gets what's on disk, a forked child gets its parent's copies and service, and a reload replaces just the copies that it names. An exit ends its process, and a reboot ends them all.
- **What counts as fixed.** A copy is old exactly when its version is unknown or comes before the fix. An advisory or a listed service is called "fixed" exactly when it has no holdout and the copy on disk isn't old. A service's "fixed at" is when that last became true.
- **The report's rows.** There's one for each holdout, and for each service that ever held an old copy. A service's count of holdouts is exact, and an advisory's history has just the events that changed its result.
- **The waits.** Each is exactly the time that's described above, so no time counts toward both.
- **The plan.** Doing its steps in order leaves no old copy, no restart loads one, and no step can be left out. This assumes that an installation puts the named version on disk, and that a restart ends the listed processes and loads just the libraries that the service's running processes have loaded. Each step has the right version, processes, `After`, `Missing` and due time. The steps are in order of due time, except that `--first` moves up the restart and the installations that it waits for.
- **The exit code.** Once the options are accepted, it follows the table above, going by which warnings are marked as leaving doubt. It's never 0 while a running process has loaded a library that's logged as removed.
- **The warnings.** Those that the replay ends with are all printed, and so are those found about spellings, epochs, renames and cut files. These four kinds always leave doubt, and only a reboot that's replayed ends the doubt of any other.

## What's only tested
- Reading the files is only tested. That includes which lines are refused, that a bad line is never skipped, what a dpkg.log says was on disk, and joining a log's files.
- The proofs use the program's own order of versions. That it's Debian's order is only tested.
- Writing out the report, the plan and `--copies` is only tested. So are each step's `Advisories`, the spelling of its version, the order within its lists and the order of tied steps.
- Tests alone show that `--first` passes your name to the plan, and that warnings and deadlines leave the report alone. They also show that `--plan` and `--first` change no exit code.
- Apart from the rule about a removed library, when each warning is given is only tested. So are its words, and how the replay marks its doubt.

The tests compare the whole report, the plan and the exit code with a slow model, on made-up machines. Others carry out the steps of made-up plans, and check made-up dpkg.logs line by line. Run `stet prove` for the proofs, and `stet test --scripts` for the tests. The tests of the whole command are in src/command/, with a file for each subject.

## Size and speed
It's meant for hundreds of advisories, and not a distribution's whole list. The logs are held in memory. A million records took about 6 seconds and 170 MB against 100 advisories, and about two minutes against 3,000. The plan takes about as long as the report.
