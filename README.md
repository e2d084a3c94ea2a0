# Patched but Still Running

Installing a fixed library doesn't change the programs that already have the old one loaded. `holdouts` combines one machine's package and process logs, and rebuilds which copy every process held. For each advisory it reports the wait for installation, the further wait for a restart, and the processes that still hold the old copy.

    stet build -o tmp/holdouts
    cd example
    ../tmp/holdouts --advisories advisories.txt --programs programs.txt \
      --packages packages.log --processes processes.log

That prints [example/report.txt](example/report.txt), which includes:

    ADV-102 (libssl3): patched but still running
      Published              2026-03-02T09:00:00Z
      Fixed in               3.0.14-1
      On disk                3.0.14-2
      Wait for installation  1d 17h
      Wait for a restart     3d 16h so far

      WHEN                  EVENT               RESULT
      2026-03-03T06:00:00Z  3.0.14-1 installed  patched but still running
      2026-03-03T10:00:00Z  3.0.9-1 installed   fix not installed
      2026-03-04T06:00:00Z  3.0.14-2 installed  patched but still running

      SERVICE  WAIT FOR A RESTART  STATE
      mail     35m                 fixed at 2026-03-04T06:30:00Z
      ssh      3d 16h              fixed at 2026-03-07T18:00:00Z
      web      3d 16h so far       old copy in 2 processes

      HOLDOUT  SERVICE  PROGRAM  STARTED               HOLDS
      400      web      nginx    2026-02-15T03:01:00Z  3.0.9-1
      1250     web      nginx    2026-03-04T07:00:00Z  3.0.9-1

- The **wait for installation** is all the time since the advisory was published in which the copy on disk was old, so a rollback adds to it.
- The **wait for a restart** is all the time in which the old copy was gone from the disk, but a process still held one. A service's wait counts just its own processes.

The report is as of the last record, or of `--at TIME`, which may be earlier or later. `--copies` adds every copy that each process held at that time.

The exit code is 0 if every advisory is fixed, 1 if one isn't, 2 for bad input and 3 if the report couldn't be written. Doubts about the logs, such as a missing record, are warnings on standard error, and don't change the code.

## Inputs
Each file is lines of words, and a word that begins with `#` starts a comment. A TIME is RFC 3339, such as `2026-03-02T09:00:00Z` or `2026-03-02T10:00:00+01:00`. A library goes by its package's name, spelled the same in every file. To read a log that's in several files, repeat its option, oldest first.

| Option | Line | Meaning |
|-|-|-|
| `--advisories` | `NAME TIME LIBRARY VERSION` | Published at TIME. Every version before VERSION is old. |
| `--programs` | `PROGRAM [LIBRARY...]` | All that it loads as it starts, directly or not. Every program in the logs needs a line. |
| `--packages` | `TIME install LIBRARY VERSION` | This version is now on disk. `upgrade` and `rollback` mean the same. |
| | `TIME remove LIBRARY` | No version is on disk. |
| `--processes` | `TIME start PID PROGRAM [SERVICE]` | A new or running process starts a program, and loads its libraries from disk. |
| | `TIME fork PARENT CHILD` | The child gets its parent's program, service and copies. |
| | `TIME reload PID [LIBRARY...]` | It loads the named libraries from disk again, and keeps the rest. |
| | `TIME exit PID` | It ends, and its children carry on. |
| | `TIME reboot` | Every process ends. |

Versions are ordered as Debian orders them, so `1.0~rc1` < `1.0` < `1.0-1` < `1.0a` < `1.10` < `1:0.1`.

Begin the package log with a line for each library that was already there, or else its version is unknown and counts as old. Begin the process log at a reboot, or with a `start` for each process that was already running, at the time that it loaded its libraries. A process that the logs never mention can't be reported.

A package log may also be a `dpkg.log`. Its times are local, so add the machine's zone, as in `--zone Europe/Berlin`. Its names include the architecture, as in `libssl3:amd64`.

## What's proved, and what's tested
Proved, for any sequence of events once they've been read and put in order:
- A package change never changes a running process. Nor does anything that another process does, apart from a fork that reuses its id.
- A forked child gets its parent's copies and service. A new program gets what's on disk, and a reload replaces just the copies that it names.
- An exit ends its process, and a reboot ends them all.
- An advisory's holdouts are exactly the running processes with an old copy. It counts as fixed exactly when there are none and the copy on disk isn't old. A service's count of holdouts is never zero while it has one.
- A copy of unknown version always counts as old, and a copy of the fixed version never does.
- A stretch of time that's added to the waits goes only to the wait whose step is missing. If the advisory was already published and isn't fixed, all of that stretch is added.

Only tested: reading the files and refusing bad lines, the order of versions (and so which known copies are old), merging the logs and feeding in their events and the time between them, each service's own wait, the warnings, the printed report and the exit codes. The holdouts and all the waits are also compared with a slow model, on generated histories.

The logs are held in memory. A million records against 100 advisories took about 6 seconds and 170 MB.
