# Patched but Still Running

Installing a fixed library doesn't change the programs that already have the old one loaded. `holdouts` combines one machine's package and process logs, and rebuilds which copy every process held. For each advisory it reports the wait for installation, the further wait for a restart, and the processes that still hold the old copy.

    stet build -o tmp/holdouts
    cd example
    ../tmp/holdouts --advisories advisories.txt --programs programs.txt \
      --packages packages.log --processes processes.log

That prints [example/report.txt](example/report.txt), which includes:

    ADV-102 (libssl3): patched but still running
      Published              2026-03-02T09:00:00Z
      Fixed in               3.0.14-1
      On disk                3.0.14-2
      Wait for installation  1d 17h
      Wait for a restart     3d 16h so far

      WHEN                  EVENT               RESULT
      2026-03-03T06:00:00Z  3.0.14-1 installed  patched but still running
      2026-03-03T10:00:00Z  3.0.9-1 installed   fix not installed
      2026-03-04T06:00:00Z  3.0.14-2 installed  patched but still running

      SERVICE  WAIT FOR A RESTART  STATE
      mail     35m                 fixed at 2026-03-04T06:30:00Z
      ssh      3d 16h              fixed at 2026-03-07T18:00:00Z
      web      3d 16h so far       old copy in 2 processes

      HOLDOUT  SERVICE  PROGRAM  STARTED               HOLDS
      400      web      nginx    2026-02-15T03:01:00Z  3.0.9-1
      1250     web      nginx    2026-03-04T07:00:00Z  3.0.9-1

- The **wait for installation** is all the time since the advisory was published in which the copy on disk was old, so a rollback adds to it.
- The **wait for a restart** is all the time in which the old copy was gone from the disk, but a process still held one. A service's wait counts just its own processes.

The report is as of the last record, or of `--at TIME`, which may be earlier or later. `--copies` adds every copy that each process held at that time.

## The plan
`--plan` prints what to install and restart, in order, in place of the report and as of the same time. For the example, that's:

    Plan as of 2026-03-07T18:00:00Z: 2 steps, 1 late

    1. Restart web
      Due         2026-03-05T09:00:00Z, late by 2d 9h
      Advisories  ADV-102
      Processes   400 1250

    2. Install libxml2 2.9.14-3 or later
      Due         2026-03-13T15:00:00Z
      Advisories  ADV-103
      On disk     2.9.14-2

- There's an **installation** for each library whose copy on disk is old. It's for the advisories' lines that find that copy old, and asks for the highest of their fixes.
- There's a **restart** for each service that has a holdout, and it's for the lines that have one there. `Processes` lists the holdouts, which all have to end.
- A service's libraries are all that `--copies` lists for any of its running processes, holdout or not, even as `none`. A restart's `After` lists those that have to be installed first, or it would load an old copy. Its `Missing` lists those that are logged as removed, since the service may not start again. Either line is left out if it's empty.
- A restart is **due** at the earliest due time of its lines, and an installation at the earliest among its own lines and the restarts that wait for it. With no such time, a step is due `none`. It's late once the report's time is after its due time.
- The earliest due time comes first, and `none` last. In a tie, installations come before restarts, and then steps go by name.

Every advisory counts, even one that's published after the report's time. An empty plan is just its heading. Warnings, refusals and exit codes are as without `--plan`, and `--copies` still adds its table.

The plan only knows of the libraries that a service's running processes have loaded, and not of one that only a helper that has since exited uses.

### Putting one service first
`--first SERVICE` prints the plan, with or without `--plan`, and moves that service's restart up to the front, even ahead of steps that are due sooner or are late. The steps that it passes keep their order, and all are numbered from 1 in the new order. Each reads as it did, and the heading and the exit code are the same.

**If the restart has an `After` line, it isn't step 1.** Those installations move up with it, in their usual order, and it comes straight after them. Any earlier, it would load an old copy again.

Spell SERVICE exactly as the report does, so one that was never named goes by its program's name. If the plan has no restart for it, the plan is in its usual order, and a warning says so. A library of that name is no match. Giving `--first` twice, or with no name, is refused with exit 2.

## Exit codes and warnings
| Code | Meaning |
|-|-|
| 0 | Every advisory is fixed, and no warning leaves doubt. |
| 1 | An advisory isn't fixed. |
| 2 | The input is bad, and there's no report. |
| 3 | The report couldn't be written. |
| 4 | Every advisory reads as fixed, but a warning leaves doubt. Codes 1, 2 and 3 come first. |

Doubts about the inputs, such as a missing record or a misspelled library, are warnings on standard error, and never change the report. Every warning leaves doubt except these, which are still printed:
- The two that say that an unknown version counts as old.
- The one that says that the plan has no restart for `--first`'s service.
- One about a process's start, fork, reload or exit, or about a fix that comes before the process logs begin, if a reboot is replayed after that record. A reboot after `--at` settles nothing.

## Inputs
Each file is lines of words, and a word that begins with `#` starts a comment. A TIME is RFC 3339, such as `2026-03-02T09:00:00Z` or `2026-03-02T10:00:00+01:00`. A library goes by its package's name, spelled the same in every file. To read a log that's in several files, repeat its option, oldest first.

End every line, including the last. A last line with no line end is still read, but unless it's blank or only a comment, it gets a warning that the file may be cut short. A file that's cut at a line end, or in a blank line or one that's only a comment, can't be told from a whole one.

| Option | Line | Meaning |
|-|-|-|
| `--advisories` | `NAME TIME LIBRARY VERSION [DEADLINE]` | Published at TIME. Every version before VERSION is old. The line is due DEADLINE after TIME. |
| `--programs` | `PROGRAM [LIBRARY...]` | All that it loads as it starts, directly or not. Every program in the logs needs a line, and repeats do no harm. |
| `--packages` | `TIME install LIBRARY VERSION` | This version is now on disk. `upgrade` and `rollback` mean the same. |
| | `TIME remove LIBRARY` | No version is on disk. |
| `--processes` | `TIME start PID PROGRAM [SERVICE]` | A new or running process starts a program, and loads its libraries from disk. |
| | `TIME fork PARENT CHILD` | The child gets its parent's program, service and copies. |
| | `TIME reload PID [LIBRARY...]` | It loads the named libraries from disk again, and keeps the rest. |
| | `TIME exit PID` | It ends, and its children carry on. |
| | `TIME reboot` | Every process ends. |

A DEADLINE is digits and then `d` (24 hours) or `h`, as in `7d`. Any other fifth word is refused, and so is a due time past the year 9999. Deadlines change neither the ordinary report nor the exit code.

Versions are ordered as Debian orders them, so `1.0~rc1` < `1.0` < `1.0-1` < `1.0a` < `1.10` < `1:0.1`. If a package's versions have an epoch, such as that `1:`, its advisory needs it too, or every copy counts as fixed. So a fix with no epoch gets a warning if the package logs give its library one above 0. If you mean epoch 0, write it, as in `0:1.2.13-1`.

Begin the package log with a line for each library that was already there, and a `remove` for any advisory's library that wasn't. Otherwise its version is unknown and counts as old. Begin the process log before the fixes were installed: at a reboot, or with a `start` for each process that was already running, at the time that it loaded its libraries. A process that the logs never mention can't be reported. If the fix is a library's first package record, no warning says that the process logs begin after it. The exit code can then be 0, though a process from before both logs may hold the old copy.

If a package is renamed, as `libssl3` was to `libssl3t64`, give the new name in the advisories and the programs too. The logs can't show a rename, so under the old name it's just removed, and a process that then loads it holds no copy.
- **What's noticed.** A library that's logged as removed at the report's time gets one warning if a process that's running then has loaded it, before or after the removal, and with or without an advisory. It names the lowest such process id and leaves doubt, even if the library really is gone. If an advisory is about a removed library, the first start or reload that loads it in each boot gets a warning too.
- **What isn't.** The two names are never linked. A process that's listed with the old name is no holdout of the new name's advisory, and adds nothing to its waits or to the plan for it. Once such processes have ended, or while none has started, nothing warns that their program has the old name. Nor does anything if the old name is never logged as removed, as when it stays installed as an empty package.

A package log may also be a `dpkg.log`. Give all of its lines, in one file or several. Only its `status` lines change what's on disk. A file with one of dpkg's `install`, `upgrade`, `remove`, `purge` or `disappear` lines and no `status` line is refused, whatever the other files have. One that has lost only some of its `status` lines isn't noticed. Its names include the architecture, as in `libssl3:amd64`.

dpkg's times are local, so add the machine's zone, as in `--zone Europe/Berlin`. Any of its lines may have its time in RFC 3339 form instead, and means the same. So `TIME upgrade ssl 2 1`, with two versions, is dpkg's line, and puts nothing on disk by itself.

## What's proved, and what's tested
These are proved for any records and advisories, once they've been read. They take the logs for the whole story, and can't show that nothing is missing from them.

**Records and processes**
- The logs are merged by time. In a tie, package changes come first and each log keeps its order. Each record up to the report's time is applied once, and no later one is.
- A package change never changes a running process. Nor does anything that another process does, apart from a fork that reuses its id.
- A forked child gets its parent's copies, program and service. A new program gets what's on disk, and a reload replaces just the copies that it names.
- A process has loaded just the libraries that its start and its reloads name, or that its parent had at the fork, even if it got no copy of one.
- After a start, a process is in the service that the start names, or else the one that was already named for it, or else goes by its program's name. A reload never changes its service.
- An exit ends its process, and a reboot ends them all.

**What counts as fixed**
- A copy is old exactly when its version is unknown or comes before the fix. So an upgrade never makes a fixed copy old.
- An advisory's holdouts are exactly the running processes with an old copy, and each service's count is the number of those that are its own.
- An advisory, or a listed service, gets the word "fixed" exactly when it has no holdout and the copy on disk isn't old. A service's "fixed at" is the time of the event that last made it so.
- An advisory's history has just the events that changed its result, with their times.
- A row is made for every holdout, and for every service that ever held an old copy.

**The waits**
- They begin at zero, and only time adds to them. The wait for installation is all the time since publication with an old copy on disk. The wait for a restart is all the time with an old copy in a process and none on disk.
- A service's wait is all the time in which the copy on disk wasn't old and one of its own processes held an old one. It lies between zero and its advisory's wait for a restart.

**The plan**

These assume that an installation puts the named version on disk, and that a restart ends the listed processes and loads just the libraries that the service's running processes have loaded.
- Doing the steps in order leaves no old copy, on disk or in a process, and no restart loads one. Leaving out any one step would leave an old copy.
- It's empty exactly when every advisory reads as fixed. No library or service has two steps.
- An installation asks for the highest fix of its lines. A restart lists just its service's holdouts. Of the service's libraries, `After` has just those that are old on disk, and `Missing` just those that are removed.
- Each step is due as described above, and is late once that time has passed, by the time since then. Without `--first`, the steps are in order of due time, with `none` last.
- With `--first`, the plan has the same steps, and the rules above still hold. The installations in the restart's `After` come first, then the restart, and then the other steps. Both groups keep their usual order. If the service has no restart, nothing moves.

**The exit code,** once the options are accepted
- It's 2, with no report, if a file can't be read, a line or a dpkg.log is refused, or there are no advisories. The only other causes of a 2 are process logs with no records, and a fork or a reload by a process that isn't running.
- Otherwise it's 3 if writing the report fails, and 1 if any advisory has an old copy left, on disk or in a process. If none has, it's 4 if a warning that's marked as leaving doubt was printed, and 0 if none was.
- It's never 0 while a running process has loaded a library that's logged as removed, as of the report's time.
- The warnings that the replay ends with are all printed, and so are those found about spellings, epochs, renames and cut files. Those four kinds always leave doubt.
- Only a reboot, up to the report's time, ends a warning's doubt. It does so for just the earlier warnings that are marked as lasting until a reboot.

The proofs stop here, and the rest is only tested:
- **Reading:** turning lines into records, advisories, due times and each program's libraries, working out from a dpkg.log what was on disk and when, and joining a log's files. Also which lines and logs are refused, and that a bad line is never skipped.
- **The order of versions.** The proofs use the program's own order. That it's Debian's is only tested.
- **Printing:** writing out times, waits and counts, the other cells of the rows, each advisory's heading, and putting the rows together into the report. Also `--copies`.
- **The plan's details:** each step's `Advisories`, the spelling of its version, that its lists are sorted and have no repeats, the order of tied steps where neither waits for the other, and printing the steps and their heading.
- **The plan's options:** that `--first` hands the name you gave to the plan, that neither it nor `--plan` changes the exit code, and that deadlines leave the report alone.
- **The warnings:** when each is given, apart from the rule above about a removed library, what it says, how the replay marks it, and that it leaves the report alone.
- **That the command finishes.** The proofs are about runs that don't crash. Indexes and counts are checked at run time, and so is that the replay's clock never goes backward.

The tests compare the whole report, the whole plan and the exit code with a slow model. Its made-up logs cover two libraries, are unsorted, split over files and full of ties, and are run with and without `--at`, and with each service put first. It also makes up patched machines, where doubt alone decides between 0 and 4. Another test replays the steps of made-up machines' plans, whole, with each one left out and with each service put first. Made-up dpkg.logs, with jobs that fail and removals that have no line of their own, are checked after each line, split at each line, and read with their times in either form. That naming a library again changes nothing is tested on the slow model's machines.

The logs are held in memory. A million records against 100 advisories took about 6 seconds and 170 MB. Each record visits every advisory, so against 3,000 they took about two minutes. `--plan` and `--first` take about as long as the report.
