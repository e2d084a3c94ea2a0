# Notes

## Open questions about the spec
None.

## Rules that must always hold
1. Installing, rolling back or removing a library never changes the copy that a running process holds.
2. A forked child holds its parent's copies, whatever is on disk, until it starts a new program or reloads them.
3. A reboot ends every earlier process, even without an exit record.
4. Neither a service nor an advisory is called fixed while one of its processes holds an old copy, and every such process is listed as a holdout.
5. A copy whose version the logs don't give is never taken for a fixed one.
6. No time counts toward both waits, and no time that was spent waiting is left out.
7. A line that can't be understood stops the report. It's never skipped.
8. The exit code is 0 only if every advisory is fixed, no warning leaves doubt and no running process has loaded a library that's logged as removed. It's 4 only if every advisory reads as fixed and a warning that leaves doubt was printed.
9. A warning never changes the report on standard output.
10. Doing the plan's steps in order leaves every advisory fixed, and no restart loads an old copy. So a restart never goes ahead of an installation that it waits for, even with `--first`.
11. No step of the plan is needless, and it's empty exactly when every advisory reads as fixed.
12. `--first` changes only the order and the numbers of the plan's steps, and never the exit code.
13. If a package log is accepted both whole and split into files in order, both give the same report and plan.
14. Naming a program's library again changes no report, plan, warning or exit code.

## Other rules
- One run covers one machine, with the formats and the order of versions that README.md gives. It's meant for hundreds of advisories, and not a distribution's whole list.
- A reload replaces only the copies of the libraries that its record names, so one that names none changes nothing.
- Each stretch of time counts for what was missing then. After a rollback the wait for installation runs again, and the wait for a restart pauses. Neither starts over.
- If the fix was installed before the advisory came out, the wait for installation is zero, and the wait for a restart still runs from the installation.
- A service's "fixed at" is the time since which neither the disk nor any of its processes has had an old copy. So one that stopped before the fix was installed is fixed at the installation, and a rollback and a new installation move that time.
- A library counts as old, with a warning, until the package logs mention it. So one that's first installed a month after its advisory shows a month's wait, even if dpkg.log says that there was none before.
- A start that names no service keeps the one that was named for that process or inherited by it. If none was, the service is the program's name.
- A report lists each service that ever held an old copy. While the copy on disk is old, none of them is called fixed.
- Removing a library ends the wait for installation, as a fix would. A process that loads it while it's removed holds no copy of it. If an advisory is about it, the first such start or reload gets a warning, and so does the first after each reboot.
- A process has loaded the libraries that `--copies` lists for it, even as `none`, so a child counts for its parent's, until it starts a new program. The warnings that a removed library may have been renamed are sorted by library, and come after those about single records.
- An advisory may have a line for each of several libraries, and each line is reported and counted by itself. Two lines for the same library are refused.
- An advisory that's published after the report's time is still reported, with no wait for installation yet.
- A program that has several lines uses the libraries of all of them. A reload may name a library that isn't among them, and one that it names twice is loaded once.
- A warning asks about a library's spelling if an advisory is about it and no program uses it, or if a program uses it and no package log or advisory mentions it.
- The epoch warning looks at every version in the package logs, including those after `--at` and those in dpkg's lines that put nothing on disk.
- Process records with the same time keep their order. Records that are out of order are sorted, with a warning.
- If a package changes and a process starts at the same time, the change comes first. A process that loads a library in the second that it changes gets a warning, whichever is logged first.
- Process logs that begin after the report's time get a warning. So does each advisory whose fix replaced a known old copy before they begin.
- A library's first package record only says what was already there. So if that record is the fix, process logs that begin after it get no warning and leave no doubt.
- A reboot settles a warning if it's replayed after that warning's record, so of two with the same time, the order in the logs decides. It never settles the warning that records are out of order.
- A run that's refused prints its reason, and no warnings.
- Lines after `--at` still have to be understood, but aren't replayed.
- A fork or a reload by a process that isn't running is refused, and so are process logs with no records and a list with no advisories.
- An exit by a process that isn't running only gets a warning. So does a fork that reuses a running process's id, which ends that process.
- In a dpkg.log, a version is on disk from when it's unpacked. A rollback or a first installation counts earlier, from when it's half-installed, since a program may load it from then on.
- A job of dpkg's ends, whether it worked or not, when its package is logged as `installed`, or as awaiting or pending triggers or removed after dpkg has started on it. Its version then counts for no later `half-installed` line. A rollback that's left half-done isn't seen to end before the package's next job, so a removal with no line of its own still counts that older version.
- A dpkg.log's local time only meets `--zone` on a line that adds a record, which is a `status` line that says what's on disk, even if that's no change. There it's refused if there's no zone, if it's outside the years 0 to 9999 in UTC, or if a clock change repeats or skips it, until it's rewritten with an offset. Any other line's local time isn't used, so it only has to be a date and a time of day.
- After an RFC 3339 time, `install`, `upgrade` or `remove` with three more words is dpkg's only if each of the last two is a version, or begins with `<` as `<none>` does. Otherwise it's a bad hand-written line, and is refused.
- A name with a control character or an invisible one, such as a no-break space, is refused. So is a carriage return inside a line, even in a comment.
- Every time, including `--at` and a due time, has to be in the years 0 to 9999, in UTC.
- A deadline may be 0 or have leading zeros, and its unit is in lower case. Only a comment may follow it.
- If an installation's highest fix is spelled in several ways, as `2.10` and `2.10-0`, the plan spells it as the first of those lines does.
- The plan's lists of names have each once. They and its tied steps are sorted byte by byte, as the report's services are, so `ADV-10` comes before `ADV-9`.
- The counts in the plan's heading have commas, as the report's do. The steps' numbers have none.
- An empty name for `--first` is refused, as no name is. The "no restart" warning comes after any others, and escapes a control character in the name.
- Waits are measured in microseconds, and printed in whole seconds, rounded down.
