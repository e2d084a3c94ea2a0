# Notes

## Open questions about the spec
None.

## Rules that must always hold
1. Installing, rolling back or removing a library never changes the copy that a running process holds.
2. A forked child holds its parent's copies, whatever is on disk, until it starts a new program or reloads them.
3. A reboot ends every earlier process, even without an exit record.
4. Neither a service nor an advisory is called fixed while one of its processes holds an old copy, and every such process is listed as a holdout.
5. A copy whose version the logs don't give is never taken for a fixed one.
6. No time counts toward both waits, and no time that was spent waiting is left out.
7. A line that can't be understood stops the report. It's never skipped.
8. The exit code is 0 only if every advisory is fixed, no warning leaves doubt and no running process has loaded a library that's logged as removed. It's 4 only if every advisory reads as fixed and a warning that leaves doubt was printed.
9. A warning never changes the report on standard output.
10. Doing the plan's steps in order leaves every advisory fixed, and no restart loads an old copy. So a restart never goes ahead of an installation that it waits for, even with `--first`.
11. No step of the plan is needless, and it's empty exactly when every advisory reads as fixed.
12. `--first` changes only the order and the numbers of the plan's steps, and never the exit code.
13. If a package log is accepted both whole and split into files in order, both give the same report and plan.
14. Naming a program's library again changes no report, plan, warning or exit code.

## Other rules

### Reading the inputs
- A TIME is RFC 3339. Every time, including `--at` and a due time, has to be in the years 0 to 9999, in UTC.
- A name with a control character or an invisible one, such as a no-break space, is refused. So is a carriage return inside a line, even in a comment.
- An advisory may have a line for each of several libraries, and each line is reported and counted by itself. Two lines for the same library are refused.
- A deadline is digits and then `d` (24 hours) or `h`, in lower case. It may be 0 or have leading zeros. Any other fifth word is refused, and only a comment may follow it. One that's accepted only matters to the plan.
- A program that has several lines uses the libraries of all of them. A reload may name a library that isn't among them, and one that it names twice is loaded once.
- Lines after `--at` still have to be understood, but aren't replayed.
- A fork or a reload by a process that isn't running is refused, and so are process logs with no records and a list with no advisories. A run that's refused prints its reason, and no warnings.

### Reading a dpkg.log
- Only its `status` lines change what's on disk. A file with one of dpkg's `install`, `upgrade`, `remove`, `purge` or `disappear` lines and no `status` line is refused, whatever the other files have.
- A version is on disk from when it's unpacked. A rollback or a first installation counts earlier, from when it's half-installed, since a program may load it from then on.
- A job of dpkg's ends, whether it worked or not, when its package is logged as `installed`, or as awaiting or pending triggers or removed after dpkg has started on it. Its version then counts for no later `half-installed` line. A rollback that's left half-done isn't seen to end before the package's next job, so a removal with no line of its own still counts that older version.
- A local time only meets `--zone` on a line that adds a record, which is a `status` line that says what's on disk, even if that's no change. There it's refused if there's no zone, if it's outside the years 0 to 9999 in UTC, or if a clock change repeats or skips it, until it's rewritten with an offset. Any other line's local time isn't used, so it only has to be a date and a time of day.
- Any of dpkg's lines may have its time in RFC 3339 form, and means the same. So `TIME upgrade ssl 2 1` is dpkg's, and puts nothing on disk by itself. After such a time, `install`, `upgrade` or `remove` with three more words is dpkg's only if each of the last two is a version, or begins with `<` as `<none>` does. Otherwise it's a bad hand-written line, and is refused.

### The replay and the report
- Records with the same time keep their order within the package logs, and within the process logs. Records that are out of order are sorted, with a warning.
- A start that names no service keeps the one that was named for that process or inherited by it. If none was, the service is the program's name. A reload never changes a process's service.
- A process has loaded the libraries that `--copies` lists for it, even as `none`. A child counts as having loaded its parent's, until it starts a new program.
- Removing a library ends the wait for installation, as a fix would. A process that loads it while it's removed holds no copy of it.
- A library counts as old, with a warning, until the package logs mention it. So one that's first installed a month after its advisory shows a month's wait, even if dpkg.log says that there was none before.
- Each stretch of time counts for what was missing then. After a rollback the wait for installation runs again, and the wait for a restart pauses. Neither starts over.
- If the fix was installed before the advisory came out, the wait for installation is zero, and the wait for a restart still runs from the installation.
- An advisory that's published after the report's time is still reported and planned for, with no wait for installation yet.
- A report lists each service that ever held an old copy. While the copy on disk is old, none of them is called fixed.
- A service's "fixed at" is the time since which neither the disk nor any of its processes has had an old copy. So one that stopped before the fix was installed is fixed at the installation, and a rollback and a new installation move that time.
- Waits are measured in microseconds, and printed in whole seconds, rounded down.

### Warnings
- Every warning leaves doubt except the two that say that an unknown version counts as old, the one that says that the plan has no restart for a service, and those that a reboot has settled. All are still printed.
- A reboot settles the warnings about a process's start, fork, reload or exit, and about a fix that comes before the process logs begin. It has to be replayed after the warning's record, so one after `--at` settles nothing, and in a tie the order in the logs decides.
- A last line with no line end is still read, but it gets a warning that the file may be cut short, unless it's blank or only a comment.
- A warning asks about a library's spelling if an advisory is about it and no program uses it, or if a program uses it and no package log or advisory mentions it.
- A fix with no epoch gets a warning if the package logs give its library one above 0, even after `--at` or in a line of dpkg's that puts nothing on disk. Writing the epoch as `0:` avoids it.
- Process logs that begin after the report's time get a warning. So does each advisory whose fix replaced a known old copy before they begin.
- A process that loads a library in the second that it changes gets a warning, whichever is logged first.
- An exit by a process that isn't running only gets a warning. So does a fork that reuses a running process's id, which ends that process.
- If an advisory is about a removed library, the first start or reload that loads it in each boot gets a warning.
- A library that's logged as removed at the report's time gets one warning that it may have been renamed, if a process that's running then has loaded it, before or after the removal, and with or without an advisory. It names the lowest such process id, and leaves doubt even if the library really is gone. These warnings are sorted by library, and come after those about single records.
- A renamed package's two names are never linked. A process that's listed with the old name is no holdout of the new name's advisory, and adds nothing to its waits or its plan. Unless an advisory is about the old name, nothing warns of it while no such process is running.

### The plan
- `--plan` is as of the report's time, and has the report's warnings, refusals and exit code. `--copies` adds its table to it too. An empty plan is just its heading.
- There's an installation for each library whose copy on disk is old. It's for the advisories that find that copy old, and asks for the highest of their fixes. If that's spelled in several ways, as `2.10` and `2.10-0`, the plan spells it as the first of those advisories does.
- There's a restart for each service that has a holdout. It's for the advisories that have one there, and `Processes` lists just the holdouts.
- A service's libraries are all that its running processes have loaded, holdouts or not. `After` lists those that are old on disk, and `Missing` those that are logged as removed. Either line is left out if it's empty.
- A restart is due at the earliest due time of its advisories, and an installation at the earliest among its own advisories and the restarts that wait for it. With no such time, a step is due `none`, and comes last. It's late once the report's time is after its due time.
- In a tie, installations come before restarts, and then steps go by name. A step's lists have each name once. Names are sorted byte by byte, as the report's services are, so `ADV-10` comes before `ADV-9`.
- The counts in the plan's heading have commas, as the report's do. The steps' numbers have none.
- `--first` works with or without `--plan`, and passes even steps that are late. The installations that move up keep their usual order, as do the steps that are passed, and all are numbered from 1 in the new order.
- `--first`'s name has to be spelled exactly as the report spells the service, and a library of that name is no match. If the plan has no restart for it, the plan is in its usual order, and a warning says so. That warning comes after any others, and escapes a control character in the name.
- `--first` is refused if it's given twice, or with no name or an empty one.
