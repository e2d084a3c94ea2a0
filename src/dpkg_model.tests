// Makes up a dpkg.log, and says what's on disk after each line, without any of the program's code.
import ./samples { Release }

type Outcome = works | fails_before_files | fails_after_files

// A trigger may be logged just after a job's own line, and may be left to run when the job ends.
table Trigger | state: Str {
  no_trigger  | "installed"
  awaited     | "triggers-awaited"
  pending     | "triggers-pending"
}

// `to` is none for a removal, which has no line of its own if it's in favour of another package.
pub data Job {
  to: Release?,
  outcome: Outcome = :works,
  trigger: Trigger = :no_trigger,
  is_for_conflict: Bool = false,
}

pub fn Job.every_kind() -> List<Job> {
  var jobs = List<Job>()
  for outcome in Outcome.all {
    for trigger in Trigger.all {
      for to in 1..=3 { jobs.push(Job { to, outcome, trigger }) }
      for is_for_conflict in [false, true] {
        jobs.push(Job { to: none, outcome, trigger, is_for_conflict })
      }
    }
  }

  jobs
}

// A line of dpkg.log without its time, and the versions that a program could load after it.
pub type Stage = (Text, List<Release>)

// What dpkg logs as it does these jobs on a machine that begins without ssl.
pub fn lines_of_jobs(jobs: [Job]) -> List<Stage> {
  var lines: List<Stage> = [status_at_rest(none, :no_trigger)], installed: Release? = none
  for job in jobs {
    if installed is none and job.to is none { continue }
    lines += lines_of_job(installed, job)
    if job.outcome == :works { installed = job.to }
  }

  lines
}

// What dpkg logs as it goes from one version to another, where none is no version at all.
fn lines_of_job(from: Release?, job: Job) -> List<Stage> {
  Job { to, outcome, trigger, is_for_conflict } = job
  (had, wanted) = (versions([from]), versions([to]))
  action = if from is none { "install" } else if to is none { "remove" } else { "upgrade" }
  var lines = List<Stage>()
  if to is not none or not is_for_conflict {
    lines.push(("{action} ssl {spelled(from)} {spelled(to)}", had))
  }

  if trigger != :no_trigger { lines.push(status_at_rest(from, trigger)) }
  if from is some(version) { lines.push(("status half-configured ssl {version}", had)) }
  if outcome != :fails_before_files {
    if action == "upgrade" { lines.push(("status unpacked ssl {spelled(from)}", had)) }
    lines.push(("status half-installed ssl {spelled(from else to)}", had + wanted))
  }

  if outcome == :works and to is some(version) {
    lines.push(("status unpacked ssl {version}", wanted))
    lines.push(("configure ssl {version} <none>", wanted))
  }

  lines.push(status_at_rest(if outcome == :works { to } else { from }, trigger))
  lines
}

fn status_at_rest(release: Release?, trigger: Trigger) -> Stage {
  state = if release is none { "not-installed" } else { trigger.state }
  ("status {state} ssl {spelled(release)}", versions([release]))
}

fn versions(releases: [Release?]) -> List<Release> { releases.filter_map(release => release) }

fn spelled(release: Release?) -> Text { release.map(number => "{number}") else "<none>" }
