// Makes up a dpkg.log, and says what's on disk after each line, without any of the program's code.

pub type Release = Int where 1 <= it <= 3
pub type Outcome = works | fails_before_files | fails_after_files

// A line of dpkg.log without its time, and the versions that a program could load after it.
pub type Stage = (Text, List<Release>)

// What dpkg logs as it does these jobs on a machine that begins without ssl.
pub fn lines_of_jobs(jobs: [(Release?, Outcome)]) -> List<Stage> {
  var lines: List<Stage> = [("status not-installed ssl <none>", [])], installed: Release? = none
  for (to, outcome) in jobs {
    if installed is none and to is none { continue }
    lines += lines_of_job(installed, to, outcome)
    if outcome == :works { installed = to }
  }

  lines
}

// What dpkg logs as it goes from one version to another, where none is no version at all.
fn lines_of_job(from: Release?, to: Release?, outcome: Outcome) -> List<Stage> {
  (had, wanted) = (versions([from]), versions([to]))
  action = if from is none { "install" } else if to is none { "remove" } else { "upgrade" }
  var lines: List<Stage> = [("{action} ssl {spelled(from)} {spelled(to)}", had)]
  if from is some(version) { lines.push(("status half-configured ssl {version}", had)) }
  if outcome != :fails_before_files {
    lines.push(("status half-installed ssl {spelled(from else to)}", had + wanted))
  }

  if outcome == :works and to is some(version) {
    lines.push(("status unpacked ssl {version}", wanted))
    lines.push(("configure ssl {version} <none>", wanted))
  }

  left = if outcome == :works { to } else { from }
  state = if left is none { "not-installed" } else { "installed" }
  lines.push(("status {state} ssl {spelled(left)}", versions([left])))
  lines
}

fn versions(releases: [Release?]) -> List<Release> { releases.filter_map(release => release) }

fn spelled(release: Release?) -> Text { release.map(number => "{number}") else "<none>" }
