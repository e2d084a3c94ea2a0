// The processes that hold an old copy of one library, counted by service.
import ./events { Pid }

// A service waits for a restart whenever its advisory does and it holds an old copy. So its own
// wait is read off the advisory's, `total_wait`, as it takes its first old copy and lets go of its
// last.
pub data Tally {
  processes: Int = 0,
  last_release: Moment? = none,
  earlier_wait: Duration = 0s,
  total_at_first_hold: Duration = 0s,
}

fn Tally.restart_wait(self, total_wait: Duration) -> Duration {
  if @processes == 0 { @earlier_wait } else { @earlier_wait + (total_wait - @total_at_first_hold) }
}

// A service stays in `tallies` after its last process has let go.
pub type Holders { pub readonly service_of: Map<Pid, Text>, pub readonly tallies: Map<Text, Tally> }
  // A service's count only reaches zero when its last process has let go.
  claim every service: Text {
    (@tallies.get(service)?.processes else 0) == @service_of.values().count(name => name == service)
  }
  claim every _, tally in @tallies { tally.processes > 0 or tally.last_release is not none }

pub fn Holders.new() -> Holders { Holders { service_of: Map(), tallies: Map() } }

pub fn Holders.wait_of(self, service: Str, total_wait: Duration) -> Duration {
  @tallies.get(service)?.restart_wait(total_wait) else 0s
}

// Each tally's readings were taken from a total that has only grown since.
pub spec fn Holders.is_within(self, total_wait: Duration) -> Bool {
  total_wait >= 0s and every service: Text {
    if @tallies.get(service) is some(tally) {
      0s <= tally.earlier_wait <= total_wait
        and (tally.processes == 0 or tally.earlier_wait <= tally.total_at_first_hold <= total_wait)
    }
  }
}

// Taking an old copy, or letting go of one, changes no service's wait so far.
spec fn Holders.keeps_waits_of(self, before: Holders, total_wait: Duration) -> Bool {
  if before.is_within(total_wait) {
    @is_within(total_wait) and every service: Text {
      @wait_of(service, total_wait) == before.wait_of(service, total_wait)
    }
  }
}

pub spec fn Holders.has_no_time_after(self, now: Moment) -> Bool {
  every service: Text { (@tallies.get(service)?.last_release else now) <= now }
}

// No count has risen, and just those that have fallen are dated `at`.
spec fn Holders.dates_releases(self, before: Holders, at: Moment) -> Bool {
  every service: Text {
    if before.tallies.get(service) is some(was) {
      @tallies.get(service) is some(tally)
        and tally.processes <= was.processes
        and tally.last_release
          == if tally.processes < was.processes { some(at) } else { was.last_release }
    } else {
      not @tallies.has(service)
    }
  }
}

pub spec fn Holders.count_of(self, service: Str) -> Int { @tallies.get(service)?.processes else 0 }

pub fn Holders.hold(edit self, pid: Pid, service: Str, total_wait: Duration) {
  proved require not @service_of.has(pid)
  claim @keeps_waits_of(old self, total_wait)
  claim every name: Text {
    @tallies.get(name)?.last_release == (old @tallies).get(name)?.last_release
  }

  @service_of[pid] = service
  edit tally = @tallies.get_or_insert(service, Tally {})
  if tally.processes == 0 { tally.total_at_first_hold = total_wait }
  tally.processes += 1
}

pub fn Holders.release(edit self, pid: Pid, at: Moment, total_wait: Duration) {
  claim @keeps_waits_of(old self, total_wait)
  claim @dates_releases(old self, at)

  service = @service_of.swap_remove(pid) else return
  edit tally = @tallies[service]
  if tally.processes == 1 { tally.earlier_wait = tally.restart_wait(total_wait) }
  tally.processes -= 1
  tally.last_release = at
}

pub fn Holders.release_all(edit self, at: Moment, total_wait: Duration) {
  claim @keeps_waits_of(old self, total_wait)
  claim @dates_releases(old self, at)

  while not @service_of.is_empty() {
    invariant @keeps_waits_of(old self, total_wait)
    invariant @dates_releases(old self, at)

    @release(@service_of.key_at(0), at, total_wait)
  }
}
