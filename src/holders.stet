// The processes that hold an old copy of one library, counted by service.
import ./events { Pid }

// A service waits for a restart whenever its advisory does and it holds an old copy. So its own
// wait is read off the advisory's, `total_wait`, as it takes its first old copy and lets go of its
// last.
pub data Tally {
  processes: Int = 0,
  last_release: Moment? = none,
  earlier_wait: Duration = 0s,
  total_at_first_hold: Duration = 0s,
}

pub fn Tally.restart_wait(self, total_wait: Duration) -> Duration {
  if @processes == 0 { @earlier_wait } else { @earlier_wait + (total_wait - @total_at_first_hold) }
}

// A service stays in `tallies` after its last process has let go.
pub type Holders { pub readonly service_of: Map<Pid, Text>, pub readonly tallies: Map<Text, Tally> }
  // A service's count only reaches zero when its last process has let go.
  claim every service: Text {
    (@tallies.get(service)?.processes else 0) == @service_of.values().count(name => name == service)
  }

pub fn Holders.new() -> Holders { Holders { service_of: Map(), tallies: Map() } }

pub fn Holders.hold(edit self, pid: Pid, service: Str, total_wait: Duration) {
  proved require not @service_of.has(pid)

  @service_of[pid] = service
  edit tally = @tallies.get_or_insert(service, Tally {})
  if tally.processes == 0 { tally.total_at_first_hold = total_wait }
  tally.processes += 1
}

pub fn Holders.release(edit self, pid: Pid, at: Moment, total_wait: Duration) {
  service = @service_of.swap_remove(pid) else return
  edit tally = @tallies[service]
  if tally.processes == 1 { tally.earlier_wait = tally.restart_wait(total_wait) }
  tally.processes -= 1
  tally.last_release = at
}

pub fn Holders.release_all(edit self, at: Moment, total_wait: Duration) {
  while not @service_of.is_empty() { @release(@service_of.key_at(0), at, total_wait) }
}
