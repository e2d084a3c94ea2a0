// The processes that hold an old copy of one library, counted by service.
import ./events { Pid }

pub data Tally { processes: Int = 0 }

// A service stays in `tallies` after its last process has let go.
pub type Holders { pub readonly service_of: Map<Pid, Text>, pub readonly tallies: Map<Text, Tally> }
  // A service's count only reaches zero when its last process has let go.
  claim every service: Text {
    (@tallies.get(service)?.processes else 0) == @service_of.values().count(name => name == service)
  }

pub fn Holders.new() -> Holders { Holders { service_of: Map(), tallies: Map() } }

pub fn Holders.hold(edit self, pid: Pid, service: Str) {
  proved require not @service_of.has(pid)

  @service_of[pid] = service
  edit tally = @tallies.get_or_insert(service, Tally {})
  tally.processes += 1
}

pub fn Holders.release(edit self, pid: Pid) {
  service = @service_of.swap_remove(pid) else return
  edit tally = @tallies[service]
  tally.processes -= 1
}

pub fn Holders.release_all(edit self) {
  while not @service_of.is_empty() { @release(@service_of.key_at(0)) }
}
