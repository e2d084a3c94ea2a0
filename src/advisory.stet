import ./machine { LibraryCopy, Machine }
import ./version { Version }

pub data Advisory {
  name: Text,
  published: Moment,
  library: Text,
  fixed_in: Version,
  due: Moment? = none,
}

pub fn Advisory.is_old(self, library_copy: LibraryCopy) -> Bool {
  // A copy is old just if its version is unknown or comes before the fix. Nobody is blamed for a
  // library that they don't hold.
  claim result
    == (library_copy is :unknown
      or (library_copy is :known(version) and version.is_before(@fixed_in)))

  match library_copy {
    :absent => false
    :unknown => true
    :known(version) => version.is_before(@fixed_in)
  }
}

pub spec fn Advisory.is_old_on_disk(self, machine: Machine) -> Bool {
  @is_old(machine.disk.copy_of(@library))
}

pub spec fn Advisory.is_old_in_memory(self, machine: Machine) -> Bool {
  any _, process in machine.processes { @is_old(process.copy_of(@library)) }
}

pub spec fn Advisory.has_old_copy(self, machine: Machine) -> Bool {
  @is_old_on_disk(machine) or @is_old_in_memory(machine)
}

pub spec fn Advisory.is_old_in_service(self, machine: Machine, service: Str) -> Bool {
  any _, process in machine.processes {
    process.service() == service and @is_old(process.copy_of(@library))
  }
}

// How much of a stretch of time comes after publication.
pub spec fn Advisory.time_public(self, from: Moment, to: Moment) -> Duration {
  if to <= @published { 0s } else if from < @published { to - @published } else { to - from }
}

// An upgrade never turns a fixed copy into an old one, and a rollback never fixes an old one.
pub proof fn upgrades_keep_a_fix(
  advisory: Advisory,
  earlier: Frozen<Version>,
  later: Frozen<Version>,
) {
  require not later.is_before(earlier)

  claim if advisory.is_old(:known(later)) { advisory.is_old(:known(earlier)) }
}
