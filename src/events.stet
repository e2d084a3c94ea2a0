// The things that the logs can say happened.
import ./version { Version }

pub type Pid = Int where it >= 0
pub data Program { name: Text, libraries: List<Text> }

// A rollback is an install of an earlier version. A start by a running process is an exec.
pub type Event =
  | install(library: Text, version: Frozen<Version>)
  | remove(library: Text)
  | boot
  | start(pid: Pid, program: Frozen<Program>, service: Text?)
  | fork(parent: Pid, child: Pid)
  | reload(pid: Pid, libraries: List<Text>)
  | exit(pid: Pid)

// The process that the event creates, changes or ends, if it's about just one.
pub fn Event.subject(self) -> Pid? {
  match self {
    :start(pid, _, _) | :fork(_, pid) | :reload(pid, _) | :exit(pid) => pid
    :install(_, _) | :remove(_) | :boot => none
  }
}

// The library that the event puts on disk or removes, if it's a package change.
pub fn Event.library(self) -> Str? {
  if self is :install(library, _) | :remove(library) { return library }
  none
}
