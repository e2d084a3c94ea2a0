// Which copy of each library is on disk, and which copies each running process holds.
import ./events { Event, Pid, Program }
import ./version { Version }

// A copy is `unknown` if it's from before the package logs first mention its library.
pub type LibraryCopy = absent | unknown | known(Frozen<Version>)

pub data Process {
  program: Frozen<Program>,
  named_service: Text?,
  started: Moment,
  copies: Map<Text, LibraryCopy>,
}

pub fn Process.service(self) -> Str {
  if @named_service is some(name) { name } else { @program.name }
}

pub fn Process.copy_of(self, library: Str) -> LibraryCopy { @copies.get(library) else :absent }

// Both run the same program in the same service, and would keep the same one through a start.
pub spec fn Process.has_role_of(self, other: Process) -> Bool {
  @program == other.program
    and @service() == other.service()
    and @named_service == other.named_service
}

pub data Disk { copies: Map<Text, LibraryCopy> = Map() }

pub fn Disk.copy_of(self, library: Str) -> LibraryCopy { @copies.get(library) else :unknown }

pub data Machine { disk: Disk = Disk {}, processes: Map<Pid, Process> = Map() }

// Whether it was loaded before or after its removal, it may live on under another name.
pub spec fn Machine.has_loaded_removed_library(self) -> Bool {
  any _, process in @processes { process.has_loaded_removed_library(@disk) }
}

pub spec fn Process.has_loaded_removed_library(self, disk: Disk) -> Bool {
  any library, _ in @copies { disk.copy_of(library) is :absent }
}

pub fn Process.removed_libraries(self, disk: Disk) -> List<Text> {
  claim result.is_empty() == not @has_loaded_removed_library(disk)

  @copies.keys().filter(library => disk.copy_of(library) is :absent)
}

// A process that isn't running forked or reloaded, so there's no telling what it holds.
pub data NotRunning { pid: Pid }

pub fn Machine.apply(edit self, at: Moment, event: Event) {
  claim fails == (event is :fork(pid, _) | :reload(pid, _) and not (old @processes).has(pid))
  claim if fails { identical(self, old self) }

  // A package change reaches the disk, and no running process.
  claim if event is :install(library, version) { @disk.copy_of(library) == :known(version) }
  claim if event is :remove(library) { @disk.copy_of(library) == :absent }
  claim if event is :install(library, _) | :remove(library) {
    identical(@processes, old @processes) and every other: Text {
      other == library or @disk.copy_of(other) == (old @disk).copy_of(other)
    }
  } else {
    identical(@disk, old @disk)
  }

  // A new program holds what's on disk of its own libraries, and nothing from before.
  claim if event is :start(pid, program, _) {
    @processes.has(pid) and every library: Text {
      @processes[pid].copy_of(library)
        == if program.libraries.has(library) { @disk.copy_of(library) } else { :absent }
    }
  }

  // It belongs to the service that the start names, or else to the one that was already named for
  // the process. If there's neither, it goes by the program's name, but only until its next start.
  claim if event is :start(pid, program, service) {
    @processes.get(pid) is some(process)
      and process.program == program
      and process.started == at
      and process.named_service == (service else (old @processes).get(pid)?.named_service)
      and process.service() == (process.named_service else program.name)
  }

  // A child holds its parent's copies, and belongs to its parent's service.
  claim if succeeds and event is :fork(parent, child) {
    @processes.has(child)
      and @processes[child].copies == (old @processes)[parent].copies
      and @processes[child].has_role_of((old @processes)[parent])
      and @processes[child].started == at
  }

  // A reload replaces just the copies that it names.
  claim if succeeds and event is :reload(pid, libraries) {
    @processes.has(pid) and every library: Text {
      @processes[pid].copy_of(library)
        == if libraries.has(library) {
          @disk.copy_of(library)
        } else {
          (old @processes)[pid].copy_of(library)
        }
    }
  }

  // A process has loaded just what its start and its reloads name, even if it got no copy.
  claim if event is :start(pid, program, _) {
    every library: Text {
      @processes[pid].copies.has(library) == program.libraries.has(library)
    }
  }

  claim if succeeds and event is :reload(pid, libraries) {
    every library: Text {
      @processes[pid].copies.has(library)
        == (libraries.has(library) or (old @processes)[pid].copies.has(library))
    }
  }

  // A reload never moves a process to another service.
  claim if succeeds and event is :reload(pid, _) {
    @processes[pid].has_role_of((old @processes)[pid])
      and @processes[pid].started == (old @processes)[pid].started
  }

  // An exit ends its process, and a reboot ends them all.
  claim if event is :exit(pid) { not @processes.has(pid) }
  claim if event is :boot { @processes.is_empty() }

  // What one process does never changes or ends another, such as its parent or its child.
  claim if event.subject() is some(pid) {
    every other: Pid {
      other == pid or identical(@processes.get(other), (old @processes).get(other))
    }
  }

  match event {
    :install(library, version) => @disk.copies[library] = :known(version)
    :remove(library) => @disk.copies[library] = :absent
    :boot => @processes.clear()
    :start(pid, program, service) => {
      named_service = service else @processes.get(pid)?.named_service
      var process = Process { program, named_service, started: at, copies: Map() }
      process.load(program.libraries, @disk)
      @processes[pid] = process
    }
    :fork(parent, child) => {
      process = @processes.get(parent) else fail NotRunning { pid: parent }
      @processes[child] = Process { ..process, started: at }
    }
    :reload(pid, libraries) => {
      edit process = @processes.get(pid) else fail NotRunning { pid }
      process.load(libraries, @disk)
    }
    :exit(pid) => @processes.swap_remove(pid)
  }
}

// For claims, which can't call a function that edits its argument.
pub fn Machine.after(self, at: Moment, event: Event) -> Machine {
  var machine = copy self
  machine.apply(at, event)
  machine
}

fn Process.load(edit self, libraries: [Text], disk: Disk) {
  for index, library in libraries {
    invariant every name: Text {
      @copy_of(name)
        == if libraries[..index].has(name) { disk.copy_of(name) } else { (old self).copy_of(name) }
    }

    invariant every name: Text {
      @copies.has(name) == (libraries[..index].has(name) or (old @copies).has(name))
    }

    @copies[library] = disk.copy_of(library)
  }
}
