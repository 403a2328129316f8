// Starts her program, or a copy of this one. Both the relay and the leader do that.
import exec
import system

pub type StartError = not_runnable | not_started(system.FsError)

pub StartError is Shown {
  fn text(self) -> LogLine {
    match self {
      :not_runnable => "can't start the program: it's neither a binary nor a #! script"
      :not_started(cause) => "can't start the program: {cause}"
    }
  }
}

// Runs the program in this one's place. Returns only if it can't be started.
pub fn step_aside(program: Str, arguments: [Text]) -> StartError {
  cause = exec.replace(exec.any_program(program, arguments), inheritance())
  if cause is :invalid { :not_runnable } else { :not_started(cause) }
}

// Gives the program what it would inherit with no relay, and Stet holds back unless it's asked.
pub fn inheritance() -> exec.Start {
  settings = Env.names().filter(name => name.starts_with("STET_")).filter_map(name => exec.EnvVar {
    name: system.any_setting(name),
    value: try Env.get_any(name),
  })

  exec.Start { passes_inherited_fds: true, settings }
}

pub fn start_copy(words: [Text], options: exec.Start) -> exec.ChildId {
  start_child(exec.any_program("/proc/self/exe", words), options)
}

// The child is detached, so that it's never killed. When the relay ends, its terminal hangs up, and
// it has as long to save its work as it would in any other window.
pub fn start_child(command: Command, options: exec.Start) -> exec.ChildId {
  match exec.start_detached(command, options) {
    :started(child) => child
    :not_runnable => fail StartError.not_runnable
    :failed(cause) => fail StartError.not_started(cause)
  }
}
