// Starts her program so that Ctrl-Z does to it what it would with no relay.
//
// The first process on a new terminal leads a session, and Linux doesn't let Ctrl-Z stop that one's
// group. So where she has a shell to go back to, a second copy of this program, the leader, takes
// that place and runs hers as a job. The leader reads neither keys nor screens. It stops when the
// job does, and ends with its exit code.
import exec
import net
import sockets
import system
import tasks
import unix
import ./foreground

// A copy of this program knows its part by the name that it's started with.
const leader_name: Setting = "hours-leader"
const starter_name: Setting = "hours-starter"

// The relay stands where her shell expects the job, so these are meant for the whole job.
const job_signals: List<unix.SignalKind> = [:hup, :int, :quit, :term, :usr1, :usr2]

// These tell the leader what has happened to the relay. Linux delivers them after any of the above.
const to_background: unix.SignalKind = :rt1
const to_foreground: unix.SignalKind = :rt2
const window_closed: unix.SignalKind = :rt3

// The leader sends the relay this, since it may outlast her program.
pub const program_ended: unix.SignalKind = :rt0

// The rest of a job, such as a `tee`, is shown for this long after her program has ended.
pub const last_output_time = 800ms

pub type StartError = not_runnable | not_started(system.FsError)

pub StartError is Shown {
  fn text(self) -> LogLine {
    match self {
      :not_runnable => "can't start the program: it's neither a binary nor a #! script"
      :not_started(cause) => "can't start the program: {cause}"
    }
  }
}

// `child` is the leader if there is one, and otherwise her program.
pub type Job {
  pub readonly child: exec.ChildId,
  pub readonly pty: net.ConnId,
  pub readonly has_leader: Bool,
}

// A shell with job control would have given the relay a group of its own.
fn needs_leader() -> Bool {
  relay = Process.identity()
  relay.process_group != relay.session
}

// The relay has to catch these from before the job starts. Any that isn't passed on ends it.
pub fn signals_to_catch() -> List<unix.SignalKind> {
  if needs_leader() { job_signals + [program_ended] } else { [:hup, :int, :quit, :term] }
}

// `options` has to give the program a terminal for its input.
pub fn Job.start(program: Str, arguments: [Text], options: exec.Start) -> Job {
  has_leader = needs_leader()
  command = exec.any_program(program, arguments)
  child = if has_leader {
    exec.check_exists(command) catch cause { fail StartError.not_started(cause) }
    start_copy(command.words(), exec.Start { ..options, argv0: leader_name })
  } else {
    start_child(command, options)
  }

  // No key may be passed on while the leader still has the terminal.
  pty = Exec.stream(child, :input) else panic("the child has a terminal")
  while has_leader and Exec.foreground(pty) is :ok(group) and group == Exec.pid(child) {
    if tasks.sleep(1ms) is not :woke { break }
  }

  Job { child, pty, has_leader }
}

pub fn Job.resume(self, in_background: Bool) {
  if @has_leader {
    _ = Exec.signal(@child, if in_background { to_background } else { to_foreground }, group: false)
  }

  _ = Exec.signal(@child, :cont, group: true)
}

// Returns false if the signal is for the relay itself.
pub fn Job.pass_on(self, signal: unix.SignalKind) -> Bool {
  if not (@has_leader and job_signals.has(signal)) { return false }
  _ = Exec.signal(@child, signal, group: false)
  true
}

// A program that saves its work at SIGHUP may just quit if its input ends first. So the terminal
// stays open until the leader has ended, by when the job has that signal.
pub fn Job.hang_up(self) {
  if @has_leader and Exec.signal(@child, window_closed, group: false) is :done {
    _ = Exec.signal(@child, :cont, group: false)
    _ = tasks.within(1s, () => Exec.wait(@child))
  }

  Net.close(@pty)
}

// Runs the program in this one's place. Returns only if it can't be started.
pub fn step_aside(program: Str, arguments: [Text]) -> StartError {
  cause = exec.replace(exec.any_program(program, arguments), inheritance())
  if cause is :invalid { :not_runnable } else { :not_started(cause) }
}

// Gives the program what it would inherit with no relay, and Stet holds back unless it's asked.
pub fn inheritance() -> exec.Start {
  settings = Env.names().filter(name => name.starts_with("STET_")).filter_map(name => exec.EnvVar {
    name: system.any_setting(name),
    value: try Env.get_any(name),
  })

  exec.Start { passes_inherited_fds: true, settings }
}

fn start_copy(words: [Text], options: exec.Start) -> exec.ChildId {
  start_child(exec.any_program("/proc/self/exe", words), options)
}

// The child is detached, so that it's never killed. When the relay ends, its terminal hangs up, and
// it has as long to save its work as it would in any other window.
fn start_child(command: Command, options: exec.Start) -> exec.ChildId {
  match exec.start_detached(command, options) {
    :started(child) => child
    :not_runnable => fail StartError.not_runnable
    :failed(cause) => fail StartError.not_started(cause)
  }
}

// Returns this process's exit code, or none if it isn't a copy that was started here.
pub fn play_part() -> u8? {
  :ok(name) = Process.program_name() else return none
  words: List<Text> = Env.args().map(word => "{word}")
  if name != leader_name and name != starter_name { return none }
  :ok(terminal) = Exec.standard_stream(:input) else panic("the relay gave it a terminal")
  if name == leader_name { return lead(terminal, words) }

  // The starter takes the terminal for its group, and then becomes her program. If the leader
  // handed it over, the program could find itself in the background first.
  _ = Exec.reclaim_foreground(terminal)
  fail step_aside(try words.first(), words[1..])
}

fn lead(terminal: net.ConnId, words: [Text]) -> u8 {
  relay = Process.identity().parent
  sockets.receive_signals(job_signals + [to_background, to_foreground, window_closed], signals => {
    program = start_copy(words, exec.Start {
      ..inheritance(),
      input: :inherit,
      output: :inherit,
      error: :inherit,
      group: :new_group,
      argv0: starter_name,
    })

    group = Exec.pid(program)
    (_, ended) = tasks.race(() => pass_signals(signals, terminal, program), () => follow(program))
    code = ended else return unix.SignalKind.hup.exit_code()
    leave_rest_running(relay, terminal, group)
    code
  })
}

// When the leader ends, Linux takes /dev/tty from the job, and hangs up whatever is in the
// foreground. So it waits a little, and then takes the terminal back as her shell would.
fn leave_rest_running(relay: Int, terminal: net.ConnId, group: Int) {
  if relay > 1 and relay == Process.identity().parent {
    _ = ProcessControl.signal(relay, program_ended)
  }

  wait_for_whole_job(group, last_output_time)
  _ = Exec.reclaim_foreground(terminal)
}

// Returns the program's exit code, or none if it's canceled.
fn follow(program: exec.ChildId) -> u8? {
  loop {
    match Exec.wait(program) {
      :exited(code) => return u8(code)
      :killed(signal) => return u8(128 + signal)
      :stopped(_) => {
        // A suspended relay shows nothing, and a pager under her program has yet to put the screen
        // back. There's a limit, since some of the job may ignore Ctrl-Z.
        wait_for_whole_job(Exec.pid(program), 500ms)
        if not tasks.is_canceled() { stop_leader() }
      }
      :canceled => return none
      else => panic("nothing else waits for the program")
    }
  }
}

// Returns once none of the job is running, or at the limit.
fn wait_for_whole_job(group: Int, limit: Duration) {
  deadline = Clock.monotonic() + limit
  while not foreground.has_stopped(group) and Clock.monotonic() < deadline {
    if tasks.sleep(2ms) is not :woke { return }
  }
}

// Returns when the relay is ending or has been killed, or it's canceled.
fn pass_signals(signals: sockets.SignalQueue, terminal: net.ConnId, program: exec.ChildId) {
  var in_background = false
  loop {
    signal = signals.next() else return
    if signal == window_closed or signal is :hup and not Terminal.is_terminal(:input) { break }
    if job_signals.has(signal) {
      _ = Exec.signal(program, signal, group: true)
    } else {
      in_background = signal == to_background
      if in_background {
        _ = Exec.reclaim_foreground(terminal)
      } else {
        _ = Exec.set_foreground(terminal, program)
      }

      _ = Exec.signal(program, :cont, group: true)
    }
  }

  // The leader now ends, as her shell does. Linux then hangs up the job in the foreground, even if
  // it's another user's, and continues any that's stopped.
  if in_background or Exec.foreground(terminal) is :ok(group) and group != Exec.pid(program) {
    _ = Exec.signal(program, :hup, group: true)
  }
}

// Once the terminal has hung up, nobody would continue it.
fn stop_leader() {
  leader = Process.pid()
  if leader > 1 and Terminal.is_terminal(:input) { _ = ProcessControl.signal(leader, :stop) }
}
