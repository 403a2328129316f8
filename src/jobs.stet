// Her job, as the relay starts, resumes, signals and hangs it up.
//
// Where she has a shell to go back to, the relay does all that through a leader (leader.stet).
// Otherwise her program is the first process on its terminal, as it would be in a bare window.
import exec
import net
import tasks
import unix
import ./ioctls
import ./protocol { Request, job_signals }
import ./starting { StartError }

pub type Job {
  pub readonly child: exec.ChildId,  // the leader if there is one, and otherwise her program
  pub readonly pty: net.ConnId,
  pub readonly has_leader: Bool,
  pub readonly last_output_time: Duration,  // how long it's still shown after her program ends
}

// A shell with job control would have given the relay a group of its own.
fn needs_leader() -> Bool {
  relay = Process.identity()
  relay.process_group != relay.session
}

// The relay has to catch these from before the job starts.
pub fn signals_to_catch() -> List<unix.SignalKind> {
  if needs_leader() { job_signals + [protocol.program_ended] } else { [:hup, :int, :quit, :term] }
}

// `options` has to give the program a terminal for its input.
pub fn Job.start(program: Str, arguments: [Text], options: exec.Start) -> Job {
  command = exec.any_program(program, arguments)
  if needs_leader() { start_under_leader(command, options) } else { start_alone(command, options) }
}

fn start_alone(command: Command, options: exec.Start) -> Job {
  child = starting.start_child(command, options)
  Job { child, pty: terminal_of(child), has_leader: false, last_output_time: 0s }
}

fn start_under_leader(command: Command, options: exec.Start) -> Job {
  exec.check_exists(command) catch cause { fail StartError.not_started(cause) }
  child =
    starting.start_copy(command.words(), exec.Start { ..options, argv0: protocol.leader_name })

  // No key may be passed on while the leader still has the terminal.
  pty = terminal_of(child)
  while Exec.foreground(pty) is :ok(group) and group == Exec.pid(child) {
    if tasks.sleep(1ms) is not :woke { break }
  }

  Job { child, pty, has_leader: true, last_output_time: protocol.last_output_time }
}

fn terminal_of(child: exec.ChildId) -> net.ConnId {
  Exec.stream(child, :input) else panic("the child has a terminal")
}

// Linux doesn't look at a key, even Ctrl-C, that's behind about this much unread input.
const line_buffer_bytes = 4000

// With no relay, her shell takes what a stopped job hasn't read, so it isn't in her way after `fg`.
pub fn Job.drop_unread_paste(self) {
  if Net.bytes_written(@pty) >= line_buffer_bytes { ioctls.drop_unread_input(@pty) }
}

pub fn Job.resume(self, in_background: Bool) {
  request: Request = if in_background { :resume_in_background } else { :resume_in_foreground }
  _ = @signal_leader(request.signal)
  _ = Exec.signal(@child, :cont, group: true)
}

// Returns false if the signal is for the relay itself.
pub fn Job.pass_on(self, signal: unix.SignalKind) -> Bool {
  job_signals.has(signal) and @signal_leader(signal) is not none
}

// A program that saves its work at SIGHUP may just quit if its input ends first. So the terminal
// stays open until the leader has ended, by when the job has that signal.
pub fn Job.hang_up(self) {
  if @signal_leader(Request.hang_up.signal) is some(:done) {
    _ = @signal_leader(:cont)
    _ = tasks.within(1s, () => Exec.wait(@child))
  }

  Net.close(@pty)
}

// Returns none if there's no leader.
fn Job.signal_leader(self, signal: unix.SignalKind) -> Exec.signal? {
  if @has_leader { Exec.signal(@child, signal, group: false) } else { none }
}
