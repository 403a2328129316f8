// Runs a program on a new pseudo-terminal that follows the real one. The bytes that pass between
// the two are only seen in streams.stet.
import exec
import net
import sockets
import tasks
import unix
import ./backlog
import ./jobs { Job }
import ./journal
import ./protocol
import ./recorder { Recorder }
import ./starting
import ./streams

pub data NoTerminal {}

pub NoTerminal is Shown {
  fn text(self) -> LogLine { "run needs a terminal for both input and output" }
}

// The task that shows output learns of a stop, and the one that reads keys acts on it.
type PendingStop { pending: Bool = false }

shared port Stops = PendingStop { set, is_pending }
default Stops = PendingStop {}

const stop_changed = tasks.Notify.new()

fn PendingStop.set(edit self, pending: Bool) {
  @pending = pending
  stop_changed.wake_all()
}

fn PendingStop.is_pending(self) -> Bool { @pending }

// Returns the program's exit code, as a shell would report it.
pub fn run(home: Path, program: Str, arguments: [Text]) -> u8 {
  claim before journal.append(folder, _) { folder == home }

  :ok(keyboard) = Exec.standard_stream(:input) else fail NoTerminal {}
  sockets.receive_signals(jobs.signals_to_catch() + [:winch, :cont], signals => {
    job = start(keyboard, program, arguments)
    forbid_core_dumps()
    if is_in_background(keyboard) {
      Stops.set(true)  // After `&`, it waits for her shell as it does after Ctrl-Z.
    } else {
      :done(_) = Terminal.set_input_mode(:raw) else fail NoTerminal {}
    }

    exit_code = backlog.saving_to(home, () => pass_everything(signals, keyboard, job))
    job.hang_up()
    set_mode(keyboard, :normal)
    exit_code
  })
}

// Returns the exit code once the program ends, the window closes or a signal ends the relay.
fn pass_everything(signals: sockets.SignalQueue, keyboard: net.ConnId, job: Job) -> u8 {
  (exit_code, (signal, ended)) = tasks.race(
    () => streams.pass_output(Recorder.new(:output), job.child, job.pty, () => {
      // With no leader, there's no shell to go back to.
      if job.has_leader { Stops.set(true) } else { job.resume(in_background: false) }
    }),
    () => {
      ending = (attend_keyboard(signals, keyboard, job), Clock.monotonic())

      // Her next keys are left for her shell.
      if ending.0 == protocol.program_ended { _ = tasks.sleep(forever) }
      ending
    },
  )

  if exit_code is not none {
    streams.pass_last_output(job.pty, deadline: ended + job.last_output_time)
  }

  exit_code else (signal else unix.SignalKind.hup).exit_code()
}

// Passes her keys on, and gives the keyboard back to her shell each time that the job stops.
// Returns when the window closes, or with a signal that asks the relay to end.
fn attend_keyboard(
  signals: sockets.SignalQueue,
  keyboard: net.ConnId,
  job: Job,
) -> unix.SignalKind? {
  var typing = Recorder.new(:typing), in_background = is_in_background(keyboard)
  loop {
    is_behind = streams.has_input(keyboard)
    (_, has_stopped, signal) = tasks.race(
      () => if not in_background {
        streams.pass_input(edit typing, job.pty, is_behind)
      } else if wait_for_fg(keyboard, job) {
        streams.pass_input(edit typing, job.pty, streams.has_input(keyboard))
      },
      () => stop_changed.wait_until(forever, () => Stops.is_pending()),
      () => follow_signals(signals, keyboard, job),
    )
    if signal is not none or not has_stopped { return signal }

    Stops.set(false)
    drop_unread_paste(job.pty)
    set_mode(keyboard, :normal)
    suspend(signals, job)
    if has_window_closed() { return none }
    in_background = is_in_background(keyboard)
    set_mode(keyboard, :raw)
    job.resume(in_background)
  }
}

fn start(keyboard: net.ConnId, program: Str, arguments: [Text]) -> Job {
  if not Terminal.is_terminal(:output) { fail NoTerminal {} }
  :ok(modes) = Exec.modes(keyboard) else fail NoTerminal {}
  :ok(rows, columns) = Exec.window_size(keyboard) else fail NoTerminal {}
  options = exec.Start {
    ..starting.inheritance(),
    input: :terminal,
    output: :terminal,
    error: if Terminal.is_terminal(:error) { :terminal } else { :inherit },
    terminal_modes: modes,
    rows,
    columns,
  }

  Job.start(program, arguments, options)
}

// A core dump would store the latest keys and screens. The running child keeps her own limit.
fn forbid_core_dumps() {
  :done = ProcessControl.set_resource_limit(:core, 0, 0) else panic("a limit can always be lowered")
}

// Stops the relay until her shell continues it. The job gets any signal that came meanwhile, as
// from `kill %1`, before it can run again.
fn suspend(signals: sockets.SignalQueue, job: Job) {
  backlog.catch_up(500ms)  // She may ask for a draft next, or kill the job.
  own_job = Process.identity().process_group
  if own_job > 1 { _ = ProcessControl.signal_group(own_job, :tstp) }

  // Another thread takes the signal, so the stop comes during this wait, unless Linux drops it.
  while signals.next(wait: 100ms) is some(signal) {
    // A bash whose window has closed may send SIGTERM after this.
    if signal is :cont and not has_window_closed() { return }
    _ = job.pass_on(signal)
  }
}

fn has_window_closed() -> Bool { not Terminal.is_terminal(:input) }

// After `bg`, her keys are her shell's, and its `fg` sends no signal. If the window closes, it's
// for that shell to hang the job up. Returns false if it's canceled.
fn wait_for_fg(keyboard: net.ConnId, job: Job) -> Bool {
  while Exec.foreground(keyboard) != :ok(Process.identity().process_group) {
    if tasks.sleep(50ms) is not :woke { return false }
  }

  set_mode(keyboard, :raw)
  job.resume(in_background: false)
  copy_size(keyboard, job.pty)
  true
}

fn is_in_background(keyboard: net.ConnId) -> Bool {
  Exec.foreground(keyboard) is :ok(group) and group != Process.identity().process_group
}

// In the background the mode is her shell's to set, and trying would stop the relay.
fn set_mode(keyboard: net.ConnId, mode: unix.InputMode) {
  if is_in_background(keyboard) { return }
  _ = Terminal.set_input_mode(mode)  // This fails if the window has closed.
}

// Passes signals on and keeps the pseudo-terminal the size of the window, until a signal asks the
// relay to end. One that's suspended isn't told of a resize, so it also looks when it's continued.
fn follow_signals(
  signals: sockets.SignalQueue,
  keyboard: net.ConnId,
  job: Job,
) -> unix.SignalKind? {
  loop {
    copy_size(keyboard, job.pty)
    match try signals.next() {
      :winch => {}
      :cont => set_mode(keyboard, :raw)  // Her shell reset it.
      :hup if has_window_closed() => return :hup
      signal => if not job.pass_on(signal) { return signal }
    }
  }
}

fn copy_size(keyboard: net.ConnId, pty: net.ConnId) {
  if not run_perl(size_script, [keyboard, pty]) and Terminal.size(:input) is :ok(columns, rows) {
    _ = Exec.resize(pty, rows, columns)
  }
}

// Copies descriptor 3's size to descriptor 4, by Linux's TIOCGWINSZ and TIOCSWINSZ. Programs that
// show pictures need the size in pixels, which Stet can neither read nor set.
const size_script = `open(FROM, "<&=3") && open(TO, "<&=4")`
  + ` && ioctl(FROM, 0x5413, $size) && ioctl(TO, 0x5414, $size) or exit 1`

// Linux doesn't look at a key, even Ctrl-C, that's behind about this much unread input.
const line_buffer_bytes = 4000

// With no relay, her shell takes what a stopped job hasn't read, so it isn't in her way after `fg`.
fn drop_unread_paste(pty: net.ConnId) {
  if Net.bytes_written(pty) >= line_buffer_bytes { _ = run_perl(flush_script, [pty]) }
}

// Discards the input on the other side of descriptor 3, unseen, by TIOCGPTPEER and TCFLSH.
const flush_script = `open(PTY, "<&=3") && ($other = ioctl(PTY, 0x5441, 0400))`
  + ` && open(JOB, "<&=$other") && ioctl(JOB, 0x540B, 0) or exit 1`

// Does to terminals what Stet has no call for, and returns whether that worked. Perl is on nearly
// every Linux and starts in 2 ms, where a C library would share memory with her keys.
fn run_perl(script: Str, terminals: List<net.ConnId>) -> Bool {
  options = exec.Start { extra_fds: terminals, settings: [exec.unset("*")] }
  :started(perl) = exec.start(exec.any_program("perl", ["-e", script]), options) else return false
  tasks.within(1s, () => exec.wait_for_end(perl)) is :whole(:exited(0))
}
