// Runs a program on a new pseudo-terminal that follows the real one. The bytes that pass between
// the two are only seen in streams.stet.
import sockets
import tasks
import unix
import ./backlog
import ./jobs { Job }
import ./journal
import ./protocol
import ./recorder { Recorder }
import ./starting
import ./streams
import ./windows { Window }

// The ways for a run to end.
type Ending = program_ended(at: MonotonicTime) | window_closed | asked_to_quit(unix.SignalKind)

// The task that shows output learns of a stop, and the one that reads keys acts on it.
type PendingStop { pending: Bool = false }

shared port Stops = PendingStop { set, is_pending }
default Stops = PendingStop {}

const stop_changed = tasks.Notify.new()

fn PendingStop.set(edit self, pending: Bool) {
  @pending = pending
  stop_changed.wake_all()
}

fn PendingStop.is_pending(self) -> Bool { @pending }

// Returns the program's exit code, as a shell would report it.
pub fn run(home: Path, program: Str, arguments: [Text]) -> u8 {
  claim before journal.append(folder, _) { folder == home }

  window = Window.find()
  sockets.receive_signals(jobs.signals_to_catch() + [:winch, :cont], signals => {
    job = Job.start(program, arguments, window.add_matching_terminal(starting.inheritance()))
    forbid_core_dumps()
    if window.has_relay_in_background() {
      Stops.set(true)  // After `&`, it waits for her shell as it does after Ctrl-Z.
    } else {
      window.start_raw_mode()
    }

    exit_code = backlog.saving_to(home, () => pass_everything(signals, window, job))
    job.hang_up()
    window.set_mode(:normal)
    exit_code
  })
}

// Shows the job's output and passes it her keys until the run ends, and returns the exit code.
fn pass_everything(signals: sockets.SignalQueue, window: Window, job: Job) -> u8 {
  (exit_code, ending) = tasks.all(
    () => {
      code = show_output(job)
      tasks.cancel_siblings()
      code
    },
    () => {
      cause = attend_keyboard(signals, window, job)

      // Once her program has ended, her keys are for her shell, but its exit code has yet to come.
      if cause is not :program_ended(_) { tasks.cancel_siblings() }
      cause
    },
  )

  finish(job, ending, exit_code)
}

// Her program's own exit code stands, even if the run was ending for another reason when it came.
fn finish(job: Job, ending: Ending, exit_code: u8?) -> u8 {
  own_code = exit_code else return match ending {
    :asked_to_quit(signal) => signal.exit_code()
    :window_closed | :program_ended(_) => unix.SignalKind.hup.exit_code()
  }

  ended = if ending is :program_ended(at) { at } else { Clock.monotonic() }
  streams.pass_last_output(job.pty, deadline: ended + job.last_output_time)
  own_code
}

// Returns her program's exit code, or none if it's canceled first.
fn show_output(job: Job) -> u8? {
  streams.pass_output(Recorder.new(:output), job.child, job.pty, () => {
    // With no leader, there's no shell to go back to.
    if job.has_leader { Stops.set(true) } else { job.resume(in_background: false) }
  })
}

// Passes her keys on, and gives the keyboard back to her shell each time that the job stops.
fn attend_keyboard(signals: sockets.SignalQueue, window: Window, job: Job) -> Ending {
  var typing = Recorder.new(:typing), in_background = window.has_relay_in_background()
  loop {
    // This is read before the race, in which `follow_signals` goes first and starts Perl. A key
    // that she presses meanwhile wasn't held up.
    var is_behind = streams.has_input(window.keyboard)
    (_, has_stopped, signaled) = tasks.race(
      () => {
        if in_background {
          if not wait_for_fg(window, job) { return }
          is_behind = streams.has_input(window.keyboard)  // It only now has the keyboard.
        }

        streams.pass_input(edit typing, job.pty, is_behind)
      },
      () => stop_changed.wait_until(forever, () => Stops.is_pending()),
      () => follow_signals(signals, window, job),
    )
    if signaled is some(ending) { return ending }
    if not has_stopped {
      // Only the end of the job's output cancels this task. Otherwise it was her input that ended.
      return if tasks.is_canceled() { :program_ended(Clock.monotonic()) } else { :window_closed }
    }

    Stops.set(false)
    job.drop_unread_paste()
    window.set_mode(:normal)
    suspend(signals, window, job)
    if window.has_closed() { return :window_closed }
    in_background = window.has_relay_in_background()
    window.set_mode(:raw)
    job.resume(in_background)
  }
}

// A core dump would store the latest keys and screens. The running child keeps her own limit.
fn forbid_core_dumps() {
  :done = ProcessControl.set_resource_limit(:core, 0, 0) else panic("a limit can always be lowered")
}

// Stops the relay until her shell continues it. The job gets any signal that came meanwhile, as
// from `kill %1`, before it can run again.
fn suspend(signals: sockets.SignalQueue, window: Window, job: Job) {
  backlog.catch_up(500ms)  // She may ask for a draft next, or kill the job.
  own_job = Process.identity().process_group
  if own_job > 1 { _ = ProcessControl.signal_group(own_job, :tstp) }

  // Another thread takes the signal, so the stop comes during this wait, unless Linux drops it.
  while signals.next(wait: 100ms) is some(signal) {
    // A bash whose window has closed may send SIGTERM after this.
    if signal is :cont and not window.has_closed() { return }
    _ = job.pass_on(signal)
  }
}

// After `bg`, her keys are her shell's, and its `fg` sends no signal. If the window closes, it's
// for that shell to hang the job up. Returns false if it's canceled.
fn wait_for_fg(window: Window, job: Job) -> Bool {
  while not window.has_relay_in_foreground() {
    if tasks.sleep(50ms) is not :woke { return false }
  }

  window.set_mode(:raw)
  job.resume(in_background: false)
  window.copy_size_to(job.pty)
  true
}

// Passes signals on and keeps the pseudo-terminal the size of the window. A relay that's suspended
// isn't told of a resize, so it also looks when it's continued. Returns when a signal ends the run,
// or with none if it's canceled.
fn follow_signals(signals: sockets.SignalQueue, window: Window, job: Job) -> Ending? {
  loop {
    window.copy_size_to(job.pty)
    match try signals.next() {
      :winch => {}
      :cont => window.set_mode(:raw)  // Her shell reset it.
      :hup if window.has_closed() => return :window_closed
      signal if signal == protocol.program_ended => return :program_ended(Clock.monotonic())
      signal => if not job.pass_on(signal) { return :asked_to_quit(signal) }
    }
  }
}
