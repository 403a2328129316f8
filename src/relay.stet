// Runs a program on a new pseudo-terminal that follows the real one. The bytes that pass between
// the two are only seen in streams.stet.
import exec
import net
import sockets
import tasks
import unix
import ./backlog
import ./jobs { Job }
import ./journal
import ./recorder { Recorder }
import ./streams

pub data NoTerminal {}

pub NoTerminal is Shown {
  fn text(self) -> LogLine { "run needs a terminal for both input and output" }
}

// Returns the program's exit code, as a shell would report it.
pub fn run(home: Path, program: Str, arguments: [Text]) -> u8 {
  claim before journal.append(folder, _) { folder == home }

  :ok(keyboard) = Exec.standard_stream(:input) else fail NoTerminal {}
  job = start(keyboard, program, arguments)
  forbid_core_dumps()
  :done(shells_mode) = Terminal.set_input_mode(:raw) else fail NoTerminal {}
  exit_code = sockets.receive_signals([:winch, :cont, :hup, :term, :int, :quit], signals => {
    code = backlog.saving_to(home, () => pass_everything(signals, keyboard, job, shells_mode))
    job.hang_up()
    code
  })

  _ = Terminal.set_input_mode(shells_mode)  // This fails if the window has closed.
  exit_code
}

// Returns the exit code once the program ends, the window closes or a signal ends the relay.
fn pass_everything(
  signals: sockets.SignalQueue,
  keyboard: net.ConnId,
  job: Job,
  shells_mode: unix.InputMode,
) -> u8 {
  (exit_code, _, signal) = tasks.race(
    () => streams.pass_output(
      Recorder.new(:output),
      job.child,
      job.pty,
      () => suspend(job, shells_mode),
    ),
    () => streams.pass_input(Recorder.new(:typing), job.pty),
    () => follow_signals(signals, keyboard, job.pty),
  )

  exit_code else (signal else unix.SignalKind.hup).exit_code()
}

fn start(keyboard: net.ConnId, program: Str, arguments: [Text]) -> Job {
  if not Terminal.is_terminal(:output) { fail NoTerminal {} }
  :ok(modes) = Exec.modes(keyboard) else fail NoTerminal {}
  :ok(rows, columns) = Exec.window_size(keyboard) else fail NoTerminal {}
  options = exec.Start {
    ..jobs.inheritance(),
    input: :terminal,
    output: :terminal,
    error: if Terminal.is_terminal(:error) { :terminal } else { :inherit },
    terminal_modes: modes,
    rows,
    columns,
  }

  Job.start(program, arguments, options)
}

// A core dump would store the latest keys and screens. The running child keeps her own limit.
fn forbid_core_dumps() {
  :done = ProcessControl.set_resource_limit(:core, 0, 0) else panic("a limit can always be lowered")
}

// The job has stopped, so the relay stops too until her shell's `fg`. If there's no such shell,
// Linux drops the signal, and the job goes on at once.
fn suspend(job: Job, shells_mode: unix.InputMode) {
  _ = Terminal.set_input_mode(shells_mode)
  backlog.catch_up(500ms)  // She may ask for a draft next, or kill the job.
  own_job = Process.identity().process_group
  if own_job > 1 { _ = ProcessControl.signal_group(own_job, :tstp) }

  // Another thread takes the signal, so the stop comes during this sleep.
  if tasks.sleep(100ms) is not :woke { return }
  _ = Terminal.set_input_mode(:raw)
  job.resume()
}

// Keeps the pseudo-terminal the size of the window, until a signal asks the relay to end. A relay
// that's suspended isn't told of a resize, so it also looks when it's continued.
fn follow_signals(
  signals: sockets.SignalQueue,
  keyboard: net.ConnId,
  pty: net.ConnId,
) -> unix.SignalKind? {
  loop {
    if not copy_whole_size(keyboard, pty) and Terminal.size(:input) is :ok(columns, rows) {
      _ = Exec.resize(pty, rows, columns)
    }

    signal = try signals.next()
    if signal is not :winch | :cont { return signal }
    if signal is :cont { _ = Terminal.set_input_mode(:raw) }  // Her shell reset it.
  }
}

// Copies descriptor 3's size to descriptor 4, by Linux's TIOCGWINSZ and TIOCSWINSZ.
const size_script = `open(FROM, "<&=3") && open(TO, "<&=4")`
  + ` && ioctl(FROM, 0x5413, $size) && ioctl(TO, 0x5414, $size) or exit 1`

// Programs that show pictures need the size in pixels, which Stet can neither read nor set. Perl is
// on nearly every Linux and starts in 2 ms, where a C library would share memory with her keys.
// Returns false if that didn't work.
fn copy_whole_size(keyboard: net.ConnId, pty: net.ConnId) -> Bool {
  options = exec.Start { extra_fds: [keyboard, pty], settings: [exec.unset("*")] }
  :started(perl) =
    exec.start(exec.any_program("perl", ["-e", size_script]), options) else return false
  tasks.within(1s, () => exec.wait_for_end(perl)) is :whole(:exited(0))
}
