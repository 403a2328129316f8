// Runs a program on a new pseudo-terminal that follows the real one. The bytes that pass between
// the two are only seen in streams.stet.
import exec
import net
import sockets
import system
import tasks
import unix
import ./backlog
import ./journal
import ./recorder { Recorder }
import ./streams

pub type RelayError = no_terminal | not_runnable | not_started(system.FsError)

pub RelayError is Shown {
  fn text(self) -> LogLine {
    match self {
      :no_terminal => "run needs a terminal for both input and output"
      :not_runnable => "can't start the program: it's neither a binary nor a #! script"
      :not_started(cause) => "can't start the program: {cause}"
    }
  }
}

// Returns the program's exit code, as a shell would report it.
pub fn run(home: Path, program: Str, arguments: [Text]) -> u8 {
  claim before journal.append(folder, _) { folder == home }

  :ok(keyboard) = Exec.standard_stream(:input) else fail RelayError.no_terminal
  child = start(keyboard, program, arguments)
  pty = Exec.stream(child, :input) else panic("the child has a terminal")
  forbid_core_dumps()
  :done(shells_mode) = Terminal.set_input_mode(:raw) else fail RelayError.no_terminal
  exit_code = sockets.receive_signals([:winch, :cont, :hup, :term, :int, :quit], signals => {
    backlog.saving_to(home, () => pass_everything(signals, keyboard, child, pty, shells_mode))
  })

  Net.close(pty)
  _ = Terminal.set_input_mode(shells_mode)  // This fails if the window has closed.
  exit_code
}

// Returns the exit code once the program ends, the window closes or a signal ends the relay.
fn pass_everything(
  signals: sockets.SignalQueue,
  keyboard: net.ConnId,
  child: exec.ChildId,
  pty: net.ConnId,
  shells_mode: unix.InputMode,
) -> u8 {
  (exit_code, _, signal) = tasks.race(
    () => streams.pass_output(Recorder.new(:output), child, pty, () => suspend(child, shells_mode)),
    () => streams.pass_input(Recorder.new(:typing), pty),
    () => follow_signals(signals, keyboard, pty),
  )

  exit_code else (signal else unix.SignalKind.hup).exit_code()
}

// Runs the program in this one's place, with no relay. Returns only if it can't be started.
pub fn step_aside(program: Str, arguments: [Text]) -> RelayError {
  :not_started(exec.replace(exec.any_program(program, arguments), inheritance()))
}

// Gives the program what it would inherit with no relay, and Stet holds back unless it's asked.
fn inheritance() -> exec.Start {
  settings = Env.names().filter(name => name.starts_with("STET_")).filter_map(name => exec.EnvVar {
    name: system.any_setting(name),
    value: try Env.get_any(name),
  })

  exec.Start { passes_inherited_fds: true, settings }
}

// The child is detached, so that it's never killed. When the relay ends, its terminal hangs up, and
// it has as long to save its work as it would in any other window.
fn start(keyboard: net.ConnId, program: Str, arguments: [Text]) -> exec.ChildId {
  if not Terminal.is_terminal(:output) { fail RelayError.no_terminal }
  :ok(modes) = Exec.modes(keyboard) else fail RelayError.no_terminal
  :ok(rows, columns) = Exec.window_size(keyboard) else fail RelayError.no_terminal
  options = exec.Start {
    ..inheritance(),
    input: :terminal,
    output: :terminal,
    error: if Terminal.is_terminal(:error) { :terminal } else { :inherit },
    terminal_modes: modes,
    rows,
    columns,
  }

  match exec.start_detached(exec.any_program(program, arguments), options) {
    :started(child) => child
    :not_runnable => fail RelayError.not_runnable
    :failed(cause) => fail RelayError.not_started(cause)
  }
}

// A core dump would store the latest keys and screens. The running child keeps her own limit.
fn forbid_core_dumps() {
  :done = ProcessControl.set_resource_limit(:core, 0, 0) else panic("a limit can always be lowered")
}

// The child has stopped, as nano does at Ctrl-Z, so the relay stops too until her shell's `fg`. If
// there's no such shell, Linux drops the signal, and the child goes on at once.
fn suspend(child: exec.ChildId, shells_mode: unix.InputMode) {
  _ = Terminal.set_input_mode(shells_mode)
  own_job = Process.identity().process_group
  if own_job > 1 { _ = ProcessControl.signal_group(own_job, :tstp) }

  // Another thread takes the signal, so the stop comes during this sleep.
  if tasks.sleep(100ms) is not :woke { return }
  _ = Terminal.set_input_mode(:raw)
  _ = Exec.signal(child, :cont, group: true)
}

// Keeps the pseudo-terminal the size of the window, until a signal asks the relay to end. A relay
// that's suspended isn't told of a resize, so it also looks when it's continued.
fn follow_signals(
  signals: sockets.SignalQueue,
  keyboard: net.ConnId,
  pty: net.ConnId,
) -> unix.SignalKind? {
  loop {
    if not copy_whole_size(keyboard, pty) and Terminal.size(:input) is :ok(columns, rows) {
      _ = Exec.resize(pty, rows, columns)
    }

    signal = try signals.next()
    if signal is not :winch | :cont { return signal }
    if signal is :cont { _ = Terminal.set_input_mode(:raw) }  // Her shell reset it.
  }
}

// Copies descriptor 3's size to descriptor 4, by Linux's TIOCGWINSZ and TIOCSWINSZ.
const size_script = `open(FROM, "<&=3") && open(TO, "<&=4")`
  + ` && ioctl(FROM, 0x5413, $size) && ioctl(TO, 0x5414, $size) or exit 1`

// Programs that show pictures need the size in pixels, which Stet can neither read nor set. Perl is
// on nearly every Linux and starts in 2 ms, where a C library would share memory with her keys.
// Returns false if that didn't work.
fn copy_whole_size(keyboard: net.ConnId, pty: net.ConnId) -> Bool {
  options = exec.Start { extra_fds: [keyboard, pty], settings: [exec.unset("*")] }
  :started(perl) =
    exec.start(exec.any_program("perl", ["-e", size_script]), options) else return false
  tasks.within(1s, () => exec.wait_for_end(perl)) is :whole(:exited(0))
}
