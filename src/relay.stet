// Runs a program on a new pseudo-terminal, and passes every byte between that and the real one.
import exec
import io
import net
import sockets
import system
import tasks
import unix
import ./keys
import ./recorder { Recorder }

// More than a pseudo-terminal can hold.
const buffer_bytes = 128 << 10

pub type RelayError = no_terminal | not_runnable | not_started(system.FsError)

pub RelayError is Shown {
  fn text(self) -> LogLine {
    match self {
      :no_terminal => "run needs a terminal for both input and output"
      :not_runnable => "can't start the program: it's neither a binary nor a #! script"
      :not_started(cause) => "can't start the program: {cause}"
    }
  }
}

// Returns the program's exit code, as a shell would report it.
pub fn run(home: Path, program: Str, arguments: [Text]) -> u8 {
  child = start(program, arguments)
  pty = Exec.stream(child, :input) else panic("the child has a terminal")
  forbid_core_dumps()
  :done(old_mode) = Terminal.set_input_mode(:raw) else fail RelayError.no_terminal
  (exit_code, _, signal) = sockets.receive_signals([:winch, :hup, :term, :int, :quit], signals => {
    tasks.race(
      () => pass_output(home, child, pty),
      () => pass_input(home, pty),
      () => follow_signals(signals, pty),
    )
  })

  Net.close(pty)
  _ = Terminal.set_input_mode(old_mode)  // This fails if the window has closed.
  exit_code else (signal else unix.SignalKind.hup).exit_code()
}

// The child is detached, so that it's never killed. When the relay ends, its terminal hangs up, and
// it has as long to save its work as it would in any other window.
fn start(program: Str, arguments: [Text]) -> exec.ChildId {
  if not Terminal.is_terminal(:output) { fail RelayError.no_terminal }
  :ok(keyboard) = Exec.standard_stream(:input) else fail RelayError.no_terminal
  :ok(modes) = Exec.modes(keyboard) else fail RelayError.no_terminal
  :ok(rows, columns) = Exec.window_size(keyboard) else fail RelayError.no_terminal
  options = exec.Start {
    input: :terminal,
    output: :terminal,
    error: :terminal,
    terminal_modes: modes,
    rows,
    columns,
  }

  match exec.start_detached(exec.any_program(program, arguments), options) {
    :started(child) => child
    :not_runnable => fail RelayError.not_runnable
    :failed(cause) => fail RelayError.not_started(cause)
  }
}

// A core dump would store the latest keys and screens. The running child keeps her own limit.
fn forbid_core_dumps() {
  :done = ProcessControl.set_resource_limit(:core, 0, 0) else panic("a limit can always be lowered")
}

// Returns when the window closes.
fn pass_input(home: Path, pty: net.ConnId) {
  // Typing is noted when the scanner finds a key in what was just read, and only then.
  claim before keys.Scanner.finds_key(_, input, _) {
    last Stdin.read returned :ok(sent) and input == sent
  }

  claim before Recorder.note(_, _) { last keys.Scanner.finds_key returned true }
  claim before Recorder.note(noting, _) { noting.activity == :typing }
  claim after keys.Scanner.finds_key(_, _, _) returned true { Recorder.note called }

  // Each piece of input is handed on unchanged. The last read is the one that finds the end.
  claim before Net.write(_, input) { last Stdin.read returned :ok(sent) and input == sent }
  claim Net.write.calls.size == Stdin.read.calls.size - 1
  claim keys.Scanner.finds_key.calls.size == Stdin.read.calls.size - 1

  var typing = Recorder.new(home, :typing), scanner = keys.Scanner.new()
  loop {
    asked = Clock.monotonic()
    :ok(input) = Stdin.read(buffer_bytes) else return

    // The note comes first, since the key may end the job that it was meant for.
    if scanner.finds_key(input, waited: Clock.monotonic() - asked) { typing.note(pty) }
    _ = Net.write(pty, input)  // If the child has gone, `pass_output` ends the relay.
  }
}

// Returns the child's exit code once all its output is shown, or none if the relay ends first. It
// doesn't wait for background jobs, which may keep the pseudo-terminal open.
fn pass_output(home: Path, child: exec.ChildId, pty: net.ConnId) -> u8? {
  claim before Recorder.note(noting, _) { noting.activity == :output }

  var printing = Recorder.new(home, :output)
  loop {
    var output = List<u8>()
    (reading, ending) = tasks.race(
      () => Net.read(pty, edit output, buffer_bytes),
      () => Exec.wait_without_reaping(child),
    )
    if ending is :exited { read_rest(pty, edit output) }
    if not output.is_empty() { printing.note(pty) }
    io.write_stdout(output) catch _ { return none }
    if ending is :exited or reading is not :ok(_) { return wait_for_exit_code(child) }
  }
}

fn read_rest(pty: net.ConnId, edit output: List<u8>) {
  while output.size < buffer_bytes {
    :ok(count) = Net.read_some(pty, edit output, buffer_bytes) else return
    if count == 0 { return }
  }
}

fn wait_for_exit_code(child: exec.ChildId) -> u8? {
  match exec.wait_for_end(child) {
    :exited(code) => u8(code)
    :killed(signal) => u8(128 + signal)
    :gone | :timed_out => none
  }
}

// Keeps the pseudo-terminal the size of the window, until a signal asks the relay to stop.
fn follow_signals(signals: sockets.SignalQueue, pty: net.ConnId) -> unix.SignalKind? {
  loop {
    if Terminal.size(:input) is :ok(columns, rows) { _ = Exec.resize(pty, rows, columns) }
    signal = try signals.next()
    if signal is not :winch { return signal }
  }
}
