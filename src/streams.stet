// Passes every byte between the real terminal and the program's.
//
// No other module sees keys or screens. This one is given no path and can't start a program, and
// all that it hands back is an exit code. The limits in package.stet keep it so.
import exec
import io
import net
import tasks
import ./keys
import ./recorder { Recorder }
import ./foreground

// More than a pseudo-terminal can hold.
const buffer_bytes = 128 << 10

// Returns when the window closes.
pub fn pass_input(take typing: Recorder, pty: net.ConnId) {
  proved require typing.activity == :typing

  // No key waits for a disk, which may hang.
  claim never uses files except [foreground.folder_of_job]

  // Typing is noted when the scanner finds a key in what was just read, and only then.
  claim before keys.Scanner.finds_key(_, input, _) {
    last Stdin.read returned :ok(sent) and input == sent
  }

  claim before Recorder.note(_, _) { last keys.Scanner.finds_key returned true }
  claim before Recorder.note(noting, terminal) { noting.activity == :typing and terminal == pty }
  claim after keys.Scanner.finds_key(_, _, _) returned true { Recorder.note called }

  // Each piece of input is handed on unchanged. The last read is the one that finds the end.
  claim before Net.write(terminal, input) {
    terminal == pty and last Stdin.read returned :ok(sent) and input == sent
  }

  claim Net.write.calls.size == Stdin.read.calls.size - 1
  claim keys.Scanner.finds_key.calls.size == Stdin.read.calls.size - 1

  var scanner = keys.Scanner.new()
  loop {
    asked = Clock.monotonic()
    :ok(input) = Stdin.read(buffer_bytes) else return

    // The note comes first, since the key may end the job that it was meant for.
    if scanner.finds_key(input, waited: Clock.monotonic() - asked) { typing.note(pty) }
    _ = Net.write(pty, input)  // If the child has gone, `pass_output` ends the relay.
  }
}

// Returns the child's exit code once all its output is shown, or none if the relay ends first. It
// doesn't wait for background jobs, which may keep the pseudo-terminal open.
pub fn pass_output(take printing: Recorder, child: exec.ChildId, pty: net.ConnId) -> u8? {
  proved require printing.activity == :output
  claim before Recorder.note(noting, terminal) { noting.activity == :output and terminal == pty }

  // No output waits for a disk.
  claim never uses files except [foreground.folder_of_job]

  loop {
    var output = List<u8>()
    (reading, ending) = tasks.race(
      () => Net.read(pty, edit output, buffer_bytes),
      () => Exec.wait_without_reaping(child),
    )
    if ending is :exited { read_rest(pty, edit output) }
    if not output.is_empty() { printing.note(pty) }
    io.write_stdout(output) catch _ { return none }
    if ending is :exited or reading is not :ok(_) { return wait_for_exit_code(child) }
  }
}

fn read_rest(pty: net.ConnId, edit output: List<u8>) {
  while output.size < buffer_bytes {
    :ok(count) = Net.read_some(pty, edit output, buffer_bytes) else return
    if count == 0 { return }
  }
}

fn wait_for_exit_code(child: exec.ChildId) -> u8? {
  match exec.wait_for_end(child) {
    :exited(code) => u8(code)
    :killed(signal) => u8(128 + signal)
    :gone | :timed_out => none
  }
}
