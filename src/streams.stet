// Passes every byte between the real terminal and the program's.
//
// No other module sees keys or screens. This one is given no path and can't start a program. All
// that it tells the others is when to make a note, whether input is waiting, and that the child has
// stopped or ended, with its exit code. The limits in package.stet say what it may use.
import exec
import io
import net
import tasks
import ./foreground
import ./keys
import ./freshness { Freshness }
import ./recorder { Recorder }

// More than a pseudo-terminal can hold.
const buffer_bytes = 128 << 10

// A terminal may answer this byte, ENQ, with plain text such as "PuTTY". Only its timing tells that
// answerback from typing.
const enquiry: u8 = 0x05

type LastEnquiry { sent: MonotonicTime? = none }

shared port Enquiries = LastEnquiry { record, awaits_answer }
default Enquiries = LastEnquiry {}

fn LastEnquiry.record(edit self, now: MonotonicTime) { @sent = now }

fn LastEnquiry.awaits_answer(self, now: MonotonicTime) -> Bool {
  @sent is some(sent) and now - sent <= 2s
}

pub fn has_input(keyboard: net.ConnId) -> Bool { Net.peek(keyboard) is :has_input }

// Returns when the window closes, or it's canceled. `is_behind` says that input was already waiting
// when the relay took the keyboard.
pub fn pass_input(edit typing: Recorder, pty: net.ConnId, is_behind: Bool = false) {
  proved require typing.activity == :typing

  // A disk may hang, so a key only waits for the search for its folder, which has a time limit.
  claim never uses files except [foreground.folder_of_job]

  // Typing is noted when the scanner finds a key in what was just read, that's new and can't be an
  // answerback, and only then.
  claim before keys.Scanner.finds_key(_, input, _) {
    last Stdin.read returned :ok(sent) and input == sent
  }

  claim before Freshness.is_new_key(_, has_key, _, _) {
    last keys.Scanner.finds_key returned has_key
  }

  claim before Recorder.note(_, _) {
    last keys.Scanner.finds_key returned true
      and last Freshness.is_new_key returned true
      and last Enquiries.awaits_answer returned false
  }

  claim before Recorder.note(noting, terminal) { noting.activity == :typing and terminal == pty }
  claim after Freshness.is_new_key(_, _, _, _) returned true {
    Recorder.note called or Enquiries.awaits_answer returned true
  }

  claim after Enquiries.awaits_answer(_) returned false { Recorder.note called }

  // Each piece of input is handed on unchanged. The last read is the one that finds the end.
  claim before send(terminal, input) {
    terminal == pty and last Stdin.read returned :ok(sent) and input == sent
  }

  claim send.calls.size == Stdin.read.calls.size - 1
  claim keys.Scanner.finds_key.calls.size == Stdin.read.calls.size - 1
  claim Freshness.is_new_key.calls.size == Stdin.read.calls.size - 1

  var scanner = keys.Scanner.new(), freshness = Freshness.new()
  if is_behind { freshness.hold_up() }
  loop {
    asked = Clock.monotonic()
    :ok(input) = Stdin.read(buffer_bytes) else return
    arrived = Clock.monotonic()
    has_key = scanner.finds_key(input, waited: arrived - asked)
    is_new = freshness.is_new_key(has_key, input.size, waited: arrived - asked)

    // The note comes first, since the key may end the job that it was meant for.
    if is_new and not Enquiries.awaits_answer(arrived) { typing.note(pty) }
    was_held_up = send(pty, input)
    if was_held_up { freshness.hold_up() }
  }
}

// Returns whether the input was held up, because the pseudo-terminal had no room for all of it. If
// the child has gone, `pass_output` ends the relay.
fn send(pty: net.ConnId, input: [u8]) -> Bool {
  claim before Net.write_some(terminal, bytes) { terminal == pty and bytes == input }
  claim before net.write_counted(terminal, rest, _) {
    terminal == pty
      and last Net.write_some returned :sent(count)
      and input.slice(count, input.size) == rest
  }

  claim Net.write_some.calls.size == 1 and net.write_counted.calls.size <= 1
  claim after Net.write_some(_, _) returned :sent(count) {
    count == input.size or net.write_counted called
  }

  :sent(count) = Net.write_some(pty, input) else return false
  if count == input.size { return false }

  // A stop may cancel this partway, after which `Net.write` would never send again.
  _ = net.write_counted(pty, input[count..], idle: forever)
  true
}

// Returns the child's exit code once all its output is shown, or none if the relay ends first. It
// doesn't wait for background jobs, which may keep the pseudo-terminal open. If the child stops,
// this calls `on_stop` once its output is shown.
pub fn pass_output(
  take printing: Recorder,
  child: exec.ChildId,
  pty: net.ConnId,
  on_stop: fn(),
) -> u8? {
  proved require printing.activity == :output
  claim before Recorder.note(noting, terminal) { noting.activity == :output and terminal == pty }

  // Like a key, output waits for no file outside that search.
  claim never uses files except [foreground.folder_of_job]

  loop {
    var output = List<u8>()
    (_, change) = tasks.race(() => wait_for_output(pty, edit output), () => Exec.wait(child))
    if change is :exited(_) | :killed(_) | :stopped(_) { read_rest(pty, edit output) }
    if not output.is_empty() { printing.note(pty) }
    if output.has(enquiry) { Enquiries.record(Clock.monotonic()) }
    io.write_stdout(output) catch _ {}  // A job that she has disowned outlives its window.
    match change {
      :exited(code) => return u8(code)
      :killed(signal) => return u8(128 + signal)
      :stopped(_) => on_stop()
      :closed | :malformed => return none
      :canceled | :timed_out => if tasks.is_canceled() { return none }
    }
  }
}

// Shows what's printed after the child has ended, until no process has the pseudo-terminal open.
pub fn pass_last_output(pty: net.ConnId, deadline: MonotonicTime) {
  loop {
    var output = List<u8>()
    left = deadline - Clock.monotonic()
    :ok(_) = tasks.limit_waits(left, () => Net.read(pty, edit output, buffer_bytes)) else return
    io.write_stdout(output) catch _ { return }
  }
}

// A pseudo-terminal reads as closed while no process has it open. But one may open /dev/tty later,
// and there's no way to wait for that.
fn wait_for_output(pty: net.ConnId, edit output: List<u8>) {
  while Net.read(pty, edit output, buffer_bytes) is not :ok(_) {
    if tasks.sleep(100ms) is not :woke { return }
  }
}

fn read_rest(pty: net.ConnId, edit output: List<u8>) {
  while output.size < buffer_bytes {
    :ok(count) = Net.read_some(pty, edit output, buffer_bytes) else return
    if count == 0 { return }
  }
}
