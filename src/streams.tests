// These tests run the relay's two loops on a simulated clock. test/ tries it on real terminals.
import exec { FakeExec, FakeStreams, Script, ScriptStep, Scripts }
import system { FakeDisk, FakeStdin, FakeStdout }
import ./backlog
import ./journal
import ./notes { Activity }

with Exec, Scripts = FakeExec.new(), Net = FakeStreams.new()
with Fs, Disk, FileInfo, FileControl = FakeDisk.new()
with Stdin = FakeStdin.new(""), Stdout = FakeStdout.new()

// Starts a job at the top of a minute, and returns that time too.
fn start_job(steps: List<ScriptStep>) -> (exec.ChildId, net.ConnId, Moment) {
  minute = Activity.output.slot_at(Clock.now() + 1m)
  _ = tasks.sleep(minute - Clock.now())
  Exec.register("job", Script { steps })
  options = exec.Start { input: :terminal, output: :terminal, error: :terminal }
  :started(child) = exec.start_detached(exec.any_program("job"), options) else panic("it's fake")
  (child, Exec.stream(child, :input) else panic("it has a terminal"), minute)
}

fn pass_all_input(pty: net.ConnId) {
  var typing = Recorder.new(:typing)
  pass_input(edit typing, pty)
}

fn noted_since(start: Moment) -> List<(Duration, Activity)> {
  journal.read_between("home", start, start + 24h).notes
    .map(note => (note.at - start, note.activity))
}

// The terminal sends each piece at its time, and then closes.
fn notes_of_input(pieces: [(Duration, Str)]) -> List<(Duration, Activity)> {
  (_, pty, start) = start_job([:read_to_end])
  for (time, piece) in pieces { Stdin.after(time, piece) }
  backlog.saving_to("home", () => pass_all_input(pty))
  noted_since(start)
}

test "typing is noted once in every 5 seconds that have any, all day long" {
  expect notes_of_input([(1s, "a"), (4s, "b"), (6s, "c"), (29s, "d"), (8h, "e")])
    == [(0s, :typing), (5s, :typing), (25s, :typing), (8h, :typing)]
}

test "output is noted once in every minute that has any" {
  (child, pty, start) = start_job([
    :stdout("a"),
    :sleep(59s),
    :stdout("b"),
    :sleep(2s),
    :stdout("c"),
    :sleep(8h),
    :stdout("d"),
    :sleep(1h),
  ])
  expect backlog.saving_to("home", () => pass_output(Recorder.new(:output), child, pty, () => {}))
    == 0
  expect noted_since(start) == [(0m, :output), (1m, :output), (8h + 1m, :output)]
}

test "no last output is shown or waited for once its deadline has come" {
  (_, pty, _) = start_job([:stdout("late"), :sleep(1h)])
  _ = tasks.sleep(1s)
  now = Clock.monotonic()
  pass_last_output(pty, deadline: now - each(0s, 1ms))
  expect Clock.monotonic() == now and has_input(pty)
}

test "an answer that comes in pieces isn't typing, however long the terminal was silent before" {
  gap = each(1ms, 1900ms)
  expect notes_of_input([(1h, "\u{1b}[24"), (1h + gap, ";8"), (1h + gap * 2, "0R")]).is_empty()
}

test "a key that follows a pause is typing, though it could end an answer" {
  expect notes_of_input([(0s, "\u{1b}[24"), (2100ms, "R")]) == [(0s, :typing)]
}

// The terminal of a job that reads nothing until `wakes`, and then takes `pace` to read each byte.
// It has read them all at `caught_up`.
type SlowTerminal {
  pace: Duration,
  wakes: MonotonicTime,
  caught_up: MonotonicTime,
  received: List<u8> = [],
}

const slow_terminal_bytes = 4096  // It holds this many.

fn SlowTerminal.accept_bytes(edit self, bytes: [u8]) {
  @caught_up = max(@caught_up, Clock.monotonic()) + @pace * bytes.size
  @received.extend(bytes)
}

SlowTerminal is Net {
  forward listen, listen_as, accept, connect, connect_public, read, write, write_pieces, read_some
  forward peek, wait_for_any, wait_for_close, bytes_written, unacked_bytes, peer_key
  forward cancel_on_close, shutdown, cancel_holder, close, reset_on_close, is_open, keep_open
  forward attach_to_task

  fn write_some(edit self, _c: net.Conn, bytes: [u8]) -> Net.write_some {
    unread = max(@caught_up - max(Clock.monotonic(), @wakes), 0s).micros() / @pace.micros()
    count = min(bytes.size, slow_terminal_bytes - unread)
    @accept_bytes(bytes[..count])
    :sent(count)
  }

  fn write_counted(edit self, _c: net.Conn, bytes: [u8], _idle: Duration) -> Net.write_counted {
    @accept_bytes(bytes)
    _ = tasks.sleep(max(@caught_up - Clock.monotonic() - @pace * slow_terminal_bytes, 0s))
    :sent(bytes.size)
  }
}

type Pace = Int where 1 <= it <= 5000  // in microseconds

// Returns when typing was noted, once the job has been given every byte.
fn typing_with_slow_job(
  pace: Pace,
  pieces: [(Duration, Text)],
  sleeps: Duration = 0s,
) -> List<Duration> {
  (_, pty, start) = start_job([:read_to_end])
  for (time, piece) in pieces { Stdin.after(time, piece) }
  wakes = Clock.monotonic() + sleeps
  var terminal = SlowTerminal { pace: 1us * pace, wakes, caught_up: wakes }
  backlog.saving_to("home", () => with Net = edit terminal { pass_all_input(pty) })
  expect terminal.received == pieces.map(piece => piece.1).join("").bytes
  noted_since(start).map(note => note.0)
}

fn hashes(count: Size) -> Text { "#".repeat(count) }

test "small pieces that a full terminal held up aren't typing when the job gets to them" {
  pieces = List.filled_by(600, at => (1s + 2ms * at, hashes(50)))
  expect typing_with_slow_job(1, pieces, sleeps: 7s) == [0s]
}

test "a key that the job's terminal has room for counts when she presses it" {
  // The job reads them in a third slot.
  expect typing_with_slow_job(1, [(4500ms, "a"), (9500ms, "\r")], sleeps: 10500ms) == [0s, 5s]
}

test "64 bytes at once are typing, and 65 are a paste that the next key may be part of" {
  expect notes_of_input([(4700ms, hashes(64)), (5300ms, "a")]) == [(0s, :typing), (5s, :typing)]
  expect notes_of_input([(4700ms, hashes(65)), (5300ms, "a")]) == [(0s, :typing)]
}

table Burst  | size: Int {
  key        | 1
  word       | 8
  page       | 2000
  long_paste | 200_000
}

type Seconds = Int where 0 <= it <= 200
type Bursts = List<(Seconds, Burst)> where it.size <= 12

test "however slowly a job reads, typing is noted only when she typed, and once it has caught up" (
  pace: Pace,
  bursts: Bursts,
) {
  var pieces = List<(Duration, Text)>(), present = Set<Duration>(), unhindered = Set<Duration>()
  var now = 3s, caught_up = 0s
  for (silence, burst) in bursts {
    now += 1s * silence
    pieces.push((now, hashes(burst.size)))
    slot = 5s * (now.seconds() / 5)
    present.add(slot)
    if now >= caught_up + 2s { unhindered.add(slot) }
    caught_up = max(caught_up, now) + 1us * pace * burst.size
  }

  noted = Set.of(typing_with_slow_job(pace, pieces))
  expect present.has_all(noted) and noted.has_all(unhindered)
}

type Delay = Int where 0 <= it <= 900  // in milliseconds

test "a paste counts only when it begins, even if it comes in pieces over a slow link" (
  pace: Pace,
  delay: Delay,
) {
  size = each(100, 4095)
  pieces = List.filled_by(50, at => (1ms * delay * at, hashes(if at < 49 { size } else { 1 })))
  expect typing_with_slow_job(pace, pieces) == [0s]
}

test "keys that never let up count again once the job has read a paste" {
  keystrokes = List.filled_by(700, at => (100ms * at, hashes(1)))
  expect typing_with_slow_job(300, [(0s, hashes(200_000))] + keystrokes) == [0s, 60s, 65s]
}

// The job prints `output` after 10 seconds, and `input` comes `delay` later.
fn counts_as_typing(output: Str, delay: Duration, input: Str) -> Bool {
  (child, pty, start) = start_job([:sleep(10s), :stdout(output), :read_to_end])
  Stdin.after(10s + delay, input)
  backlog.saving_to("home", () => {
    _ = tasks.race(
      () => pass_output(Recorder.new(:output), child, pty, () => {}),
      () => pass_all_input(pty),
    )
  })

  noted_since(start).any(note => note.1 is :typing)
}

type Lag = Int where 100 <= it <= 1900  // in milliseconds

test "whatever a terminal answers to ENQ, it isn't typing" (
  before: Text,
  after: Text,
  answer: Text,
  lag: Lag,
) {
  expect not counts_as_typing("{before}\u{5}{after}", Duration.from_ms(lag), "{answer}\r")
}

test "a key is typing right after any other output" (output: Text, lag: Lag) {
  expect counts_as_typing(output.replace("\u{5}", "") + "$ ", Duration.from_ms(lag), "a")
}

test "a key is typing again 2 seconds after an ENQ" {
  expect counts_as_typing("\u{5}", 2100ms, "a")
}

test "a full disk gets one warning each time, and noting goes on once there's room" {
  (_, pty, start) = start_job([:read_to_end])
  var recorder = Recorder.new(:typing)
  backlog.saving_to(
    "home",
    () => for free_bytes in [0, 0, 1 << 20, 1 << 20, 0, 0] {
      Fs.free_bytes = free_bytes
      recorder.note(pty)
      _ = tasks.sleep(5s)
    },
  )

  expect Stderr.write.calls.size == 2
  expect noted_since(start) == [(10s, :typing), (15s, :typing)]
}
