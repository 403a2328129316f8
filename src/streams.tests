// These tests run the relay's two loops on a simulated clock. test/ tries it on real terminals.
import exec { FakeExec, FakeStreams, Script, ScriptStep, Scripts }
import system { FakeDisk, FakeStdin, FakeStdout }
import ./backlog
import ./journal
import ./notes { Activity }

with Exec, Scripts = FakeExec.new(), Net = FakeStreams.new()
with Fs, Disk, FileInfo, FileControl = FakeDisk.new()
with Stdin = FakeStdin.new(""), Stdout = FakeStdout.new()

// Starts a job at the top of a minute, and returns that time too.
fn start_job(steps: List<ScriptStep>) -> (exec.ChildId, net.ConnId, Moment) {
  minute = Activity.output.slot_at(Clock.now() + 1m)
  _ = tasks.sleep(minute - Clock.now())
  Exec.register("job", Script { steps })
  options = exec.Start { input: :terminal, output: :terminal, error: :terminal }
  :started(child) = exec.start_detached(exec.any_program("job"), options) else panic("it's fake")
  (child, Exec.stream(child, :input) else panic("it has a terminal"), minute)
}

fn pass_all_input(pty: net.ConnId) {
  var typing = Recorder.new(:typing)
  pass_input(edit typing, pty)
}

fn noted_since(start: Moment) -> List<(Duration, Activity)> {
  journal.read_between("home", start, start + 24h).notes
    .map(note => (note.at - start, note.activity))
}

// The terminal sends each piece at its time, and then closes.
fn notes_of_input(pieces: [(Duration, Str)]) -> List<(Duration, Activity)> {
  (_, pty, start) = start_job([:read_to_end])
  for (time, piece) in pieces { Stdin.after(time, piece) }
  backlog.saving_to("home", () => pass_all_input(pty))
  noted_since(start)
}

test "typing is noted once in every 5 seconds that have any, all day long" {
  expect notes_of_input([(1s, "a"), (4s, "b"), (6s, "c"), (29s, "d"), (8h, "e")])
    == [(0s, :typing), (5s, :typing), (25s, :typing), (8h, :typing)]
}

test "output is noted once in every minute that has any" {
  (child, pty, start) = start_job([
    :stdout("a"),
    :sleep(59s),
    :stdout("b"),
    :sleep(2s),
    :stdout("c"),
    :sleep(8h),
    :stdout("d"),
    :sleep(1h),
  ])
  expect backlog.saving_to("home", () => pass_output(Recorder.new(:output), child, pty, () => {}))
    == 0
  expect noted_since(start) == [(0m, :output), (1m, :output), (8h + 1m, :output)]
}

test "an answer that comes in pieces isn't typing, however long the terminal was silent before" {
  gap = each(1ms, 1900ms)
  expect notes_of_input([(1h, "\u{1b}[24"), (1h + gap, ";8"), (1h + gap * 2, "0R")]).is_empty()
}

test "a key that follows a pause is typing, though it could end an answer" {
  expect notes_of_input([(0s, "\u{1b}[24"), (2100ms, "R")]) == [(0s, :typing)]
}

// The job prints `output` after 10 seconds, and `input` comes `delay` later.
fn counts_as_typing(output: Str, delay: Duration, input: Str) -> Bool {
  (child, pty, start) = start_job([:sleep(10s), :stdout(output), :read_to_end])
  Stdin.after(10s + delay, input)
  backlog.saving_to("home", () => {
    _ = tasks.race(
      () => pass_output(Recorder.new(:output), child, pty, () => {}),
      () => pass_all_input(pty),
    )
  })

  noted_since(start).any(note => note.1 is :typing)
}

type Lag = Int where 100 <= it <= 1900  // in milliseconds

test "whatever a terminal answers to ENQ, it isn't typing" (
  before: Text,
  after: Text,
  answer: Text,
  lag: Lag,
) {
  expect not counts_as_typing("{before}\u{5}{after}", Duration.from_ms(lag), "{answer}\r")
}

test "a key is typing right after any other output" (output: Text, lag: Lag) {
  expect counts_as_typing(output.replace("\u{5}", "") + "$ ", Duration.from_ms(lag), "a")
}

test "a key is typing again 2 seconds after an ENQ" {
  expect counts_as_typing("\u{5}", 2100ms, "a")
}

test "a full disk gets one warning each time, and noting goes on once there's room" {
  (_, pty, start) = start_job([:read_to_end])
  var recorder = Recorder.new(:typing)
  backlog.saving_to(
    "home",
    () => for free_bytes in [0, 0, 1 << 20, 1 << 20, 0, 0] {
      Fs.free_bytes = free_bytes
      recorder.note(pty)
      _ = tasks.sleep(5s)
    },
  )

  expect Stderr.write.calls.size == 2
  expect noted_since(start) == [(10s, :typing), (15s, :typing)]
}
