// These tests pass keys to a job on a simulated machine, where a hung mount holds up a whole core.
import exec { Script }
import file_details
import io
import json
import system
import tasks
import server/scenarios { HostProcess, becomes_true, read_file, set_disk_fault, start_command }
import ./streams

with scenarios

// The simulated disk resolves a link without touching where it leads, as a real one has to.
type TouchingLinks {}

TouchingLinks is Disk {
  forward open, open_like, open_to_change, open_above, save_target, draft, draft_in_turn, draft_like
  forward create_to_replace, publish, copy_range, read_at, read_at_yielding, write_at, sync
  forward sync_yielding, resize, reserve, truncate_and_reopen, size, stat_file, lock, is_locked
  forward sync_parent, unlink, keep_open, free_space, close

  fn real_path(self, path: Path) -> Disk.real_path {
    found = Disk.real_path(path)
    if found is :ok(target) {
      _ = io.exists(system.any_path(target)) catch _ { false }
    }

    found
  }
}

// Passes keys on as a relay does.
fn relay_keys() -> u8 {
  options = exec.Start { input: :terminal, output: :terminal, error: :terminal }
  :started(child) = exec.start_detached(exec.any_program("job"), options) else panic("it's fake")
  pty = Exec.stream(child, :input) else panic("it has a terminal")
  var typing = Recorder.new(:typing)
  with Disk = TouchingLinks {} {
    backlog.saving_to("/hours", () => streams.pass_input(edit typing, pty))
  }

  0
}

// There's a job in each client's folder.
table Client | job: Int {
  acme       | 70
  birch      | 71
}

fn with_window(scene: fn(HostProcess)) {
  files: List<(Str, [u8])> = [
    ("/hours/projects.json", ""),
    ("/w/acme/README", ""),
    ("/w/birch/README", ""),
    ("/proc/70/stat", "70 (sh) S 1 70 1 34816 70 0"),
    ("/proc/71/stat", "71 (sh) S 1 71 1 34816 71 0"),
  ]
  scenarios.run(relay_keys, autostart: false, files: files, () => {
    file_details.make_symlink("/w/acme", "/proc/70/cwd")
    file_details.make_symlink("/w/birch", "/proc/71/cwd")
    Exec.register("job", Script { steps: [:read_to_end] })
    scene(start_command(""))
  })
}

// The keys have to reach the job in under a second.
fn type_for(client: Client, window: HostProcess, keys: Str) {
  Exec.foreground.answer_next(:ok(client.job))
  window.type_text(keys)
  expect becomes_true(900ms, () => Exec.stdin_of(0).ends_with(keys))
}

// A test's clock starts just after 09:00 UTC on 1 March 2027.
fn saved_notes() -> List<Note> {
  _ = tasks.sleep(1s)
  lines = read_file("/hours/journal/2027-03-01.jsonl") else ""
  lines.trim().lines().map(line => json.decode<Note>(line))
}

test "notes that wait for a hung disk keep their own times and folders" {
  with_window(window => {
    set_disk_fault(:stalled("/hours"))
    var made = List<Note>()
    first = Activity.typing.slot_at(Clock.now() + 5s)
    for slot in 0..8 {
      (at, client) = (first + 5s * slot, if slot == 0 { Client.acme } else { :birch })
      _ = tasks.sleep(at - Clock.now())
      type_for(client, window, "command {slot}\n")
      made.push(Note { at, activity: :typing, folder: "/w/{client.name}" })
    }

    set_disk_fault(:ok)
    expect saved_notes() == made
  })
}

test "a key doesn't wait for a folder on a hung mount, and its note has none" {
  with_window(window => {
    set_disk_fault(:stalled("/w/acme"))
    type_for(:acme, window, "a")
    _ = tasks.sleep(2500ms)
    set_disk_fault(:ok)
    _ = tasks.sleep(5s)
    type_for(:acme, window, "b")
    expect saved_notes().map(note => note.folder) == [none, "/w/acme"]
  })
}
