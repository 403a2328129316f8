import json
import server/scenarios { read_file, set_disk_fault, start_command }

// A window makes `count` notes in one folder, while the disk hangs or works.
data Spell { count: Count, activity: Activity, folder: Text?, hangs: Bool }
type Count = Int where 1 <= it <= 20
type Spells = List<Spell> where 1 <= it.size <= 6

// Spells are a minute apart.
fn notes_of(at: Int, spell: Spell) -> List<Note> {
  List.filled_by(spell.count, nth => Note {
    at: Moment.epoch() + 1m * at + 5s * (nth / 2),
    activity: spell.activity,
    folder: spell.folder,
  })
}

fn saved_notes() -> List<Note> {
  lines = read_file("/hours/journal/1970-01-01.jsonl") else ""
  lines.trim().lines().map(line => json.decode<Note>(line))
}

// Runs a window that adds a batch of notes each minute, and stays open for an hour more.
fn with_window(batches: [List<Note>], scene: fn()) {
  scenarios.run(
    () => saving_to("/hours", () => {
      for batch in batches {
        _ = tasks.sleep(1m)
        for note in batch { add(note) }
      }

      _ = tasks.sleep(1h)
      u8(0)
    }),
    autostart: false,
    files: [("/hours/projects.json", "")],
    scene,
  )
}

test "each note is saved once, in order and as it was made, whenever the disk hangs" (
  spells: Spells,
) with scenarios {
  batches = List.filled_by(spells.size, at => notes_of(at, spells[at]))
  with_window(batches, () => {
    window = start_command("")
    _ = tasks.sleep(30s)
    for spell in spells {
      set_disk_fault(if spell.hangs { :stalled("/hours") } else { :ok }, optional: true)
      _ = tasks.sleep(1m)
    }

    set_disk_fault(:ok)
    expect window.wait_for_exit(2h) == 0 and window.stderr() == ""
    expect saved_notes() == batches.join([])
  })
}

fn all_day() -> List<Note> {
  List.filled_by(24 * 60 * 12, slot => Note {
    at: Moment.epoch() + 5s * slot,
    activity: :typing,
    folder: "/w/{slot}",
  })
}

test "a whole day's notes can wait" {
  for note in all_day() { add(note) }
  for note in all_day() {
    expect Backlog.oldest() == note
    Backlog.drop_oldest()
  }

  expect Backlog.oldest() is none
}

test "she's warned if a window closes before its notes are saved" with scenarios {
  with_window([[Note { at: Moment.epoch(), activity: :typing, folder: none }]], () => {
    set_disk_fault(each(:stalled("/hours"), scenarios.DiskFault.full))
    window = start_command("")
    expect window.wait_for_exit(2h) == 0 and window.stderr().contains("hours: ")
  })
}
