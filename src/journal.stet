// The notes from all windows, as one file of JSON lines for each date in UTC.
import file_details
import io
import json
import time
import ./notes { Note }

// This doesn't sync, so a power cut may lose the latest notes. It needs no lock, since one write
// keeps a note whole among other windows'. The line break comes first so that a torn note can't
// spoil the next.
pub fn append(home: Path, note: Note) {
  io.make_private_folders("{home}/journal", durable: false)
  file_details.append(file_for(home, time.date(note.at)), "\n{json.encode(note)}", 0o600)
}

pub data Excerpt { notes: List<Note> = [], damage: Damage = Damage {} }

// Damaged lines are counted by file, since the excerpts for neighboring days share files.
pub data Damage { lines_by_file: Map<time.Date, Int> = Map() }

pub fn Damage.include(edit self, other: Damage) {
  for date, lines in other.lines_by_file { @lines_by_file[date] = lines }
}

pub fn Damage.lines(self) -> Int { @lines_by_file.values().sum() }

// Returns the notes from `start` until just before `end`, oldest first.
pub fn read_between(home: Path, start: Moment, end: Moment) -> Excerpt {
  claim if succeeds {
    every note in result.notes { start <= note.at < end }
  }

  claim if succeeds { result.notes.map(note => note.at).is_sorted() }

  var excerpt = Excerpt {}
  for date in time.date(start).through(time.date(end)) {
    lines = io.read(file_for(home, date)) catch io.Error { reason: :missing, .. } { continue }
    for line in lines.split('\n') {
      if line.is_empty() { continue }
      note = json.decode<Note>(line) catch _ {
        excerpt.damage.lines_by_file.increment(date)
        continue
      }

      if start <= note.at < end { excerpt.notes.push(note) }
    }
  }

  excerpt.notes.sort_by(note => note.at)
  excerpt
}

fn file_for(home: Path, date: time.Date) -> Path { "{home}/journal/{date.text()}.jsonl" }
