// Merges the notes from all windows into one record for each minute.
import ./assignments { Assignments, Decision }
import ./notes { Note }
import ./projects { Client, Projects }

// Where a job was working.
pub type Place =
  | client(Client)
  | folder(Text)  // one that's in no project
  | unknown

// Each list has, in order of time, a place for every slot in which that place was active.
pub data Minute {
  typing: List<Place> = [],
  output: List<Place> = [],
  decision: Decision = :undecided,
}

// The note is of typing in the minute that's `at` minutes after `start`.
pub spec fn is_typing_in(note: Note, start: Moment, at: Int) -> Bool {
  note.activity == :typing and 60 * at <= (note.at - start).seconds() < 60 * (at + 1)
}

// If the note is of typing in this minute, it isn't lost. One with no folder may give way to
// another.
pub spec fn is_kept(
  note: Note,
  minute: Minute,
  start: Moment,
  at: Int,
  projects: Projects,
) -> Bool {
  if is_typing_in(note, start, at) {
    not minute.typing.is_empty()
      and (note.folder is none or minute.typing.has(place_of(note, projects)))
  } else {
    true
  }
}

// Returns the `count` minutes from `start`. The notes have to be in those minutes, oldest first.
pub fn merge(
  notes: [Note],
  projects: Projects,
  assignments: Assignments,
  start: Moment,
  count: Size,
) -> List<Minute> {
  proved require every note in notes { start <= note.at }
  claim result.size == count
  claim every at, minute in result { minute.decision == assignments.decision_at(start + 1m * at) }

  // A minute's typing comes only from that minute's notes of typing.
  claim every at, minute in result {
    every place in minute.typing {
      any note in notes {
        is_typing_in(note, start, at) and place_of(note, projects) == place
      }
    }
  }

  claim every at, minute in result {
    every note in notes { is_kept(note, minute, start, at, projects) }
  }

  nearby = assignments.during(start, start + 1m * count)
  var minutes =
    List.filled_by(count, at => Minute { decision: nearby.decision_at(start + 1m * at) })
  slots = notes.chunks_by(note => note.at)
  prove every note in notes {
    any slot in slots { slot.has(note) }
  }

  for done, slot in slots {
    invariant every at, minute in minutes {
      every earlier in slots[..done] {
        every note in earlier { is_kept(note, minute, start, at, projects) }
      }
    }

    prove every note in slot { note.at == slot[0].at }

    edit minute = minutes[(slot[0].at - start).seconds() / 60]
    minute.typing += places_in(slot.filter(note => note.activity == :typing), projects)
    minute.output += places_in(slot.filter(note => note.activity == :output), projects)
  }

  minutes
}

fn places_in(slot: [Note], projects: Projects) -> List<Place> {
  claim result.is_empty() == slot.is_empty()
  claim every place in result {
    any note in slot { place_of(note, projects) == place }
  }

  claim every note in slot { note.folder is none or result.has(place_of(note, projects)) }

  var places = List<Place>()
  for note in slot { _ = places.push_unique(place_of(note, projects)) }

  // A relay around a multiplexer notes the same keys as the relay in its pane, which knows better.
  if places.size > 1 { places.retain(place => place != :unknown) }
  places
}

pub fn place_of(note: Note, projects: Projects) -> Place {
  claim match result {
    :client(client) => note.folder is some(folder) and projects.client_of(folder) == client
    :folder(folder) => note.folder == folder and projects.client_of(folder) is none
    :unknown => note.folder is none
  }

  folder = note.folder else return :unknown
  if projects.client_of(folder) is some(client) { :client(client) } else { :folder(folder) }
}
