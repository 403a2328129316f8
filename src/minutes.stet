// Merges the notes from all windows into one record for each minute.
import ./assignments { Assignments, Decision }
import ./notes { Activity, Note }
import ./projects { Client, Projects }

// Where a job was working.
pub type Place =
  | client(Client)
  | folder(Text)  // one that's in no project
  | unknown

// Each list has, in order of time, a place for every slot in which that place was active.
pub data Minute {
  typing: List<Place> = [],
  output: List<Place> = [],
  decision: Decision = :undecided,
}

pub fn Minute.has(self, activity: Activity) -> Bool {
  match activity {
    :typing => not @typing.is_empty()
    :output => not @output.is_empty()
  }
}

// Returns the `count` minutes from `start`. The notes have to be in those minutes, oldest first.
pub fn merge(
  notes: [Note],
  projects: Projects,
  assignments: Assignments,
  start: Moment,
  count: Size,
) -> List<Minute> {
  var minutes =
    List.filled_by(count, at => Minute { decision: assignments.decision_at(start + 1m * at) })
  for slot in notes.chunks_by(note => note.at) {
    edit minute = minutes[(slot[0].at - start).seconds() / 60]
    minute.typing += places_in(slot.filter(note => note.activity == :typing), projects)
    minute.output += places_in(slot.filter(note => note.activity == :output), projects)
  }

  minutes
}

fn places_in(slot: [Note], projects: Projects) -> List<Place> {
  var places = List<Place>()
  for note in slot { _ = places.push_unique(place_of(note, projects)) }

  // A relay around a multiplexer notes the same keys as the relay in its pane, which knows better.
  if places.size > 1 { places.retain(place => place != :unknown) }
  places
}

fn place_of(note: Note, projects: Projects) -> Place {
  folder = note.folder else return :unknown
  if projects.client_of(folder) is some(client) { :client(client) } else { :folder(folder) }
}
