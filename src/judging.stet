// Judges a day from what was saved. Its claims say in terms of the notes who may be billed.
import ./assignments { Assignments }
import ./closing { ClosedDays }
import ./days { Day }
import ./minutes { Minute, is_typing_in }
import ./notes { Note }
import ./projects { Client, Projects }
import ./verdicts { ReadingLimit, Verdict }

// A pause may span midnight, so the edges of the days on both sides are judged too.
const margin = verdicts.away_after

// Returns the start and the end of the time whose notes bear on this day.
pub fn span_of(day: Day) -> (Moment, Moment) {
  (day.moment_at(-margin), day.moment_at(day.minute_count + margin))
}

// `at` counts minutes from the start of the day.
spec fn typed_for(client: Client, at: Int, day: Day, notes: [Note], projects: Projects) -> Bool {
  any note in notes {
    is_typing_in(note, day.start, at)
      and note.folder is some(folder)
      and projects.client_of(folder) == client
  }
}

spec fn typed_at_all(at: Int, day: Day, notes: [Note]) -> Bool {
  any note in notes { is_typing_in(note, day.start, at) }
}

// She typed for the client in both these minutes, and not at all between them.
spec fn is_pause(
  first: Int,
  last: Int,
  client: Client,
  day: Day,
  notes: [Note],
  projects: Projects,
) -> Bool {
  typed_for(client, first, day, notes, projects)
    and typed_for(client, last, day, notes, projects)
    and every between in first + 1..last { not typed_at_all(between, day, notes) }
}

spec fn paused_for(
  client: Client,
  at: Int,
  day: Day,
  notes: [Note],
  projects: Projects,
  limit: Int,
) -> Bool {
  any first in at - limit..at {
    any last in at + 1..first + limit + 2 { is_pause(first, last, client, day, notes, projects) }
  }
}

// Rules 1 and 3 of NOTES.md, for one minute. It doesn't mention output.
pub spec fn is_earned(
  verdict: Verdict,
  at: Int,
  day: Day,
  notes: [Note],
  projects: Projects,
  assignments: Assignments,
  closed: ClosedDays,
  limit: Int,
) -> Bool {
  if not 0 <= at < day.minute_count { return false }
  if closed.holds_any_of(day.span(at, at + 1)) { return verdict is :away }
  match assignments.decision_at(day.moment_at(at)) {
    :bill(client) => verdict == :billed(client, :assigned)
    :dismiss => verdict is :dismissed
    :undecided => match verdict {
      :billed(client, :typing) => typed_for(client, at, day, notes, projects)
      :billed(client, :reading) => paused_for(client, at, day, notes, projects, limit)
      :doubtful(_) => true
      :unattended(_) | :away => not typed_at_all(at, day, notes)
      :billed(_, :assigned) | :dismissed => false
    }
  }
}

// Returns a verdict for each minute of the day. The notes have to be those in its span, oldest
// first.
pub fn judge_day(
  day: Day,
  notes: [Note],
  projects: Projects,
  assignments: Assignments,
  closed: ClosedDays,
  limit: ReadingLimit,
) -> List<Verdict> {
  proved require every note in notes { span_of(day).0 <= note.at }
  claim result.size == day.minute_count
  claim every at, verdict in result {
    is_earned(verdict, at, day, notes, projects, assignments, closed, limit)
  }

  (start, _) = span_of(day)
  merged = minutes.merge(notes, projects, assignments, start, margin + day.minute_count + margin)
  prove every at, minute in merged { agrees(minute, at - margin, day, notes, projects) }
  judged = verdicts.judge(merged, limit)
  prove every at in 0..day.minute_count {
    if judged[margin + at] is :billed(client, :reading) {
      paused_for(client, at, day, notes, projects, limit)
    }
  } by {
    if judged[margin + at] is :billed(client, :reading) {
      reading_was_noted(merged, client, at, day, notes, projects, limit)
    }
  }

  // Held minutes are left out last, so that the pauses and shared minutes beside them don't change.
  held = closed.held_minutes(day)
  List.filled_by(day.minute_count, at => if held[at] { Verdict.away } else { judged[margin + at] })
}

// After a change of zone, a closed date may have minutes that no day holds. The notes have to be
// those of the day itself.
pub fn has_unheld_typing(day: Day, notes: [Note], closed: ClosedDays) -> Bool {
  held = closed.held_minutes(day)
  notes.any(note => note.activity == :typing and not held[(note.at - day.start).seconds() / 60])
}

spec fn agrees(minute: Minute, at: Int, day: Day, notes: [Note], projects: Projects) -> Bool {
  minute.typing.is_empty() == not typed_at_all(at, day, notes) and every client: Client {
    if minute.typing.has(:client(client)) { typed_for(client, at, day, notes, projects) }
  }
}

proof fn reading_was_noted(
  merged: [Minute],
  client: Client,
  at: Int,
  day: Day,
  notes: [Note],
  projects: Projects,
  limit: Int,
) {
  require every index, minute in merged { agrees(minute, index - margin, day, notes, projects) }
  require verdicts.was_reading(merged, margin + at, client, limit)
  claim paused_for(client, at, day, notes, projects, limit)
}
