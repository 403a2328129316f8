// The `assign`, `dismiss` and `reset` commands.
import time
import /src/assignments { Assignment, Decision }
import /src/store
import ./calendar

pub type Refusal = no_such_time(Text) | empty_stretch | in_future

pub Refusal is Shown {
  fn text(self) -> LogLine {
    match self {
      :no_such_time(written) => "{written} isn't one time on that day: write it as the draft does"
      :empty_stretch => "the stretch has to end after it starts"
      :in_future => "that stretch isn't over yet: for another day, add --date"
    }
  }
}

pub fn decide(home: Path, date: time.Date?, from: Str, to: Str, decision: Decision) {
  day = calendar.day_or_today(date)

  // The store refuses this too, but a closed day's times may make no sense in her present zone.
  if store.load_closed_days(home).has(day.date) { fail store.Closed { date: day.date } }
  first = day.find_minute(from) else fail Refusal.no_such_time(from)
  end = day.find_minute(to) else fail Refusal.no_such_time(to)
  if end <= first { fail Refusal.empty_stretch }

  // Otherwise a forgotten --date would silently overrule work that she has yet to do.
  if day.moment_at(end - 1) > Clock.now() { fail Refusal.in_future }
  store.add_assignment(home, day.date, Assignment {
    start: day.moment_at(first),
    end: day.moment_at(end),
    decision,
  })
}
