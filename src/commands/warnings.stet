// What she's warned of by a command that still does its job.
import io
import /src/closing { ClosedDays }
import /src/days { Day }
import /src/journal
import /src/judging
import /src/store

pub fn warn_of_unheld_typing(
  home: Path,
  day: Day,
  closed: ClosedDays,
  edit damage: journal.Damage,
) {
  // A closed day's timesheet doesn't need its notes, so it's printed even if they can't be read.
  excerpt = journal.read_between(home, day.start, day.moment_at(day.minute_count)) catch e {
    return io.print_error("hours: can't check {day.date} for typing that no day holds: {e}")
  }

  damage.include(excerpt.damage)
  if judging.has_unheld_typing(day, excerpt.notes, closed) {
    io.print_error(
      "hours: a change of time zone left some typing on {day.date} in no day, so it isn't billed"
    )
  }
}

pub fn warn_of_damage(damage: journal.Damage) {
  if damage.lines() == 0 { return }
  io.print_error(
    "hours: skipped {damage.lines().with_noun("damaged line", "damaged lines")} in the journal"
  )
}

// The rename is saved by now, so unreadable closed days are only a warning.
pub fn warn_of_closed_days(home: Path, old_name: Str) {
  closed = store.load_closed_days(home) catch e {
    return io.print_error("hours: can't check the closed days for the old name: {e}")
  }

  dates = closed.dates_that_bill(old_name)
  first = dates.min() else return
  count = dates.size.with_noun("closed day", "closed days")
  io.print_error("hours: \"{old_name}\" stays on {count}, from {first}, until reopened")
}
