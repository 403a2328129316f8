// The `close` and `reopen` commands.
import system
import time
import /src/closing
import /src/days { Day }
import /src/journal
import /src/periods { Period }
import /src/store
import /src/terms { Terms }
import ./calendar
import ./drafting { draft_days }
import ./warnings { warn_of_damage }

pub type Refusal = not_over(time.Date) | still_doubtful(time.Date)

pub Refusal is Shown {
  fn text(self) -> LogLine {
    match self {
      :not_over(date) => "{unquoted(date)} isn't over yet"
      :still_doubtful(date) =>
        "{unquoted(date)} has doubtful time: decide it, or add --leave-doubtful"
    }
  }
}

fn unquoted(date: time.Date) -> LogLine { system.unquoted_line(date.text()) }

pub fn close_days(home: Path, period: Period, terms: Terms, leave_doubtful: Bool) {
  claim before draft_days(_, _, used_closed, used_terms, _) {
    used_terms == terms
      and last store.load_closed_days returned saved
      and identical(used_closed, saved)
  }

  claim before closing.ClosedDays.close(_, day, sheet) {
    last draft_days returned drafts
      and drafts.get(day.date) == sheet
      and (sheet.doubtful == 0 or leave_doubtful)
      and any Clock.now() returned moment { day.moment_at(day.minute_count) <= moment }
  }

  (time_zone, now) = (calendar.local_zone(), Clock.now())

  // The days are drafted inside the change, so that no decision can slip in before they're saved.
  store.change_closed_days(home, closed => {
    dates = period.dates().filter(date => not closed.has(date))
    past = dates.filter_map(date => Day.of(date, time_zone)).filter(day => day.is_over(now))
    var damage = journal.Damage {}
    drafts = draft_days(home, past, closed, terms, edit damage)
    warn_of_damage(damage)
    for date in dates {
      day = past.first_where(other => other.date == date) else fail Refusal.not_over(date)
      sheet = drafts[date]
      if sheet.doubtful > 0 and not leave_doubtful { fail Refusal.still_doubtful(date) }
      closed.close(day, sheet)
    }
  })
}

pub fn reopen_days(home: Path, period: Period) {
  claim before store.save_closed_days(_, now) {
    last store.load_closed_days returned was and every date: time.Date {
      now.by_date.get(date) == if period.dates().has(date) { none } else { was.by_date.get(date) }
    }
  }

  store.change_closed_days(home, closed => closed.reopen(period.dates()))
}
