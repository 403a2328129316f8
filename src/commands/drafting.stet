// The `draft` and `report` commands, and the drafting of open days that `close` shares with them.
import time
import /src/closing { ClosedDays }
import /src/days { Day }
import /src/journal
import /src/judging
import /src/periods { Period }
import /src/report
import /src/sheets { DaySheet, Sheet }
import /src/store
import /src/terms { Terms }
import /src/timesheet
import ./calendar
import ./warnings { warn_of_damage, warn_of_unheld_typing }

pub fn print_draft(home: Path, date: time.Date?, terms: Terms) {
  claim before read_sheets(_, _, used_terms) { used_terms == terms }
  claim before Stdout.write(text) {
    last read_sheets returned sheets and sheets is [day] and text == timesheet.text(day)
  }

  sheets = read_sheets(home, [calendar.day_or_today(date)], terms)
  Stdout.write(timesheet.text(sheets[0]))
}

pub fn print_report(home: Path, period: Period, terms: Terms, as_csv: Bool) {
  time_zone = calendar.local_zone()
  days = period.dates().map(date => calendar.day_of(date, time_zone))
  sheets = read_sheets(home, days, terms)
  Stdout.write(if as_csv { report.as_csv(sheets) } else { report.text(period, sheets) })
}

// A draft and a report both get their timesheets here, so they agree.
fn read_sheets(home: Path, days: [Day], terms: Terms) -> List<DaySheet> {
  // A closed day gets the timesheet that was saved, and only an open one is drafted.
  claim if succeeds { result.size == days.size }
  claim if succeeds {
    last store.load_closed_days returned closed
      and last draft_days returned drafts
      and every at, day in result {
        day.date == days[at].date and match closed.by_date.get(day.date) {
          some(frozen) => day.state is :closed and day.sheet == frozen.sheet
          none => day.state is :open and drafts.get(day.date) == day.sheet
        }
      }
  }

  claim before draft_days(_, _, used_closed, used_terms, _) {
    used_terms == terms
      and last store.load_closed_days returned closed
      and identical(used_closed, closed)
  }

  closed = store.load_closed_days(home)
  var damage = journal.Damage {}
  open_days = days.filter(day => not closed.has(day.date))
  drafts = draft_days(home, open_days, closed, terms, edit damage)
  for day in days {
    if closed.has(day.date) { warn_of_unheld_typing(home, day, closed, edit damage) }
  }

  warn_of_damage(damage)
  days.map(day => match closed.by_date.get(day.date) {
    some(frozen) => DaySheet { date: day.date, state: :closed, sheet: frozen.sheet }
    none => DaySheet { date: day.date, state: :open, sheet: drafts[day.date] }
  })
}

pub fn draft_days(
  home: Path,
  days: [Day],
  closed: ClosedDays,
  terms: Terms,
  edit damage: journal.Damage,
) -> Map<time.Date, Sheet> {
  claim before timesheet.draft(day, judged, unit) {
    unit == terms.unit and judged.size == day.minute_count
  }

  // The draft is of what's saved, and bills only what was earned.
  claim before timesheet.draft(day, judged, _) {
    last journal.read_between returned excerpt and any store.load_projects(_) returned projects {
      any store.load_assignments(_) returned assignments {
        every at, verdict in judged {
          judging.is_earned(
            verdict, at, day, excerpt.notes, projects, assignments, closed, terms.pause,
          )
        }
      }
    }
  }

  claim if succeeds {
    every date, sheet in result {
      any timesheet.draft(day, _, _) returned drafted { day.date == date and drafted == sheet }
    }
  }

  var drafts = Map<time.Date, Sheet>()
  if days.is_empty() { return drafts }  // Closed days mustn't depend on the files below.
  projects = store.load_projects(home)
  assignments = store.load_assignments(home)
  for day in days {
    (start, end) = judging.span_of(day)
    excerpt = journal.read_between(home, start, end)
    damage.include(excerpt.damage)
    judged = judging.judge_day(day, excerpt.notes, projects, assignments, closed, terms.pause)
    drafts[day.date] = timesheet.draft(day, judged, terms.unit)
  }

  drafts
}
