// The `hours` command.
import cli
import io
import settings
import system
import time
import unicode
import zone { Zone }
import ./assignments { Assignment, Decision }
import ./closing { ClosedDays }
import ./days { Day }
import ./journal
import ./judging
import ./leader
import ./names { NewName }
import ./periods { Period }
import ./relay
import ./report
import ./sheets { DaySheet, Sheet }
import ./starting
import ./store
import ./terms { Terms }
import ./timesheet

// Notes only ever go to her own folder, so nothing that she types can be stored as a file's name.
claim before journal.append(folder, _) {
  any store.find_home() returned home { folder == home }
}

// Only `reopen` changes or forgets a closed day.
claim before store.save_closed_days(_, now) {
  (any cli.read<Hours>(_, _, _, _, _) returned command { command is :reopen(_) })
    or last store.load_closed_days returned was and closing.keeps_closed(was, now)
}

// Drafts a timesheet from when you type in your terminals, without keeping what you type.
type Hours =
  // start your shell, or the command after --, and note when you type in it
  | run(command: List<Text>)
  | draft(OnDate, Terms)                                   // print a day's draft timesheet
  | assign(from: Text, to: Text, client: NewName, OnDate)  // bill a stretch, as in 9:40 10:05 acme
  | dismiss(from: Text, to: Text, OnDate)                  // bill a stretch to nobody
  | reset(from: Text, to: Text, OnDate)                    // leave a stretch to the draft again
  | report(Period, Terms, Report)                          // add up a period's timesheets
  | close(Period, Terms, Close)                            // freeze a period's timesheets
  | reopen(Period)                                         // draft a period's days afresh
  | rename(old: Text, new: NewName)                        // give a client another name
  | project(ProjectCommand)                                // say which folders are whose

type ProjectCommand =
  | add(folder: cli.File, client: NewName)  // bill work in this folder, and below it, to a client
  | remove(folder: cli.File)                // forget a project
  | list                                    // print the projects

data Report {
  csv: Bool,  // print only the days, as CSV
}

data Close {
  leave_doubtful: Bool,  // leave any doubtful time unbilled
}

data OnDate {
  date: time.Date?,  // the day, if it isn't today
}

Hours is cli.Cli
OnDate is cli.Cli { date as "--date YYYY-MM-DD" }

type Refusal =
  | not_a_project(folder: Text)
  | date_too_late
  | no_such_time(Text)
  | empty_stretch
  | in_future
  | not_over(time.Date)
  | still_doubtful(time.Date)

Refusal is Shown {
  fn text(self) -> LogLine {
    match self {
      :not_a_project(folder) => "{folder} isn't a project"
      :date_too_late => "that day ends after the year 9999"
      :no_such_time(written) => "{written} isn't one time on that day: write it as the draft does"
      :empty_stretch => "the stretch has to end after it starts"
      :in_future => "that stretch isn't over yet: for another day, add --date"
      :not_over(date) => "{unquoted(date)} isn't over yet"
      :still_doubtful(date) =>
        "{unquoted(date)} has doubtful time: decide it, or add --leave-doubtful"
    }
  }
}

fn unquoted(date: time.Date) -> LogLine { system.unquoted_line(date.text()) }

fn run_terminal(command: [Text]) -> u8 {
  if command.first() is some(program) { return run_program(program, command[1..]) }
  shell = settings.text("SHELL") else "/bin/sh"
  run_program("{shell}", [])
}

// Having nowhere to keep notes mustn't take her terminal away.
fn run_program(program: Str, arguments: [Text]) -> u8 {
  home = store.find_home() catch e {
    io.print_error("hours: nothing is being noted: {e}")
    fail starting.step_aside(program, arguments)
  }

  relay.run(home, program, arguments)
}

fn local_zone() -> Zone { zone.local(system.time_zone()) }

fn day_or_today(date: time.Date?) -> Day {
  time_zone = local_zone()
  day_of(date else time_zone.to_local(Clock.now()).date, time_zone)
}

fn day_of(date: time.Date, time_zone: Zone) -> Day {
  Day.of(date, time_zone) else fail Refusal.date_too_late
}

fn print_draft(home: Path, date: time.Date?, terms: Terms) {
  claim before read_sheets(_, _, used_terms) { used_terms == terms }
  claim before Stdout.write(text) {
    last read_sheets returned sheets and sheets is [day] and text == timesheet.text(day)
  }

  sheets = read_sheets(home, [day_or_today(date)], terms)
  Stdout.write(timesheet.text(sheets[0]))
}

fn print_report(home: Path, period: Period, terms: Terms, as_csv: Bool) {
  time_zone = local_zone()
  days = period.dates().map(date => day_of(date, time_zone))
  sheets = read_sheets(home, days, terms)
  Stdout.write(if as_csv { report.as_csv(sheets) } else { report.text(period, sheets) })
}

// A draft and a report both get their timesheets here, so they agree.
fn read_sheets(home: Path, days: [Day], terms: Terms) -> List<DaySheet> {
  // A closed day gets the timesheet that was saved, and only an open one is drafted.
  claim if succeeds { result.size == days.size }
  claim if succeeds {
    last store.load_closed_days returned closed
      and last draft_days returned drafts
      and every at, day in result {
        day.date == days[at].date and match closed.by_date.get(day.date) {
          some(frozen) => day.state is :closed and day.sheet == frozen.sheet
          none => day.state is :open and drafts.get(day.date) == day.sheet
        }
      }
  }

  claim before draft_days(_, _, used_closed, used_terms, _) {
    used_terms == terms
      and last store.load_closed_days returned closed
      and identical(used_closed, closed)
  }

  closed = store.load_closed_days(home)
  var damage = journal.Damage {}
  open_days = days.filter(day => not closed.has(day.date))
  drafts = draft_days(home, open_days, closed, terms, edit damage)
  for day in days {
    if closed.has(day.date) { warn_of_unheld_typing(home, day, closed, edit damage) }
  }

  warn_of_damage(damage)
  days.map(day => match closed.by_date.get(day.date) {
    some(frozen) => DaySheet { date: day.date, state: :closed, sheet: frozen.sheet }
    none => DaySheet { date: day.date, state: :open, sheet: drafts[day.date] }
  })
}

fn draft_days(
  home: Path,
  days: [Day],
  closed: ClosedDays,
  terms: Terms,
  edit damage: journal.Damage,
) -> Map<time.Date, Sheet> {
  claim before timesheet.draft(day, judged, unit) {
    unit == terms.unit and judged.size == day.minute_count
  }

  // The draft is of what's saved, and bills only what was earned.
  claim before timesheet.draft(day, judged, _) {
    last journal.read_between returned excerpt and any store.load_projects(_) returned projects {
      any store.load_assignments(_) returned assignments {
        every at, verdict in judged {
          judging.is_earned(
            verdict, at, day, excerpt.notes, projects, assignments, closed, terms.pause,
          )
        }
      }
    }
  }

  claim if succeeds {
    every date, sheet in result {
      any timesheet.draft(day, _, _) returned drafted { day.date == date and drafted == sheet }
    }
  }

  var drafts = Map<time.Date, Sheet>()
  if days.is_empty() { return drafts }  // Closed days mustn't depend on the files below.
  projects = store.load_projects(home)
  assignments = store.load_assignments(home)
  for day in days {
    (start, end) = judging.span_of(day)
    excerpt = journal.read_between(home, start, end)
    damage.include(excerpt.damage)
    judged = judging.judge_day(day, excerpt.notes, projects, assignments, closed, terms.pause)
    drafts[day.date] = timesheet.draft(day, judged, terms.unit)
  }

  drafts
}

fn warn_of_unheld_typing(home: Path, day: Day, closed: ClosedDays, edit damage: journal.Damage) {
  // A closed day's timesheet doesn't need its notes, so it's printed even if they can't be read.
  excerpt = journal.read_between(home, day.start, day.moment_at(day.minute_count)) catch e {
    return io.print_error("hours: can't check {day.date} for typing that no day holds: {e}")
  }

  damage.include(excerpt.damage)
  if judging.has_unheld_typing(day, excerpt.notes, closed) {
    io.print_error(
      "hours: a change of time zone left some typing on {day.date} in no day, so it isn't billed"
    )
  }
}

fn warn_of_damage(damage: journal.Damage) {
  if damage.lines() == 0 { return }
  io.print_error(
    "hours: skipped {damage.lines().with_noun("damaged line", "damaged lines")} in the journal"
  )
}

fn close_days(home: Path, period: Period, terms: Terms, leave_doubtful: Bool) {
  claim before draft_days(_, _, used_closed, used_terms, _) {
    used_terms == terms
      and last store.load_closed_days returned saved
      and identical(used_closed, saved)
  }

  claim before closing.ClosedDays.close(_, day, sheet) {
    last draft_days returned drafts
      and drafts.get(day.date) == sheet
      and (sheet.doubtful == 0 or leave_doubtful)
      and any Clock.now() returned moment { day.moment_at(day.minute_count) <= moment }
  }

  (time_zone, now) = (local_zone(), Clock.now())

  // The days are drafted inside the change, so that no decision can slip in before they're saved.
  store.change_closed_days(home, closed => {
    dates = period.dates().filter(date => not closed.has(date))
    past = dates.filter_map(date => Day.of(date, time_zone)).filter(day => day.is_over(now))
    var damage = journal.Damage {}
    drafts = draft_days(home, past, closed, terms, edit damage)
    warn_of_damage(damage)
    for date in dates {
      day = past.first_where(other => other.date == date) else fail Refusal.not_over(date)
      sheet = drafts[date]
      if sheet.doubtful > 0 and not leave_doubtful { fail Refusal.still_doubtful(date) }
      closed.close(day, sheet)
    }
  })
}

fn reopen_days(home: Path, period: Period) {
  claim before store.save_closed_days(_, now) {
    last store.load_closed_days returned was and every date: time.Date {
      now.by_date.get(date) == if period.dates().has(date) { none } else { was.by_date.get(date) }
    }
  }

  store.change_closed_days(home, closed => closed.reopen(period.dates()))
}

fn decide(home: Path, on: OnDate, from: Str, to: Str, decision: Decision) {
  day = day_or_today(on.date)

  // The store refuses this too, but a closed day's times may make no sense in her present zone.
  if store.load_closed_days(home).has(day.date) { fail store.Closed { date: day.date } }
  first = day.find_minute(from) else fail Refusal.no_such_time(from)
  end = day.find_minute(to) else fail Refusal.no_such_time(to)
  if end <= first { fail Refusal.empty_stretch }

  // Otherwise a forgotten --date would silently overrule work that she has yet to do.
  if day.moment_at(end - 1) > Clock.now() { fail Refusal.in_future }
  store.add_assignment(home, day.date, Assignment {
    start: day.moment_at(first),
    end: day.moment_at(end),
    decision,
  })
}

fn rename_client(home: Path, from: Str, to: NewName) {
  store.rename_client(home, from, to)
  if from != to { warn_of_closed_days(home, from) }
}

// The rename is saved by now, so unreadable closed days are only a warning.
fn warn_of_closed_days(home: Path, old_name: Str) {
  closed = store.load_closed_days(home) catch e {
    return io.print_error("hours: can't check the closed days for the old name: {e}")
  }

  dates = closed.dates_that_bill(old_name)
  first = dates.min() else return
  count = dates.size.with_noun("closed day", "closed days")
  io.print_error("hours: \"{old_name}\" stays on {count}, from {first}, until reopened")
}

fn add_project(home: Path, folder: cli.File, client: NewName) {
  real_folder = io.real_path(folder.path())
  if io.stat(folder.path())?.kind != :folder { fail io.error(folder.path(), :not_folder) }
  store.add_project(home, real_folder, client)
}

fn remove_project(home: Path, folder: cli.File) {
  store.change_projects(home, projects => {
    // A project whose folder has gone can still be named as it's listed.
    listed: Text = if projects.clients.has(folder.text()) {
      folder.text()
    } else {
      io.real_path(folder.path())
    }

    if projects.clients.swap_remove(listed) is none { fail Refusal.not_a_project(listed) }
  })
}

fn list_projects(home: Path) {
  var rows = List<List<Text>>()
  for folder, client in store.load_projects(home).clients { rows.push([client, folder]) }
  Stdout.write(unicode.format_table(rows.sorted(), []))
}

fn run(command: Hours) -> u8 {
  match command {
    :run(words) => return run_terminal(words)
    :draft(on, terms) => print_draft(store.find_home(), on.date, terms)
    :assign(from, to, client, on) => decide(store.find_home(), on, from, to, :bill(client))
    :dismiss(from, to, on) => decide(store.find_home(), on, from, to, :dismiss)
    :reset(from, to, on) => decide(store.find_home(), on, from, to, :undecided)
    :report(period, terms, options) => print_report(store.find_home(), period, terms, options.csv)
    :close(period, terms, options) =>
      close_days(store.find_home(), period, terms, options.leave_doubtful)
    :reopen(period) => reopen_days(store.find_home(), period)
    :rename(from, to) => rename_client(store.find_home(), from, to)
    :project(:add(folder, client)) => add_project(store.find_home(), folder, client)
    :project(:remove(folder)) => remove_project(store.find_home(), folder)
    :project(:list) => list_projects(store.find_home())
  }

  0
}

fn main() -> u8 {
  part = leader.play_part() catch e { return io.report(1, "hours: {e}") }
  if part is some(exit_code) { return exit_code }
  command = cli.read<Hours>("hours") catch e { return cli.report(e) }
  run(command) catch e { io.report(1, "hours: {e}") }
}
