// The `hours` command.
import cli
import io
import settings
import system
import time
import unicode
import zone
import ./assignments { Assignment, Decision }
import ./days { Day }
import ./jobs
import ./journal
import ./names { NewName }
import ./relay
import ./report
import ./rounding
import ./store
import ./timesheet
import ./verdicts

// Notes only ever go to her own folder, so nothing that she types can be stored as a file's name.
claim before journal.append(folder, _) {
  any store.find_home() returned home { folder == home }
}

// Drafts a timesheet from when you type in your terminals, without keeping what you type.
type Hours =
  // start your shell, or the command after --, and note when you type in it
  | run(command: List<Text>)
  | draft(Draft)                                           // print a day's draft timesheet
  | assign(from: Text, to: Text, client: NewName, OnDate)  // bill a stretch, as in 9:40 10:05 acme
  | dismiss(from: Text, to: Text, OnDate)                  // bill a stretch to nobody
  | reset(from: Text, to: Text, OnDate)                    // leave a stretch to the draft again
  | project(ProjectCommand)                                // say which folders are whose

type ProjectCommand =
  | add(folder: cli.File, client: NewName)  // bill work in this folder, and below it, to a client
  | remove(folder: cli.File)                // forget a project
  | list                                    // print the projects

data Draft {
  date: time.Date?,                  // the day, if it isn't today
  pause: verdicts.ReadingLimit = 5,  // the longest pause that counts as reading
  round: rounding.Unit = 6,          // the billing unit
}

data OnDate {
  date: time.Date?,  // the day, if it isn't today
}

Hours is cli.Cli
OnDate is cli.Cli { date as "--date YYYY-MM-DD" }

Draft is cli.Cli {
  date as "--date YYYY-MM-DD", pause as "--pause MINUTES", round as "--round MINUTES"
}

type Refusal =
  | not_a_project(folder: Text)
  | date_too_late
  | no_such_time(Text)
  | empty_stretch
  | in_future

Refusal is Shown {
  fn text(self) -> LogLine {
    match self {
      :not_a_project(folder) => "{folder} isn't a project"
      :date_too_late => "that day ends after the year 9999"
      :no_such_time(written) => "{written} isn't one time on that day: write it as the draft does"
      :empty_stretch => "the stretch has to end after it starts"
      :in_future => "that stretch isn't over yet: for another day, add --date"
    }
  }
}

fn run_terminal(command: [Text]) -> u8 {
  if command.first() is some(program) { return run_program(program, command[1..]) }
  shell = settings.text("SHELL") else "/bin/sh"
  run_program("{shell}", [])
}

// Having nowhere to keep notes mustn't take her terminal away.
fn run_program(program: Str, arguments: [Text]) -> u8 {
  home = store.find_home() catch e {
    io.print_error("hours: nothing is being noted: {e}")
    fail jobs.step_aside(program, arguments)
  }

  relay.run(home, program, arguments)
}

fn day_or_today(date: time.Date?) -> Day {
  time_zone = zone.local(system.time_zone())
  Day.of(date else time_zone.to_local(Clock.now()).date, time_zone) else fail Refusal.date_too_late
}

fn print_draft(home: Path, options: Draft) {
  claim before report.draft(day, judged, unit) {
    unit == options.round and judged.size == day.minute_count
  }

  // The draft is of what's saved, and bills only what was earned.
  claim before report.draft(day, judged, _) {
    any journal.read_between(_, _, _) returned excerpt {
      any store.load_projects(_) returned projects {
        any store.load_assignments(_) returned assignments {
          every at, verdict in judged {
            timesheet.is_earned(
              verdict, at, day, excerpt.notes, projects, assignments, options.pause,
            )
          }
        }
      }
    }
  }

  claim before Stdout.write(text) { last report.draft returned draft and text == draft }

  day = day_or_today(options.date)
  (start, end) = timesheet.span_of(day)
  excerpt = journal.read_between(home, start, end)
  if excerpt.damaged_lines > 0 {
    io.print_error(
      "hours: skipped {excerpt.damaged_lines.with_noun("damaged line", "damaged lines")} in the journal"
    )
  }

  judged = timesheet.judge_day(
    day,
    excerpt.notes,
    store.load_projects(home),
    store.load_assignments(home),
    options.pause,
  )
  Stdout.write(report.draft(day, judged, options.round))
}

fn decide(home: Path, on: OnDate, from: Str, to: Str, decision: Decision) {
  day = day_or_today(on.date)
  first = day.find_minute(from) else fail Refusal.no_such_time(from)
  end = day.find_minute(to) else fail Refusal.no_such_time(to)
  if end <= first { fail Refusal.empty_stretch }

  // Otherwise a forgotten --date would silently overrule work that she has yet to do.
  if day.moment_at(end - 1) > Clock.now() { fail Refusal.in_future }
  store.add_assignment(home, Assignment {
    start: day.moment_at(first),
    end: day.moment_at(end),
    decision,
  })
}

fn add_project(home: Path, folder: cli.File, client: NewName) {
  real_folder = io.real_path(folder.path())
  if io.stat(folder.path())?.kind != :folder { fail io.error(folder.path(), :not_folder) }
  store.add_project(home, real_folder, client)
}

fn remove_project(home: Path, folder: cli.File) {
  store.change_projects(home, projects => {
    // A project whose folder has gone can still be named as it's listed.
    listed: Text = if projects.clients.has(folder.text()) {
      folder.text()
    } else {
      io.real_path(folder.path())
    }

    if projects.clients.swap_remove(listed) is none { fail Refusal.not_a_project(listed) }
  })
}

fn list_projects(home: Path) {
  var rows = List<List<Text>>()
  for folder, client in store.load_projects(home).clients { rows.push([client, folder]) }
  Stdout.write(unicode.format_table(rows.sorted(), []))
}

fn run(command: Hours) -> u8 {
  match command {
    :run(words) => return run_terminal(words)
    :draft(options) => print_draft(store.find_home(), options)
    :assign(from, to, client, on) => decide(store.find_home(), on, from, to, :bill(client))
    :dismiss(from, to, on) => decide(store.find_home(), on, from, to, :dismiss)
    :reset(from, to, on) => decide(store.find_home(), on, from, to, :undecided)
    :project(:add(folder, client)) => add_project(store.find_home(), folder, client)
    :project(:remove(folder)) => remove_project(store.find_home(), folder)
    :project(:list) => list_projects(store.find_home())
  }

  0
}

fn main() -> u8 {
  part = jobs.play_part() catch e { return io.report(1, "hours: {e}") }
  if part is some(exit_code) { return exit_code }
  command = cli.read<Hours>("hours") catch e { return cli.report(e) }
  run(command) catch e { io.report(1, "hours: {e}") }
}
