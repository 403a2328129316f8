// The command line of `hours`. Each command's work is in commands/.
import cli
import io
import time
import ./closing
import ./commands/clients
import ./commands/deciding { decide }
import ./commands/drafting
import ./commands/invoicing
import ./commands/running
import ./journal
import ./leader
import ./names { NewName }
import ./periods { Period }
import ./store
import ./terms { Terms }

// Notes only ever go to her own folder, so nothing that she types can be stored as a file's name.
claim before journal.append(folder, _) {
  any store.find_home() returned home { folder == home }
}

// Only `reopen` changes or forgets a closed day.
claim before store.save_closed_days(_, now) {
  (any cli.read<Hours>(_, _, _, _, _) returned command { command is :reopen(_) })
    or last store.load_closed_days returned was and closing.keeps_closed(was, now)
}

// Drafts a timesheet from when you type in your terminals, without keeping what you type.
type Hours =
  // start your shell, or the command after --, and note when you type in it
  | run(command: List<Text>)
  | draft(OnDate, Terms)                                   // print a day's draft timesheet
  | assign(from: Text, to: Text, client: NewName, OnDate)  // bill a stretch, as in 9:40 10:05 acme
  | dismiss(from: Text, to: Text, OnDate)                  // bill a stretch to nobody
  | reset(from: Text, to: Text, OnDate)                    // leave a stretch to the draft again
  | report(Period, Terms, Report)                          // add up a period's timesheets
  | close(Period, Terms, Close)                            // freeze a period's timesheets
  | reopen(Period)                                         // draft a period's days afresh
  | rename(old: Text, new: NewName)                        // give a client another name
  | project(ProjectCommand)                                // say which folders are whose

type ProjectCommand =
  | add(folder: cli.File, client: NewName)  // bill work in this folder, and below it, to a client
  | remove(folder: cli.File)                // forget a project
  | list                                    // print the projects

data Report {
  csv: Bool,  // print only the days, as CSV
}

data Close {
  leave_doubtful: Bool,  // leave any doubtful time unbilled
}

data OnDate {
  date: time.Date?,  // the day, if it isn't today
}

Hours is cli.Cli
OnDate is cli.Cli { date as "--date YYYY-MM-DD" }

fn run(command: Hours) -> u8 {
  match command {
    :run(words) => return running.run_terminal(words)
    :draft(on, terms) => drafting.print_draft(store.find_home(), on.date, terms)
    :assign(from, to, client, on) => decide(store.find_home(), on.date, from, to, :bill(client))
    :dismiss(from, to, on) => decide(store.find_home(), on.date, from, to, :dismiss)
    :reset(from, to, on) => decide(store.find_home(), on.date, from, to, :undecided)
    :report(period, terms, options) =>
      drafting.print_report(store.find_home(), period, terms, options.csv)
    :close(period, terms, options) =>
      invoicing.close_days(store.find_home(), period, terms, options.leave_doubtful)
    :reopen(period) => invoicing.reopen_days(store.find_home(), period)
    :rename(from, to) => clients.rename_client(store.find_home(), from, to)
    :project(:add(folder, client)) => clients.add_project(store.find_home(), folder, client)
    :project(:remove(folder)) => clients.remove_project(store.find_home(), folder)
    :project(:list) => clients.list_projects(store.find_home())
  }

  0
}

fn main() -> u8 {
  part = leader.play_part() catch e { return io.report(1, "hours: {e}") }
  if part is some(exit_code) { return exit_code }
  command = cli.read<Hours>("hours") catch e { return cli.report(e) }
  run(command) catch e { io.report(1, "hours: {e}") }
}
