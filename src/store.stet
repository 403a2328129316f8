// The member's private folder, which has all that the program saves.
import crc
import io
import json { Json }
import settings
import system
import time
import ./assignments { Assignment, Assignments }
import ./closing { ClosedDays }
import ./days { Span }
import ./names { NewName }
import ./projects { Projects }

pub data Damaged { file: Text, cause: json.Error }

pub Damaged is Shown {
  fn text(self) -> LogLine { "{@file} is damaged: {@cause}" }
}

pub data LookAlike { existing: Text }

pub LookAlike is Shown {
  fn text(self) -> LogLine { "a project already spells that client {@existing}" }
}

pub data NoSuchClient { name: Text }

pub NoSuchClient is Shown {
  fn text(self) -> LogLine { "no project or assignment has the client {@name}" }
}

pub data Closed { date: time.Date }

pub Closed is Shown {
  fn text(self) -> LogLine {
    "that would change {system.unquoted_line(@date.text())}, which is closed: reopen it first"
  }
}

// The folder is made when something is first saved. A relative path counts as unset, since it would
// name another folder wherever she went.
pub fn find_home() -> Path {
  home = if is_absolute(settings.text("XDG_DATA_HOME")) {
    settings.path("XDG_DATA_HOME/hours")
  } else if is_absolute(settings.text("HOME")) {
    settings.path("HOME/.local/share/hours")
  } else {
    none
  }

  home else fail settings.invalid("HOME", "it isn't set to a path that begins with /")
}

fn is_absolute(value: Setting?) -> Bool { value is some(path) and path.starts_with("/") }

pub fn load_projects(home: Path) -> Projects {
  load<Projects>(home, "projects.json") else Projects {}
}

pub fn change_projects<E>(home: Path, change: fn(edit Projects) fails E) {
  _lock = take_turn(home)
  var projects = load_projects(home)
  change(edit projects)
  save_projects(home, projects)
}

fn save_projects(home: Path, projects: Projects) {
  io.save_private("{home}/projects.json", json.encode(projects))
}

pub fn add_project(home: Path, folder: Str, client: NewName) {
  change_projects(home, projects => {
    check_spelling(projects, client, replaced: folder)
    projects.clients[folder] = client
  })
}

pub fn load_assignments(home: Path) -> Assignments {
  load<Assignments>(home, "assignments.json") else Assignments {}
}

pub fn add_assignment(home: Path, date: time.Date, assignment: Assignment) {
  claim before io.save_private(_, _) {
    last load_closed_days returned closed
      and not closed.has(date)
      and not closed.holds_any_of(Span { start: assignment.start, end: assignment.end })
  }

  _lock = take_turn(home)
  stretch = Span { start: assignment.start, end: assignment.end }
  if load_closed_days(home).obstacle_to(date, stretch) is some(closed) {
    fail Closed { date: closed }
  }

  if assignment.decision is :bill(client) { check_spelling(load_projects(home), client) }
  var assignments = load_assignments(home)
  assignments.oldest_first.push(assignment)
  save_assignments(home, assignments)
}

fn save_assignments(home: Path, assignments: Assignments) {
  io.save_private("{home}/assignments.json", json.encode(assignments))
}

// Each file is saved whole. If only the first is, the same call finds the old name in the second.
// Closed days are left as they were invoiced.
pub fn rename_client(home: Path, from: Str, to: NewName) {
  // Rule 11 of NOTES.md: what's saved is what was read, with only that name changed.
  claim before save_projects(_, now) {
    last load_projects returned was and now.is_renaming_of(was, from, to)
  }

  claim before save_assignments(_, now) {
    last load_assignments returned was and now.is_renaming_of(was, from, to)
  }

  // Nothing is left under the old name.
  claim if succeeds and from != to {
    last load_projects returned projects
      and (save_projects returned _ or every _, client in projects.clients { client != from })
  }

  claim if succeeds and from != to {
    last load_assignments returned assignments
      and (save_assignments returned _ or every stretch in assignments.oldest_first {
        not (stretch.decision is :bill(client) and client == from)
      })
  }

  claim if from == to or fails NoSuchClient(_) or fails LookAlike(_) or fails Damaged(_) {
    io.save_private never called
  }

  _lock = take_turn(home)
  var projects = load_projects(home), assignments = load_assignments(home)
  (has_projects, has_assignments) = (projects.has_client(from), assignments.has_client(from))
  if not has_projects and not has_assignments {
    // She may take this to mean that an interrupted rename is done, so its last save has to last.
    io.sync(home)
    fail NoSuchClient { name: from }
  }

  if from == to { return }
  check_spelling(Projects { clients: projects.clients.filter((_, client) => client != from) }, to)

  if has_assignments {
    assignments.rename(from, to)
    save_assignments(home, assignments)
  }

  if has_projects {
    projects.rename(from, to)
    save_projects(home, projects)
  }
}

// Without the checksum, one wrong digit could change an invoice, or make a closed day look open.
data Checksummed { crc32: u32, closed: json.RawJson }
  where crc32 == crc.crc32(0, closed.text()), "its checksum is wrong"

Checksummed is Json { is_saved = true }

pub fn load_closed_days(home: Path) -> ClosedDays {
  file = "closed.json"
  saved = load<Checksummed>(home, file) else return ClosedDays.new()
  json.decode_saved<ClosedDays>(saved.closed.text()) catch cause { fail Damaged { file, cause } }
}

// All closed days share one file, so that one save changes a whole period or none of it.
pub fn change_closed_days<E>(home: Path, change: fn(edit ClosedDays) fails E) {
  _lock = take_turn(home)
  var closed = load_closed_days(home)
  change(edit closed)
  save_closed_days(home, closed)
}

fn save_closed_days(home: Path, days: ClosedDays) {
  closed = json.encode_raw(days)
  saved = Checksummed { crc32: crc.crc32(0, closed.text()), closed }
  io.save_private("{home}/closed.json", json.encode(saved))
}

fn check_spelling(projects: Projects, name: Str, replaced: Str? = none) {
  if projects.look_alike_of(name, replaced) is some(existing) { fail LookAlike { existing } }
}

fn take_turn(home: Path) -> io.Lock {
  io.make_private_folders(home)
  io.lock("{home}/")
}

// Returns none if the file hasn't been saved yet.
fn load<T: Json + Owned>(home: Path, file: Str) -> T? {
  saved = io.read("{home}/{file}") catch io.Error { reason: :missing, .. } { return none }
  json.decode_saved<T>(saved) catch cause { fail Damaged { file, cause } }
}
