// Sample notes and days, for the tests in this folder.
import time
import server/scenarios { read_file, write_file }
import /src/main { home, hours, with_tool }
import /src/notes { Activity }

// Adds a note to the journal each minute from `start` until just before `end`, all on one date.
// Times count from the start of 4 May 2020, in UTC.
pub fn add_notes(activity: Activity, folder: Str?, start: Duration, end: Duration) {
  midnight = time.Date { year: 2020, month: 5, day: 4 }.start_of_day()
  file = "{home}/journal/{time.date(midnight + start)}.jsonl"
  folder_field: Text = if folder is some(path) { ",\"folder\":\"{path}\"" } else { "" }
  var lines = read_file(file) else ""
  for second in start.seconds()..end.seconds() by 60 {
    at = midnight + 1s * second
    lines += "\n\{\"at\":\"{at}\",\"activity\":\"{activity.name}\"{folder_field}}"
  }

  write_file(file, lines)
}

pub fn add_typing(folder: Str?, start: Duration, end: Duration) {
  add_notes(:typing, folder, start, end)
}

pub fn add_output(folder: Str?, start: Duration, end: Duration) {
  add_notes(:output, folder, start, end)
}

pub fn with_two_projects(scene: fn()) {
  with_tool(() => {
    _ = hours("project add /w/acme acme")
    _ = hours("project add /w/birch birch")
    scene()
  })
}

pub fn with_workday(scene: fn()) {
  with_two_projects(() => {
    add_typing("/w/acme", 9h, 9h + 20m)
    add_typing("/w/acme/src", 9h + 24m, 9h + 40m)
    add_output("/w/acme", 9h + 39m, 11h)
    add_typing("/w/birch", 9h + 42m, 10h + 20m)
    add_typing("/w/birch", 11h + 30m, 11h + 33m)
    add_typing("/w/birch", 11h + 45m, 11h + 50m)
    add_typing("/home/ann", 11h + 50m, 11h + 55m)
    scene()
  })
}

pub fn on_workday(arguments: Str) -> Text { "{arguments} --date 2020-05-04" }

pub fn with_three_days(scene: fn()) {
  with_two_projects(() => {
    add_typing("/w/acme", 9h, 9h + 40m)
    add_typing("/w/birch", 9h + 40m, 10h + 26m)
    add_typing("/w/acme", 48h + 9h, 48h + 9h + 5m)
    add_typing("/w/acme", 48h + 9h + 15m, 48h + 9h + 20m)
    scene()
  })
}

// She works past midnight on the first of those days, and then closes it.
pub fn with_late_night(scene: fn()) {
  with_three_days(() => {
    add_typing("/w/acme", 23h, 24h)
    add_typing("/w/acme", 24h, 24h + 30m)
    _ = hours("close 2020-05-04")
    scene()
  })
}

pub const berlin = "TZ=CET-1CEST,M3.5.0,M10.5.0/3"
pub const new_york = "TZ=EST5EDT,M3.2.0,M11.1.0"
