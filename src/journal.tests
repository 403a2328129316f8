import system { FakeDisk }
import tasks

with Fs, Disk, FileInfo, FileControl = FakeDisk.new()

fn typing(after: Duration, folder: Text? = "/w") -> Note {
  Note { at: Moment.epoch() + after, activity: :typing, folder }
}

fn excerpt(start: Duration, end: Duration) -> Excerpt {
  read_between("home", Moment.epoch() + start, Moment.epoch() + end)
}

test "notes come back in order, across midnight, and only those that were asked for" {
  for after in [25h, 22h, 23h, 26h] { append("home", typing(after)) }
  expect excerpt(23h, 26h) == Excerpt { notes: [typing(23h), typing(25h)] }
}

test "any folder's name reads back" (folder: Text?) {
  append("home", typing(1h, folder))
  expect excerpt(0h, 24h) == Excerpt { notes: [typing(1h, folder)] }
}

test "a torn note is counted, and costs no other" {
  append("home", typing(1h))
  append("home", typing(2h))
  file = "home/journal/1970-01-01.jsonl"
  size = Fs.files[file].size - each(1..json.encode(typing(2h)).size)
  Fs.files[file].truncate(size)
  append("home", typing(3h))
  found = excerpt(0h, 24h)
  expect found.notes == [typing(1h), typing(3h)] and found.damage.lines() == 1
}

test "windows that write at once lose nothing" {
  tasks.each_index(
    4,
    window => for minute in 0..5 {
      append("home", typing(1m * minute, "/w/{window}"))
      _ = tasks.yield_now()
    },
  )

  expect excerpt(0h, 24h).notes.size == 20
}
