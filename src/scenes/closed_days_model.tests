// Compares reports with a plain model of closed days, by the hour. She types for one minute of
// every third hour, and each time for another client, so that a report shows where each of those
// went.
import server/scenarios { run_command, write_file }
import /src/main { home, hours, is_refused_for, with_tool }
import ./printouts { client_totals }
import ./samples { add_typing }

table Location | hours_east: Int {
  utc          | 0
  east         | 2
  west         | -4
  far_east     | 14
  far_west     | -12
}

// Days and hours count from the start of 4 May 2020, in UTC. She only works with days 1 to 3.
type DayNumber = Int where 1 <= it <= 3
type ClockHour = Int where 0 <= it <= 23
const model_hours = 5 * 24

type Act =
  | close(DayNumber, DayNumber)
  | reopen(DayNumber)
  | assign(DayNumber, ClockHour)
  | replace_projects  // Every folder gets a new client.

type Acts = List<(Location, Act)> where it.size <= 6

data Books {
  prefix: Text = "c",
  assigned: Set<Int> = Set(),
  holders: Map<Int, Int> = Map(),  // the day that holds each hour
  frozen: Map<Int, List<Text>> = Map(),
}

fn date_of(day: Int) -> Text { "2020-05-0{4 + day}" }

fn Books.client_at(self, hour: Int) -> Text { "{@prefix}{hour.zero_pad(3)}" }

fn Books.free_hours(self, day: Int, location: Location) -> List<Int> {
  List
    .filled_by(24, hour => 24 * day + hour - location.hours_east)
    .filter(hour => not @holders.has(hour))
}

// Returns the day's clients, each with its exact minutes.
fn Books.billed(self, day: Int, location: Location) -> List<Text> {
  if @frozen.get(day) is some(kept) { return kept }
  var rows = List<Text>()
  for hour in @free_hours(day, location) {
    if @assigned.has(hour) {
      rows.push("a{hour.zero_pad(3)},60")
    } else if hour % 3 == 0 {
      rows.push("{@client_at(hour)},1")
    }
  }

  rows.sorted()
}

fn Books.save_projects(self) {
  clients = List.filled_by(model_hours, hour => "\"/w/{hour}\":\"{@client_at(hour)}\"").join(",")
  write_file("{home}/projects.json", "\{\"clients\":\{{clients}}}")
}

// Acts on both the model and the program.
fn Books.act(edit self, act: Act, location: Location) {
  tz = location.setting()
  match act {
    :close(one, other) => {
      (first, last) = (min(one, other), max(one, other))
      _ = hours("{tz} close {date_of(first)} {date_of(last)} --round 5")
      for day in first..=last {
        if @frozen.has(day) { continue }
        @frozen[day] = @billed(day, location)
        for hour in @free_hours(day, location) { @holders[hour] = day }
      }
    }
    :reopen(day) => {
      _ = hours("{tz} reopen {date_of(day)}")
      _ = @frozen.swap_remove(day)
      @holders.retain((_, holder) => holder != day)
    }
    :assign(day, at) => {
      hour = 24 * day + at - location.hours_east
      command = "{tz} assign {at}:00 {at + 1}:00 a{hour.zero_pad(3)} --date {date_of(day)}"
      if @frozen.has(day) {
        expect is_refused_for(date_of(day), command)
      } else if @holders.get(hour) is some(holder) {
        expect is_refused_for(date_of(holder), command)
      } else {
        _ = hours(command)
        @assigned.add(hour)
      }
    }
    :replace_projects => {
      @prefix += "c"
      @save_projects()
    }
  }
}

fn Location.setting(self) -> Text { "TZ=ODD{-@hours_east}" }

fn Books.check_report(self, location: Location) {
  printed = run_command("{location.setting()} report {date_of(1)} {date_of(3)} --csv")
  rows = printed.stdout.lines()[1..].map(line => line.split(',').map(cell => Text(cell)))

  // No minute is billed twice, whatever the model says.
  expect Set.of(rows.map(row => Text(row[2].last_bytes(3)))).size == rows.size

  for day in 1..=3 {
    own_rows = rows.filter(row => row[0] == date_of(day))
    expect own_rows.all(row => (row[1] == "closed") == @frozen.has(day))
    expect own_rows.map(row => "{row[2]},{row[3]}") == @billed(day, location)
    expect printed.stderr.contains(date_of(day))
      == (@frozen.has(day) and @free_hours(day, location).any(hour => hour % 3 == 0))
    draft = run_command("{location.setting()} draft --date {date_of(day)}").stdout
    expect own_rows.map(row => row[2..].join(","))
      == client_totals(draft).map(((client, exact, rounded)) => "{client},{exact},{rounded}")
  }
}

test "wherever she closes, reopens and assigns, a report agrees with its days and with a model" (
  acts: Acts,
  last_location: Location,
) with scenarios {
  set_time_limit(120s)
  with_tool(() => {
    var books = Books {}
    _ = hours("project add /w/acme acme")
    books.save_projects()
    for hour in 0..model_hours by 3 { add_typing("/w/{hour}", 1h * hour, 1h * hour + 1m) }
    for (location, act) in acts { books.act(act, location) }
    books.check_report(last_location)
  })
}
