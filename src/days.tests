fn in_berlin(month: time.Month, day: time.Day) -> Day {
  berlin = zone.parse_posix("CET-1CEST,M3.5.0,M10.5.0/3") else panic("the rule is valid")
  Day.of(time.Date { year: 2026, month, day }, berlin) else panic("the day ends")
}

test "the day when the clocks go forward skips an hour" {
  day = in_berlin(3, 29)
  expect [119, 120, 23 * 60].map(minute => day.clock_time(minute)) == ["01:59", "03:00", "24:00"]
}

test "the day when the clocks go back tells its two hours apart" {
  day = in_berlin(10, 25)
  expect [150, 210, 25 * 60].map(minute => day.clock_time(minute))
    == ["02:30+0200", "02:30+0100", "24:00"]
}

test "the times that a draft shows can be typed back" {
  day = each(in_berlin(3, 29), in_berlin(6, 1), in_berlin(10, 25))
  for minute in 0..=day.minute_count by 30 {
    expect day.find_minute(day.clock_time(minute)) == minute
  }
}

test "a time that's skipped, repeated or malformed isn't guessed at" {
  expect each(in_berlin(3, 29), in_berlin(10, 25)).find_minute(each("02:30", "24:01", "9", ""))
    is none
}
