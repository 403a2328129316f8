import time
import ./sheets { Sheet }

fn csv_for(client: Str) -> Text {
  billed: List<Total> = [Total { client, exact: 5, rounded: 6 }]
  sheet = Sheet { body: "", billed, doubtful: 0, unattended: 0 }
  as_csv([DaySheet { date: time.Date { year: 2020, month: 5, day: 4 }, state: :open, sheet }])
}

test "a name is quoted for a comma, a double quote or a line break, and is never altered" {
  (name, cell) = each(
    ("a,b", `"a,b"`),
    (`a"b`, `"a""b"`),
    ("a\nb", "\"a\nb\""),
    ("a\rb", "\"a\rb\""),
    ("+one's; ", "+one's; "),
  )
  expect csv_for(name).ends_with("\n2020-05-04,open,{cell},5,6\n")
}

test "any name reads back from the CSV" (name: Text) {
  expect csv.rows(csv_for(name), ',')[1] == ["2020-05-04", "open", name, "5", "6"]
}
