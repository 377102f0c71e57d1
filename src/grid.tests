fn sample() -> Grid {
  Grid {
    columns: [Column { title: "class", kind: :words }, Column { title: "in rush", kind: :time }],
    rows: [[:words("høy bil"), :time(6005)], [:words("=1,2"), :blank]],
  }
}

test "text lines up, with times as hours and minutes" {
  expect sample().to_text() == "class    in rush\nhøy bil   100:05\n=1,2           -\n"
}

test "CSV has minutes, and no cell that a spreadsheet would run" {
  expect sample().to_csv() == "class,in_rush_minutes\nhøy bil,6005\n\"'=1,2\",\"\"\n"
}
