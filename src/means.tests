import ./samples { cancelled, days, study_of }
import ./traffic { Traffic }

fn first_mean(study: Study) -> MeanYear { compare(study)[0].mean else panic("it has a good year") }

test "vehicles are rounded once, and not in each year" {
  var study =
    study_of("2022-01-01", "2023-12-31", [("2023-05-01T10:00Z", 25), ("2023-05-01T10:01Z", 5)])
  expect first_mean(study).closed == 1 and first_mean(study).vehicles_delayed == 1

  // That minute delays just under one vehicle, which is printed as 1 for its year.
  study.traffic["car"] = Traffic { workday: [59.99; 24], holiday: [59.99; 24] }
  expect first_mean(study).vehicles_delayed == 0
}

test "an eighth of a closure rounds up" {
  mean = first_mean(study_of("2016-01-01", "2023-12-31", [
    ("2023-05-01T10:00Z", 25),
    ("2023-05-05T10:00Z", 5),
  ]))
  expect mean.closures == 0.13 and mean.days_hit == 0.63
}

test "the worst year is the earliest of the worst good ones" {
  mean = first_mean(study_of("2020-06-01", "2023-12-31", [
    ("2020-07-01T10:00Z", 25),
    ("2020-07-09T10:00Z", 5),
    ("2022-07-01T10:00Z", 25),
    ("2022-07-01T11:00Z", 5),
    ("2023-07-01T10:00Z", 25),
    ("2023-07-01T11:00Z", 5),
  ]))
  expect mean.worst.name == "2022" and mean.closed == 40
}

test "a shared year is good for both the bridge and the ferry" {
  var study =
    study_of("2020-01-01", "2024-06-30", [("2022-12-01T00:00Z", none), ("2022-12-31T00:00Z", 5)])
  study.ferry = cancelled(days("2021-01-01", "2024-12-31"))
  expect compare(study).map(row => {
    "{row.outcome.crossing} {row.basis}: {row.years.map(year => year.name).join(" ")}"
  })
    == [
      "bridge (a) wind: 2020 2021 2023",
      "bridge (a) shared: 2021 2023",
      "ferry shared: 2021 2023",
    ]
}
