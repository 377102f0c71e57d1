// The tables that a study's outcomes are shown in.
import ./calendar { Season }
import ./grid { Cell, Column, Grid, Kind }
import ./losses { Loss }
import ./means { Average }
import ./study { ClosureList, Crossing, Outcome }
import ./timeline { Tally }
import ./years { History }

// One row for each vehicle class and crossing.
pub fn comparison(outcomes: [Outcome]) -> Grid {
  more: List<(Str, Kind)> = [
    ("in rush", :time),
    ("with ferry", :time),
    ("closures", :number),
    ("longest", :time),
    ("may be longer", :words),
  ]
  rows = outcomes.map(outcome => {
    longest = outcome.timeline.longest_closure()
    cells: List<Cell> = [
      :time(outcome.losses.closed_in_rush()),
      if outcome.closed_with_ferry is some(minutes) { :time(minutes) } else { :blank },
      :number("{outcome.timeline.closures().size}"),
      if longest is some(closure) { :time(closure.minutes()) } else { :blank },
      if outcome.longest_may_be_longer is some(is_so) { yes_or_no(is_so) } else { :blank },
    ]
    name_cells(outcome.vehicle_class, outcome.crossing) + loss_cells(outcome.losses.total()) + cells
  })

  Grid { columns: name_columns() + loss_columns() + columns(more), rows }
}

// The same totals, cut by season and rush hour. It leaves out what the study has no minute of.
pub fn seasons(outcomes: [Outcome]) -> Grid {
  var rows = List<List<Cell>>()
  for outcome in outcomes {
    for season in Season.all {
      for is_rush in [true, false] {
        loss = outcome.losses.during(season, is_rush)
        if loss.minutes == Tally {} { continue }
        cut: List<Cell> = [:words(season.name), yes_or_no(is_rush)]
        rows.push(name_cells(outcome.vehicle_class, outcome.crossing) + cut + loss_cells(loss))
      }
    }
  }

  cut_columns = columns([("season", :words), ("rush hour", :words)])
  Grid { columns: name_columns() + cut_columns + loss_columns(), rows }
}

// Every closure, in Norwegian time.
pub fn closures(lists: [ClosureList]) -> Grid {
  clocks = calendar.norway()
  var rows = List<List<Cell>>()
  for list in lists {
    names = name_cells(list.vehicle_class, list.crossing)
    for closure in list.closures {
      cells: List<Cell> = [
        :words(clocks.format("%FT%H:%M%:z", calendar.moment_of(closure.period.from))),
        :words(clocks.format("%FT%H:%M%:z", calendar.moment_of(closure.period.to))),
        :time(closure.period.minutes()),
        yes_or_no(closure.may_be_longer),
      ]
      rows.push(names + cells)
    }
  }

  more = columns([("from", :words), ("to", :words), ("closed", :time), ("may be longer", :words)])
  Grid { columns: name_columns() + more, rows }
}

// One row for each vehicle class, crossing and year.
pub fn each_year(histories: [History]) -> Grid {
  var rows = List<List<Cell>>()
  for history in histories {
    names = name_cells(history.outcome.vehicle_class, history.outcome.crossing)
    for year in history.years {
      cut: List<Cell> = [:words(year.name), :words(year.cover.name)]
      cells: List<Cell> = [
        :time(year.losses.closed_in_rush()),
        :number("{year.closures}"),
        :number("{year.days_hit}"),
      ]
      rows.push(names + cut + loss_cells(year.losses.total()) + cells)
    }
  }

  cut_columns = columns([("year", :words), ("cover", :words)])
  more = columns([("in rush", :time), ("closures", :number), ("days hit", :number)])
  Grid { columns: name_columns() + cut_columns + loss_columns() + more, rows }
}

// One row for each vehicle class, basis and crossing.
pub fn mean_year(averages: [Average]) -> Grid {
  figures = columns([
    ("closed", :time),
    ("unknown", :time),
    ("vehicles delayed", :number),
    ("in rush", :time),
    ("closures", :number),
    ("days hit", :number),
    ("worst year", :words),
    ("worst closed", :time),
  ])
  rows = averages.map(average => {
    basis: List<Cell> = [:words(average.basis.name), :number("{average.years.size}")]
    cells: List<Cell> = if average.mean is some(mean) {
      [
        :time(mean.closed),
        :time(mean.unknown),
        :number("{mean.vehicles_delayed}"),
        :time(mean.closed_in_rush),
        :number("{mean.closures}"),
        :number("{mean.days_hit}"),
        :words(mean.worst.name),
        :time(mean.worst.losses.total().minutes.closed),
      ]
    } else {
      List.filled(figures.size, Cell.blank)
    }

    name_cells(average.outcome.vehicle_class, average.outcome.crossing) + basis + cells
  })

  Grid {
    columns: name_columns() + columns([("basis", :words), ("years", :number)]) + figures,
    rows,
  }
}

fn columns(titles: [(Str, Kind)]) -> List<Column> {
  titles.map(((title, kind)) => Column { title, kind })
}

fn name_columns() -> List<Column> { columns([("class", :words), ("crossing", :words)]) }

fn name_cells(vehicle_class: Str, crossing: Crossing) -> List<Cell> {
  [:words(vehicle_class), :words("{crossing}")]
}

fn loss_columns() -> List<Column> {
  columns([
    ("open", :time),
    ("closed", :time),
    ("unknown", :time),
    ("percent closed", :number),
    ("vehicles delayed", :number),
  ])
}

fn loss_cells(loss: Loss) -> List<Cell> {
  [
    :time(loss.minutes.open),
    :time(loss.minutes.closed),
    :time(loss.minutes.unknown),
    percent_closed(loss.minutes),
    :number("{loss.vehicles_delayed()}"),
  ]
}

type Percent = Decimal(2)

// This is a share of the known time, so that a ferry log that's shorter than the study compares.
fn percent_closed(minutes: Tally) -> Cell {
  known = minutes.open + minutes.closed
  if known == 0 { return :blank }
  share = Percent.from_ratio(100 * minutes.closed, known, :half_up) else panic("it's at most 100")
  :number("{share}")
}

fn yes_or_no(is_so: Bool) -> Cell {
  :words(if is_so { "yes" } else { "no" })
}
