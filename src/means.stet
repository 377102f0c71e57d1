// The mean year of each crossing, over years that can be compared fairly.
import ./losses { parts_per_vehicle }
import ./study { Outcome, Study }
import ./years { Annual, RatedYear }

pub type Count = Decimal(2)

// The times are in minutes. `worst` is the first of the years with the most closed time.
pub data MeanYear {
  closed: Int,
  unknown: Int,
  vehicles_delayed: Int,
  closed_in_rush: Int,
  closures: Count,
  days_hit: Count,
  worst: Annual,
}

// Each figure is an exact sum that's rounded once. There's no mean of no years.
pub fn mean_of(annuals: [Annual]) -> MeanYear? {
  worst = try annuals.min_by(year => -year.losses.total().minutes.closed)
  count = annuals.size
  delayed_parts = annuals.sum(year => year.losses.total().delayed_parts)
  MeanYear {
    closed: divide(annuals.sum(year => year.losses.total().minutes.closed), count),
    unknown: divide(annuals.sum(year => year.losses.total().minutes.unknown), count),
    vehicles_delayed: divide(delayed_parts, parts_per_vehicle * count),
    closed_in_rush: divide(annuals.sum(year => year.losses.closed_in_rush()), count),
    closures: Count.units(divide(100 * annuals.sum(year => year.closures), count)),
    days_hit: Count.units(divide(100 * annuals.sum(year => year.days_hit), count)),
    worst,
  }
}

// Rounds to the nearest whole number, and a half up.
fn divide(sum: Int, divisor: Int) -> Int { (2 * sum + divisor).floor_div(2 * divisor) }

// `wind` is the bridge's good years, and `shared` is those of them that are good for the ferry too.
pub type Basis = wind | shared

fn Basis.years_among(self, all: [RatedYear]) -> List<RatedYear> {
  all.filter(rated => rated.bridge == :good and (self == :wind or rated.ferry == :good))
}

pub data Average { outcome: Outcome, basis: Basis, years: List<Annual>, mean: MeanYear? }

fn average(study: Study, outcome: Outcome, basis: Basis, all: [RatedYear]) -> Average {
  annuals = years.measure(study, outcome, basis.years_among(all))
  Average { outcome, basis, mean: mean_of(annuals), years: annuals }
}

// For each vehicle class in turn, averages each policy on the basis `wind`. If there's a ferry, it
// then averages each policy and the ferry on the basis `shared`.
pub fn compare(study: Study) -> List<Average> {
  outcomes = study.compare()
  all = years.rate(study)
  var averages = List<Average>()
  for of_class in outcomes.chunks_by(outcome => outcome.vehicle_class) {
    for outcome in of_class {
      if outcome.crossing != :ferry { averages.push(average(study, outcome, :wind, all)) }
    }

    if study.ferry is none { continue }
    for outcome in of_class { averages.push(average(study, outcome, :shared, all)) }
  }

  averages
}
