// The mean year of each crossing, over years that can be compared fairly.
import ./calendar { Season }
import ./losses { parts_per_vehicle }
import ./study { Outcome, Study }
import ./years { Annual, RatedYear }

pub type Count = Decimal(2)

// The times are in minutes. `worst` is the first of the years with the most closed time.
pub data MeanYear {
  closed: Int,
  unknown: Int,
  vehicles_delayed: Int,
  closed_in_rush: Int,
  closures: Count,
  days_hit: Count,
  worst: Annual,
}

// `mean` is the whole number nearest to `sum / count`, and the higher of two that are as near.
pub spec fn is_rounded(mean: Int, sum: Int, count: Int) -> Bool {
  -count < 2 * (mean * count - sum) <= count
}

pub spec fn MeanYear.has_means_of(self, annuals: [Annual]) -> Bool {
  count = annuals.size
  in_rush = annuals.sum(
    year => Season.all.sum(season => year.losses.during(season, is_rush: true).minutes.closed)
  )
  is_rounded(@closed, annuals.sum(year => year.losses.minutes_in_all(:closed)), count)
    and is_rounded(@unknown, annuals.sum(year => year.losses.minutes_in_all(:unknown)), count)
    and is_rounded(
      @vehicles_delayed,
      annuals.sum(year => year.losses.delayed_in_all()),
      6000 * count,
    )
    and is_rounded(@closed_in_rush, in_rush, count)
    and is_rounded(@closures.units, 100 * annuals.sum(year => year.closures), count)
    and is_rounded(@days_hit.units, 100 * annuals.sum(year => year.days_hit), count)
}

pub spec fn MeanYear.has_worst_of(self, annuals: [Annual]) -> Bool {
  most = @worst.losses.minutes_in_all(:closed)
  every year in annuals { year.losses.minutes_in_all(:closed) <= most }
    and any i in 0..annuals.size {
      annuals[i] == @worst and every j in 0..i { annuals[j].losses.minutes_in_all(:closed) < most }
    }
}

// Each figure is an exact sum that's rounded once. There's no mean of no years.
pub fn mean_of(annuals: [Annual]) -> MeanYear? {
  claim (result is none) == annuals.is_empty()
  claim if result is some(mean) { mean.has_means_of(annuals) and mean.has_worst_of(annuals) }

  worst = try annuals.min_by(year => -year.losses.total().minutes.closed)
  count = annuals.size
  delayed_parts = annuals.sum(year => year.losses.total().delayed_parts)
  MeanYear {
    closed: divide(annuals.sum(year => year.losses.total().minutes.closed), count),
    unknown: divide(annuals.sum(year => year.losses.total().minutes.unknown), count),
    vehicles_delayed: divide(delayed_parts, parts_per_vehicle * count),
    closed_in_rush: divide(annuals.sum(year => year.losses.closed_in_rush()), count),
    closures: Count.units(divide(100 * annuals.sum(year => year.closures), count)),
    days_hit: Count.units(divide(100 * annuals.sum(year => year.days_hit), count)),
    worst,
  }
}

// Rounds to the nearest whole number, and a half up.
fn divide(sum: Int, divisor: Int) -> Int {
  proved require divisor > 0
  claim is_rounded(result, sum, divisor)

  (2 * sum + divisor).floor_div(2 * divisor)
}

// `wind` is the bridge's good years, and `shared` is those of them that are good for the ferry too.
pub type Basis = wind | shared

pub fn Basis.years_among(self, all: [RatedYear]) -> List<RatedYear> {
  all.filter(rated => rated.bridge == :good and (self == :wind or rated.ferry == :good))
}

pub data Average { outcome: Outcome, basis: Basis, years: List<Annual>, mean: MeanYear? }

pub spec fn Average.is_over(self, chosen: [RatedYear]) -> Bool {
  years.are_of(@years, chosen, @outcome)
    and if @mean is some(mean) {
      not @years.is_empty() and mean.has_means_of(@years) and mean.has_worst_of(@years)
    } else {
      @years.is_empty()
    }
}

fn average(study: Study, outcome: Outcome, basis: Basis, all: [RatedYear]) -> Average {
  claim result.outcome == outcome and result.basis == basis
  claim result.is_over(basis.years_among(all))

  annuals = years.measure(study, outcome, basis.years_among(all))
  Average { outcome, basis, mean: mean_of(annuals), years: annuals }
}

// For each vehicle class in turn, averages each policy on the basis `wind`. If there's a ferry, it
// then averages each policy and the ferry on the basis `shared`.
pub fn compare(study: Study) -> List<Average> {
  claim if study.compare() returns outcomes {
    succeeds and every row in result { outcomes.has(row.outcome) }
  } else {
    fails
  }

  claim if succeeds {
    every row in result {
      row.is_over(row.basis.years_among(years.rate(study)))
        and (row.basis == :shared or row.outcome.crossing != :ferry)
    }
  }

  outcomes = study.compare()
  all = years.rate(study)
  var averages = List<Average>()
  for of_class in outcomes.chunks_by(outcome => outcome.vehicle_class) {
    for outcome in of_class {
      if outcome.crossing != :ferry { averages.push(average(study, outcome, :wind, all)) }
    }

    if study.ferry is none { continue }
    for outcome in of_class { averages.push(average(study, outcome, :shared, all)) }
  }

  averages
}
