// The library's front door: compares closure policies with each other and with the ferry.
import ./calendar { Calendar }
import ./closures { CalmMinutes, Rule }
import ./ferry { FerryLog }
import ./limits { Limits }
import ./losses { Losses }
import ./timeline { Timeline }
import ./traffic { Traffic }
import ./wind { Wind }

// `limits` is by vehicle class.
pub data Policy { name: Text, calm_minutes: CalmMinutes, limits: Map<Text, Limits> }

// `traffic` is by vehicle class.
pub data Study {
  calendar: Calendar,
  wind: Wind,
  traffic: Map<Text, Traffic>,
  policies: List<Policy>,
  ferry: FerryLog? = none,
}

pub type Crossing = bridge(policy: Text) | ferry

pub Crossing is Shown {
  fn text(self) -> Text {
    match self {
      :bridge(policy) => "bridge ({policy})"
      :ferry => "ferry"
    }
  }
}

// How one vehicle class fares on one crossing.
pub data Outcome {
  crossing: Crossing,
  vehicle_class: Text,
  timeline: Timeline,
  losses: Losses,
  // The closed minutes in which the ferry was cancelled too. It's none if the study has no ferry.
  closed_with_ferry: Int?,
}

// A policy and the traffic don't name the same vehicle classes.
pub type Mismatch =
  | no_limits(policy: Text, vehicle_class: Text)
  | no_traffic(policy: Text, vehicle_class: Text)

pub Mismatch is Shown {
  fn text(self) -> Text {
    match self {
      :no_limits(policy, class) => "policy '{policy}' has no limits for the class '{class}'"
      :no_traffic(policy, class) =>
        "policy '{policy}' has the class '{class}', which has no traffic"
    }
  }
}

// For each vehicle class in turn, returns its outcome under each policy and then on the ferry.
pub fn Study.compare(self) -> List<Outcome> {
  claim if succeeds {
    every outcome in result { @adds_up(outcome) }
  }

  for policy in @policies {
    if policy.limits.keys().first_where(class => not @traffic.has(class)) is some(class) {
      fail Mismatch.no_traffic(policy.name, class)
    }
  }

  ferry = @ferry.map(log => log.timeline(@calendar.period))
  var outcomes = List<Outcome>()
  for class, traffic in @traffic {
    for policy in @policies {
      limits = policy.limits.get(class) else fail Mismatch.no_limits(policy.name, class)
      bridge = Rule { limits, calm_minutes: policy.calm_minutes }.apply(@wind, @calendar.period)
      outcomes.push(@measure(:bridge(policy.name), class, traffic, bridge, ferry))
    }

    if ferry is some(timeline) {
      outcomes.push(@measure(:ferry, class, traffic, timeline, ferry))
    }
  }

  outcomes
}

// Open, closed and unknown minutes add up exactly to the study period, over all seasons and hours.
pub spec fn Study.adds_up(self, outcome: Outcome) -> Bool {
  outcome.losses.minutes_in_all(:open)
      + outcome.losses.minutes_in_all(:closed)
      + outcome.losses.minutes_in_all(:unknown)
    == @calendar.period.to - @calendar.period.from
}

fn Study.measure(
  self,
  take crossing: Crossing,
  vehicle_class: Str,
  traffic: Traffic,
  take timeline: Timeline,
  ferry: Timeline?,
) -> Outcome {
  claim @adds_up(result)

  proof timeline.counts_fill(timeline.from, timeline.to)
  losses = Losses.new(timeline, @calendar, traffic)
  closed_with_ferry = ferry.map(other => {
    timeline.closures().sum(closure => other.tally(closure.period).closed)
  })

  Outcome { crossing, vehicle_class, timeline, losses, closed_with_ferry }
}
