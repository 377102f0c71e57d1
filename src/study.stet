// The library's front door: compares closure policies with each other and with the ferry.
import time
import ./calendar { Calendar }
import ./closures { CalmMinutes, Rule, ShortGapMinutes }
import ./ferry { FerryLog }
import ./limits { Limits }
import ./losses { Losses }
import ./marks { Closure }
import ./source { Source }
import ./timeline { Timeline }
import ./traffic { Traffic }
import ./wind { Wind }

part routes

// `limits` is by vehicle class.
pub data Policy { name: Text, calm_minutes: CalmMinutes, limits: Map<Text, Limits> }

// How much of each season has to be on record for a year to be trusted.
pub type RecordedPercent = Int where 1 <= it <= 100
pub const default_recorded_percent = 90

// `traffic` is by vehicle class.
pub data Study {
  calendar: Calendar,
  wind: Wind,
  traffic: Map<Text, Traffic>,
  policies: List<Policy>,
  ferry: FerryLog? = none,
  year_first_month: time.Month = 1,
  min_recorded_percent: RecordedPercent = default_recorded_percent,
  short_gap_minutes: ShortGapMinutes = 0,
}

pub type Crossing = bridge(policy: Text) | ferry

pub Crossing is Shown {
  fn text(self) -> Text {
    match self {
      :bridge(policy) => "bridge ({policy})"
      :ferry => "ferry"
    }
  }
}

// How one vehicle class fares on one crossing.
pub data Outcome {
  crossing: Crossing,
  vehicle_class: Text,
  timeline: Timeline,
  losses: Losses,
  // The closed minutes in which the ferry was cancelled too. It's none if the study has no ferry.
  closed_with_ferry: Int?,
  // Whether missing records could hide a longer closure than the longest. It's none with no
  // closure.
  longest_may_be_longer: Bool?,
}

// A policy has another's name, or doesn't name the same vehicle classes as the traffic.
pub type Mismatch =
  | same_name(policy: Text)
  | no_limits(policy: Text, vehicle_class: Text)
  | no_traffic(policy: Text, vehicle_class: Text)

pub Mismatch is Shown {
  fn text(self) -> Text {
    match self {
      :same_name(policy) => "two policies have the name '{policy}'"
      :no_limits(policy, class) => "policy '{policy}' has no limits for the class '{class}'"
      :no_traffic(policy, class) =>
        "policy '{policy}' has the class '{class}', which has no traffic"
    }
  }
}

// For each vehicle class in turn, returns its outcome under each policy and then on the ferry.
pub fn Study.compare(self) -> List<Outcome> {
  claim succeeds == @has_fitting_policies()
  claim if succeeds {
    every outcome in result {
      @adds_up(outcome) and @has_figures(outcome) and @has_time_with_ferry(outcome)
    }
  }

  // Each class gets an outcome under each policy, and on the ferry if there is one.
  claim if succeeds {
    every class, _ in @traffic { @has_every_crossing(result, class) }
  }

  // There are no others.
  claim if succeeds {
    result.size == @traffic.size * (@policies.size + Int(@ferry is not none))
  }

  claim if succeeds {
    every outcome in result {
      @is_on_ferry(outcome) or any policy in @policies { @is_under(policy, outcome) }
    }
  }

  // They're in the order of the routes, as the lists of closures are.
  claim if succeeds and @routes(@ferry_timeline()) returns routes {
    result.size == routes.size and every i, outcome in result { @is_outcome_of(routes[i], outcome) }
  }

  ferry = @ferry_timeline()
  @routes(ferry).map(route => @measure(route, ferry))
}

fn Study.measure(self, route: Route, ferry: Timeline?) -> Outcome {
  proved require @has_ferry_timeline(ferry) and @traffic.has(route.vehicle_class)
  proved require route.takes_ferry(ferry)
    or any policy in @policies { @takes_bridge(policy, route) }

  claim @is_outcome_of(route, result)
  claim @adds_up(result) and @has_figures(result) and @has_time_with_ferry(result)

  timeline = route.source.timeline()
  proof timeline.counts_fill(timeline.from, timeline.to)
  longest_may_be_longer = marks.longest_may_be_longer(route.source, timeline)
  losses = Losses.new(timeline, @calendar, @traffic[route.vehicle_class])
  closed_with_ferry = ferry.map(other => timeline.closed_with(other))
  Outcome {
    crossing: route.crossing,
    vehicle_class: route.vehicle_class,
    timeline,
    losses,
    closed_with_ferry,
    longest_may_be_longer,
  }
}

// One vehicle class's closures on one crossing.
pub data ClosureList { crossing: Crossing, vehicle_class: Text, closures: List<Closure> }

// The closures of each of the comparison's outcomes, in their order.
pub fn Study.list_closures(self) -> List<ClosureList> {
  claim if @compare() returns outcomes {
    succeeds
      and result.size == outcomes.size
      and every i, list in result { @lists(list, outcomes[i]) }
  } else {
    fails
  }

  ferry = @ferry_timeline()
  @routes(ferry).map(route => ClosureList {
    crossing: route.crossing,
    vehicle_class: route.vehicle_class,
    closures: marks.closures(route.source),
  })
}

// The rest are the terms that the claims above are written in.

pub spec fn Study.has_fitting_policies(self) -> Bool {
  @has_distinct_names() and every policy in @policies { @has_classes_of(policy) }
}

pub spec fn Study.has_distinct_names(self) -> Bool {
  every i in 0..@policies.size {
    every j in 0..i { @policies[j].name != @policies[i].name }
  }
}

pub spec fn Study.has_classes_of(self, policy: Policy) -> Bool {
  every class: Text { policy.limits.has(class) == @traffic.has(class) }
}

pub spec fn Study.has_every_crossing(self, outcomes: [Outcome], class: Str) -> Bool {
  has_bridges = every policy in @policies {
    any outcome in outcomes {
      outcome.vehicle_class == class and @is_under(policy, outcome)
    }
  }

  has_ferry = any outcome in outcomes { outcome.vehicle_class == class and @is_on_ferry(outcome) }
  has_bridges and (has_ferry or @ferry is none)
}

pub spec fn Study.rule_for(self, policy: Policy, limits: Limits) -> Rule {
  Rule { limits, calm_minutes: policy.calm_minutes, short_gap_minutes: @short_gap_minutes }
}

pub spec fn Study.bridge_for(self, policy: Policy, limits: Limits) -> Source {
  :bridge(@rule_for(policy, limits), @wind, @calendar.period)
}

// Each minute follows from the wind, the study's short gaps, the policy's calm period and its
// limits for the outcome's class.
pub spec fn Study.is_under(self, policy: Policy, outcome: Outcome) -> Bool {
  limits = policy.limits.get(outcome.vehicle_class) else return false
  rule = @rule_for(policy, limits)
  outcome.crossing == :bridge(policy.name)
    and every minute in @calendar.period.from..@calendar.period.to {
      rule.agrees(@wind, minute, outcome.timeline.state_at(minute))
    }
    and outcome.longest_may_be_longer == outcome.timeline.longest_closure()
      .map(longest => marks.longest_is_in_doubt(@bridge_for(policy, limits), longest))
}

pub spec fn Study.is_on_ferry(self, outcome: Outcome) -> Bool {
  log = @ferry else return false
  outcome.crossing == :ferry
    and every minute in @calendar.period.from..@calendar.period.to {
      outcome.timeline.state_at(minute) == log.state_at(minute)
    }
    and outcome.longest_may_be_longer == outcome.timeline.longest_closure()
      .map(longest => marks.longest_is_in_doubt(:ferry(outcome.timeline), longest))
}

// The losses are those of the outcome's own timeline, with its own class's traffic.
pub spec fn Study.has_figures(self, outcome: Outcome) -> Bool {
  traffic = @traffic.get(outcome.vehicle_class) else return false
  outcome.timeline.from == @calendar.period.from
    and outcome.timeline.to == @calendar.period.to
    and outcome.losses.has_minutes_of(outcome.timeline, @calendar)
    and outcome.losses.has_delays_of(outcome.timeline, @calendar, traffic)
}

pub spec fn Study.has_time_with_ferry(self, outcome: Outcome) -> Bool {
  log = @ferry else return outcome.closed_with_ferry is none
  both_closed = range_list(@calendar.period.from, @calendar.period.to).count(minute => {
    outcome.timeline.state_at(minute) == :closed and log.state_at(minute) == :closed
  })

  outcome.closed_with_ferry is some(minutes) and minutes == both_closed
}

// Open, closed and unknown minutes add up exactly to the study period, over all seasons and hours.
pub spec fn Study.adds_up(self, outcome: Outcome) -> Bool {
  outcome.losses.minutes_in_all(:open)
      + outcome.losses.minutes_in_all(:closed)
      + outcome.losses.minutes_in_all(:unknown)
    == @calendar.period.to - @calendar.period.from
}

spec fn Study.is_outcome_of(self, route: Route, outcome: Outcome) -> Bool {
  outcome.crossing == route.crossing
    and outcome.vehicle_class == route.vehicle_class
    and route.source.gives(outcome.timeline)
    and (route.crossing != :ferry or @is_on_ferry(outcome))
    and every policy in @policies {
      if @takes_bridge(policy, route) { @is_under(policy, outcome) }
    }
}

// The list has the closures of the outcome's class and crossing, each with its own mark.
pub spec fn Study.lists(self, list: ClosureList, outcome: Outcome) -> Bool {
  is_on_ferry =
    @is_on_ferry(outcome) and marks.are_closures_of(:ferry(outcome.timeline), list.closures)
  is_on_bridge = any policy in @policies {
    @is_under(policy, outcome)
      and policy.limits.get(outcome.vehicle_class) is some(limits)
      and marks.are_closures_of(@bridge_for(policy, limits), list.closures)
  }

  list.crossing == outcome.crossing
    and list.vehicle_class == outcome.vehicle_class
    and (is_on_ferry or is_on_bridge)
}
