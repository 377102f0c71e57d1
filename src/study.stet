// The library's front door: compares closure policies with each other and with the ferry.
import time
import ./calendar { Calendar }
import ./closures { CalmMinutes, Rule, ShortGapMinutes }
import ./ferry { FerryLog }
import ./limits { Limits }
import ./losses { Losses }
import ./timeline { Closure, Timeline }
import ./traffic { Traffic }
import ./wind { Wind }

// `limits` is by vehicle class.
pub data Policy { name: Text, calm_minutes: CalmMinutes, limits: Map<Text, Limits> }

// How much of each season has to be on record for a year to be trusted.
pub type RecordedPercent = Int where 1 <= it <= 100
pub const default_recorded_percent = 90

// `traffic` is by vehicle class.
pub data Study {
  calendar: Calendar,
  wind: Wind,
  traffic: Map<Text, Traffic>,
  policies: List<Policy>,
  ferry: FerryLog? = none,
  year_first_month: time.Month = 1,
  min_recorded_percent: RecordedPercent = default_recorded_percent,
  short_gap_minutes: ShortGapMinutes = 0,
}

pub type Crossing = bridge(policy: Text) | ferry

pub Crossing is Shown {
  fn text(self) -> Text {
    match self {
      :bridge(policy) => "bridge ({policy})"
      :ferry => "ferry"
    }
  }
}

// How one vehicle class fares on one crossing.
pub data Outcome {
  crossing: Crossing,
  vehicle_class: Text,
  timeline: Timeline,
  losses: Losses,
  // The closed minutes in which the ferry was cancelled too. It's none if the study has no ferry.
  closed_with_ferry: Int?,
  // Whether unknown time could hide a longer closure than the longest. It's none with no closure.
  may_hide_longer: Bool?,
}

// A policy has another's name, or doesn't name the same vehicle classes as the traffic.
pub type Mismatch =
  | same_name(policy: Text)
  | no_limits(policy: Text, vehicle_class: Text)
  | no_traffic(policy: Text, vehicle_class: Text)

pub Mismatch is Shown {
  fn text(self) -> Text {
    match self {
      :same_name(policy) => "two policies have the name '{policy}'"
      :no_limits(policy, class) => "policy '{policy}' has no limits for the class '{class}'"
      :no_traffic(policy, class) =>
        "policy '{policy}' has the class '{class}', which has no traffic"
    }
  }
}

// For each vehicle class in turn, returns its outcome under each policy and then on the ferry.
pub fn Study.compare(self) -> List<Outcome> {
  claim succeeds == @has_fitting_policies()
  claim if succeeds {
    every outcome in result {
      @adds_up(outcome) and @has_figures(outcome) and @has_time_with_ferry(outcome)
    }
  }

  // Each class gets an outcome under each policy, and on the ferry if there is one.
  claim if succeeds {
    every class, _ in @traffic { @has_every_crossing(result, class) }
  }

  // There are no others.
  claim if succeeds {
    result.size == @traffic.size * (@policies.size + Int(@ferry is not none))
  }

  claim if succeeds {
    every outcome in result {
      @is_on_ferry(outcome) or any policy in @policies { @is_under(policy, outcome) }
    }
  }

  @check_policies()
  ferry = @ferry.map(log => log.timeline(@calendar.period))
  var outcomes = List<Outcome>()
  for class, traffic in @traffic {
    invariant every done, _ in @traffic { _rest.has(done) or @has_every_crossing(outcomes, done) }

    spec earlier = outcomes
    for index, policy in @policies {
      invariant earlier.is_prefix_of(outcomes)
      invariant every i in 0..index {
        any outcome in outcomes {
          outcome.vehicle_class == class and @is_under(@policies[i], outcome)
        }
      }

      limits = policy.limits[class]
      rule = Rule {
        limits,
        calm_minutes: policy.calm_minutes,
        short_gap_minutes: @short_gap_minutes,
      }

      bridge = rule.apply(@wind, @calendar.period)
      may_hide_longer = rule.may_hide_longer(@wind, bridge)
      outcomes.push(@measure(:bridge(policy.name), class, traffic, bridge, may_hide_longer, ferry))
    }

    if ferry is some(timeline) {
      may_hide_longer =
        timeline.longest_closure().map(longest => timeline.may_have_longer_than(longest))
      outcomes.push(@measure(:ferry, class, traffic, timeline, may_hide_longer, ferry))
    }
  }

  outcomes
}

// One vehicle class's closures on one crossing.
pub data ClosureList { crossing: Crossing, vehicle_class: Text, closures: List<Closure> }

pub spec fn ClosureList.is_of(self, outcome: Outcome) -> Bool {
  @crossing == outcome.crossing
    and @vehicle_class == outcome.vehicle_class
    and @closures == outcome.timeline.closures()
}

// The closures of each of the comparison's outcomes, in their order. They're marked as if no gap
// were short, since a gale in one would have closed the bridge for a calm period that the outcome's
// timeline shows as open. Short gaps change no closed minute.
pub fn Study.list_closures(take self) -> List<ClosureList> {
  claim if Study { ..old self, short_gap_minutes: 0 }.compare() returns outcomes {
    succeeds
      and result.size == outcomes.size
      and every i, list in result { list.is_of(outcomes[i]) }
  } else {
    fails
  }

  Study { ..self, short_gap_minutes: 0 }.compare().map(outcome => ClosureList {
    crossing: outcome.crossing,
    vehicle_class: outcome.vehicle_class,
    closures: outcome.timeline.closures(),
  })
}

// Of several mistakes, this names the first that it comes to, so the order of its loops matters.
fn Study.check_policies(self) {
  claim succeeds == @has_fitting_policies()

  for index, policy in @policies {
    invariant every i in 0..index {
      every class, _ in @policies[i].limits { @traffic.has(class) }
    }

    // Their outcomes couldn't be told apart. `Plan` refuses this too, but a caller of the library
    // can build a study without one.
    if @policies[..index].any(earlier => earlier.name == policy.name) {
      fail Mismatch.same_name(policy.name)
    }

    if policy.limits.keys().first_where(class => not @traffic.has(class)) is some(class) {
      fail Mismatch.no_traffic(policy.name, class)
    }
  }

  for class, _ in @traffic {
    if @policies.first_where(policy => not policy.limits.has(class)) is some(policy) {
      fail Mismatch.no_limits(policy.name, class)
    }
  }
}

pub spec fn Study.has_fitting_policies(self) -> Bool {
  @has_distinct_names() and every policy in @policies { @has_classes_of(policy) }
}

pub spec fn Study.has_distinct_names(self) -> Bool {
  every i in 0..@policies.size {
    every j in 0..i { @policies[j].name != @policies[i].name }
  }
}

pub spec fn Study.has_classes_of(self, policy: Policy) -> Bool {
  every class: Text { policy.limits.has(class) == @traffic.has(class) }
}

pub spec fn Study.has_every_crossing(self, outcomes: [Outcome], class: Str) -> Bool {
  has_bridges = every policy in @policies {
    any outcome in outcomes {
      outcome.vehicle_class == class and @is_under(policy, outcome)
    }
  }

  has_ferry = any outcome in outcomes { outcome.vehicle_class == class and @is_on_ferry(outcome) }
  has_bridges and (has_ferry or @ferry is none)
}

pub spec fn Study.rule_for(self, policy: Policy, limits: Limits) -> Rule {
  Rule { limits, calm_minutes: policy.calm_minutes, short_gap_minutes: @short_gap_minutes }
}

// Each minute follows from the wind, the study's short gaps, the policy's calm period and its
// limits for the outcome's class.
pub spec fn Study.is_under(self, policy: Policy, outcome: Outcome) -> Bool {
  limits = policy.limits.get(outcome.vehicle_class) else return false
  rule = @rule_for(policy, limits)
  outcome.crossing == :bridge(policy.name)
    and every minute in @calendar.period.from..@calendar.period.to {
      rule.agrees(@wind, minute, outcome.timeline.state_at(minute))
    }
    and outcome.may_hide_longer == outcome.timeline.longest_closure()
      .map(longest => rule.leaves_room(@wind, outcome.timeline, longest))
}

pub spec fn Study.is_on_ferry(self, outcome: Outcome) -> Bool {
  log = @ferry else return false
  outcome.crossing == :ferry
    and every minute in @calendar.period.from..@calendar.period.to {
      outcome.timeline.state_at(minute) == log.state_at(minute)
    }
    and outcome.may_hide_longer == outcome.timeline.longest_closure()
      .map(longest => outcome.timeline.may_have_longer_than(longest))
}

// The losses are those of the outcome's own timeline, with its own class's traffic.
pub spec fn Study.has_figures(self, outcome: Outcome) -> Bool {
  traffic = @traffic.get(outcome.vehicle_class) else return false
  outcome.timeline.from == @calendar.period.from
    and outcome.timeline.to == @calendar.period.to
    and outcome.losses.has_minutes_of(outcome.timeline, @calendar)
    and outcome.losses.has_delays_of(outcome.timeline, @calendar, traffic)
}

pub spec fn Study.has_time_with_ferry(self, outcome: Outcome) -> Bool {
  log = @ferry else return outcome.closed_with_ferry is none
  both_closed = range_list(@calendar.period.from, @calendar.period.to).count(minute => {
    outcome.timeline.state_at(minute) == :closed and log.state_at(minute) == :closed
  })

  outcome.closed_with_ferry is some(minutes) and minutes == both_closed
}

// Open, closed and unknown minutes add up exactly to the study period, over all seasons and hours.
pub spec fn Study.adds_up(self, outcome: Outcome) -> Bool {
  outcome.losses.minutes_in_all(:open)
      + outcome.losses.minutes_in_all(:closed)
      + outcome.losses.minutes_in_all(:unknown)
    == @calendar.period.to - @calendar.period.from
}

fn Study.measure(
  self,
  take crossing: Crossing,
  vehicle_class: Str,
  traffic: Traffic,
  take timeline: Timeline,
  may_hide_longer: Bool?,
  ferry: Timeline?,
) -> Outcome {
  proved require timeline.from == @calendar.period.from and timeline.to == @calendar.period.to
  proved require (ferry is none) == (@ferry is none)
  proved require if ferry is some(other) and @ferry is some(log) {
    every minute in @calendar.period.from..@calendar.period.to {
      other.state_at(minute) == log.state_at(minute)
    }
  }

  claim @adds_up(result)
  claim result.crossing == old crossing and result.vehicle_class == vehicle_class
  claim result.timeline == old timeline and result.may_hide_longer == may_hide_longer
  claim @has_time_with_ferry(result)
  claim if @traffic.get(vehicle_class) == traffic { @has_figures(result) }

  proof timeline.counts_fill(timeline.from, timeline.to)
  losses = Losses.new(timeline, @calendar, traffic)
  closed_with_ferry = ferry.map(other => timeline.closed_with(other))
  Outcome { crossing, vehicle_class, timeline, losses, closed_with_ferry, may_hide_longer }
}
