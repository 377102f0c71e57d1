// Reads the study's plan from JSON: its days, its calendar and the policies to compare.
import json { Json }
import time { Date }
import ../calendar { Calendar, Days }
import ../closures { ShortGapMinutes }
import ../ferry { FerryLog }
import ../limits { Limits, Sector, limit_for }
import ../period { Minutes, Period }
import ../study { Policy, RecordedPercent, Study, default_recorded_percent }
import ../traffic { Traffic }
import ../wind { Speed, Wind }
import ./sheet { Invalid }

// `Study` refuses a repeated policy name too, for callers that have no plan. It's refused here as
// well so that, like any other mistake in the plan alone, it's named before the tables are read.
pub data Plan {
  period: Days,
  record_minutes: Minutes,
  rush_hours: List<time.Hour>,
  extra_holidays: List<Date> = [],
  // The days for which the ferry's cancellations were recorded, if they aren't the study's.
  ferry_period: Days? = none,
  year_first_month: time.Month = 1,
  min_recorded_percent: RecordedPercent = default_recorded_percent,
  short_gap_minutes: ShortGapMinutes = 0,
  policies: List<PolicyEntry>,
}
  where record_minutes > 0, "record_minutes has to be at least 1",
    not policies.is_empty(), "there has to be a policy",
    Set.of(policies.map(policy => policy.name)).size == policies.size, "two policies have one name"

pub data PolicyEntry { name: Text, calm_minutes: Minutes, classes: Map<Text, LimitsEntry> }
pub data LimitsEntry { limit: Speed, sectors: List<Sector> = [] }

Plan is Json

// An unknown field is refused, since a misspelled "sectors" would silently raise a limit.
pub fn read_plan(text: Str) -> Plan {
  json.decode_strict<Plan>(text) catch e { fail Invalid { message: "{e}" } }
}

// Puts the plan together with the tables. `cancellations` is none if there's no ferry log.
pub fn Plan.study(
  self,
  take wind: Wind,
  take traffic: Map<Text, Traffic>,
  take cancellations: List<Period>?,
) -> Study {
  claim result.calendar.period == @period.period()
  claim result.year_first_month == @year_first_month
  claim result.min_recorded_percent == @min_recorded_percent
  claim result.short_gap_minutes == @short_gap_minutes
  claim result.wind == old wind and identical(result.traffic, old traffic)
  claim result.policies.size == @policies.size
    and every i, entry in @policies { entry.describes(result.policies[i]) }

  claim result.ferry?.cancellations == old cancellations
  claim if result.ferry is some(log) {
    log.kept == if @ferry_period is some(days) { days.period() } else { result.calendar.period }
  }

  ferry = cancellations.map(listed => FerryLog {
    kept: (@ferry_period else @period).period(),
    cancellations: listed,
  })

  policies = @policies.map(entry => entry.policy())
  Study {
    calendar: @calendar(),
    wind,
    traffic,
    policies,
    ferry,
    year_first_month: @year_first_month,
    min_recorded_percent: @min_recorded_percent,
    short_gap_minutes: @short_gap_minutes,
  }
}

pub fn Plan.calendar(self) -> Calendar { Calendar.new(@period, @rush_hours, @extra_holidays) }

// The policy has the entry's whole calm period, just its classes, and all of their sectors.
pub spec fn PolicyEntry.describes(self, policy: Policy) -> Bool {
  policy.name == @name
    and policy.calm_minutes == @calm_minutes
    and every class, _ in policy.limits { @classes.has(class) }
    and every class, entry in @classes {
      policy.limits.get(class) is some(limits) and entry.describes(limits)
    }
}

pub spec fn LimitsEntry.describes(self, limits: Limits) -> Bool {
  every direction in 0..360 {
    limits.by_direction[direction] == limit_for(direction, @limit, @sectors)
  }
}

pub fn PolicyEntry.policy(self) -> Policy {
  claim @describes(result)

  var limits = Map<Text, Limits>()
  for class, entry in @classes { limits[class] = Limits.new(entry.limit, entry.sectors) }
  Policy { name: @name, calm_minutes: @calm_minutes, limits }
}
