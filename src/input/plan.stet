// Reads the study's plan from JSON: its days, its calendar and the policies to compare.
import json { Json }
import time { Date }
import ../calendar { Calendar, Days }
import ../limits { Limits, Sector }
import ../study { Policy }
import ../wind { Speed }
import ./sheet { Invalid }

// No two dates are further apart than this, so a longer time is a mistake.
type Minutes = Int where 0 <= it <= 10_000 * 366 * 24 * 60

pub data Plan {
  period: Days,
  record_minutes: Minutes,
  rush_hours: List<time.Hour>,
  extra_holidays: List<Date> = [],
  // The days for which the ferry's cancellations were recorded, if they aren't the study's.
  ferry_period: Days? = none,
  policies: List<PolicyEntry>,
}
  where record_minutes > 0, "record_minutes has to be at least 1",
    not policies.is_empty(), "there has to be a policy",
    Set.of(policies.map(policy => policy.name)).size == policies.size, "two policies have one name"

pub data PolicyEntry { name: Text, calm_minutes: Minutes, classes: Map<Text, LimitsEntry> }
pub data LimitsEntry { limit: Speed, sectors: List<Sector> = [] }

Plan is Json

// An unknown field is refused, since a misspelled "sectors" would silently raise a limit.
pub fn read_plan(text: Str) -> Plan {
  json.decode_strict<Plan>(text) catch e { fail Invalid { message: "{e}" } }
}

pub fn Plan.calendar(self) -> Calendar { Calendar.new(@period, @rush_hours, @extra_holidays) }

pub fn PolicyEntry.policy(self) -> Policy {
  var limits = Map<Text, Limits>()
  for class, entry in @classes { limits[class] = Limits.new(entry.limit, entry.sectors) }
  Policy { name: @name, calm_minutes: @calm_minutes, limits }
}
