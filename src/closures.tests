import ./limits { Sector }
import ./marks
import ./period { Minute, forever }
import ./samples { between }
import ./wind { Record }

// One minute's weather, where the limit is 20 m/s from the west and 25 m/s from elsewhere.
table Weather  | letter: Char {
  light        | '.'
  gale         | 'G'
  missing      | '?'
  // 22 m/s with no direction, which may or may not be too much.
  no_direction | '~'
}

fn Weather.record(self, at: Minute) -> Record {
  match self {
    :light => Record { at, speed: 5, direction: 270 }
    :gale => Record { at, speed: 22, direction: 270 }
    :missing => Record { at, speed: none, direction: none }
    :no_direction => Record { at, speed: 22, direction: none }
  }
}

fn wind_of(minutes: [Weather]) -> Wind {
  Wind.new(List<Record>.filled_by(minutes.size, at => minutes[at].record(at)), 1)
}

fn westerly_rule(calm_minutes: CalmMinutes, short_gap_minutes: ShortGapMinutes) -> Rule {
  limits = Limits.new(25, [Sector { from: 225, to: 315, limit: 20 }])
  Rule { limits, calm_minutes, short_gap_minutes }
}

fn states(
  minutes: [Weather],
  calm_minutes: CalmMinutes,
  period: Period,
  short_gap_minutes: ShortGapMinutes = 0,
) -> List<State> {
  timeline = westerly_rule(calm_minutes, short_gap_minutes).apply(wind_of(minutes), period)
  timeline.spans.flat_map(span => List.filled(span.to - span.from, span.state))
}

// Takes a letter for each minute's weather, and returns the first letter of each minute's state.
fn draw(
  letters: Str,
  calm_minutes: CalmMinutes,
  from: Minute = 0,
  short_gap: ShortGapMinutes = 0,
) -> Text {
  minutes = letters.char_list().map(letter => {
    Weather.all.first_where(each => each.letter == letter) else panic("no such weather")
  })

  period = Period { from, to: minutes.size }
  states(minutes, calm_minutes, period, short_gap).map(state => state.name.first_bytes(1)).join("")
}

test "the bridge reopens when the calm period has passed, and not a minute sooner" {
  expect draw(".....GG.....", 3) == "uuuoocccccoo"
  expect draw("..GG..", 0) == "ooccoo"
}

test "a gust during the calm period starts it again" {
  expect draw("G..G.....", 3) == "cccccccoo"
  expect draw("G...G....", 3) == "cccccccco"
}

test "after a gap, the bridge is unknown for a calm period" {
  expect draw("....?....", 2) == "uuoouuuoo"
  expect draw("....~....", 2) == "uuoouuuoo"
}

test "a calm period that's running stays closed into a gap" {
  expect draw("G????...", 2) == "cccuuuuo"
}

test "weather from before the study decides how it starts" {
  expect draw(".G....", 2, from: 3) == "coo"
  expect draw("......", 2, from: 3) == "ooo"
}

test "with no records, nothing is known" {
  expect states([], 0, Period { from: 0, to: 2 }) == [:unknown, :unknown]
}

test "a short gap costs its own minutes, and a longer one a calm period too" {
  expect draw("....??....", 3, short_gap: 2) == "uuuouuoooo"
  expect draw("....???....", 3, short_gap: 2) == "uuuouuuuuuo"
  expect draw("....?.?.?.", 3, short_gap: 1) == "uuuouououo"
}

test "a short gap counts towards the calm period after a gale, and never cuts it short" {
  expect draw("G?.....", 4, short_gap: 2) == "cccccoo"
  expect draw("G.?.?..", 4, short_gap: 2) == "cccccoo"
  expect draw("G...??.", 4, short_gap: 2) == "cccccuo"
}

test "a short gap doesn't end the wait after other unknown wind" {
  expect draw(".?....", 4, short_gap: 1) == "uuuuoo"
  expect draw(".....??.?....", 4, short_gap: 1) == "uuuuouuuuuuoo"
  expect draw(".....~?.....", 4, short_gap: 1) == "uuuuouuuuuoo"
}

test "a short gap opens nothing unless a calm record ends it" {
  expect draw("...?G...", 2, short_gap: 5) == "uuouccco"
  expect draw("...?~...", 2, short_gap: 5) == "uuouuuuo"
}

test "neither the time before the first speed nor a missing direction is a short gap" {
  expect draw("?...", 2, short_gap: 5) == "uuuo"
  expect draw("...~...", 2, short_gap: 5) == "uuouuuo"
}

test "a gap is measured whole, though it starts before the study" {
  expect draw("...??...", 2, from: 4, short_gap: 2) == "uooo"
  expect draw("...???...", 2, from: 5, short_gap: 2) == "uuuo"
}

// An operator who sees every minute's wind, and keeps a countdown.
fn is_closed_by_operator(gales: [Bool], calm_minutes: Int) -> List<Bool> {
  var wait = 0, closed = List<Bool>()
  for is_gale in gales {
    closed.push(is_gale or wait > 0)
    wait = if is_gale { calm_minutes } else { max(wait - 1, 0) }
  }

  closed
}

type ShortCalm = Int where 0 <= it <= 4
type Offset = Int where 0 <= it <= 12

test "a minute is known just when the best and the worst weather in the gaps agree" (
  recorded: List<Weather>,
  calm_minutes: ShortCalm,
  start: Offset,
  length: Offset,
) {
  // Nothing is on record before or after.
  minutes = List.filled(5, Weather.missing) + recorded + List.filled(30, Weather.missing)
  best = is_closed_by_operator(minutes.map(each => each == :gale), calm_minutes)
  worst = is_closed_by_operator(minutes.map(each => each != :light), calm_minutes)
  period = Period { from: start, to: start + length }
  found = states(minutes, calm_minutes, period)
  expect found.size == length
  for index, state in found {
    minute = start + index
    expect state == if best[minute] { :closed } else if worst[minute] { :unknown } else { :open }
  }
}

test "short gaps open just the minutes on record that calm in them would have opened" (
  recorded: List<Weather>,
  calm_minutes: ShortCalm,
  short_gap: Offset,
) {
  minutes = [Weather.missing] + recorded + [Weather.missing]
  runs = minutes.chunks_by(each => each == :missing)
  var filled = List<Weather>()
  for index, run in runs {
    is_short = run[0] == :missing and run.size <= short_gap and 0 < index < runs.size - 1
    if is_short { filled.grow_by(run.size, :light) } else { filled.extend(run) }
  }

  period = Period { from: 0, to: minutes.size }
  before = states(minutes, calm_minutes, period)
  if_calm = states(filled, calm_minutes, period)
  for minute, state in states(minutes, calm_minutes, period, short_gap) {
    expect state == if minutes[minute] == :missing { before[minute] } else { if_calm[minute] }
  }
}

test "the longest closure is in doubt just when a gale in every gap would make a longer one" (
  spells: List<(Weather, ShortCalm)>,
  calm_minutes: ShortCalm,
  short_gap: Offset,
) {
  // No closure is near an end of the study.
  quiet = List.filled(6, Weather.light)
  minutes = quiet + quiet + spells.flat_map(((weather, size)) => List.filled(size, weather)) + quiet
  period = Period { from: quiet.size, to: minutes.size }
  rule = westerly_rule(calm_minutes, short_gap)
  wind = wind_of(minutes)
  bridge = rule.apply(wind, period)

  worst = is_closed_by_operator(minutes.map(each => each != :light), calm_minutes)
  longest_possible = worst.split_where(is_closed => not is_closed).map(run => run.size).max() else 0
  expect marks.longest_may_be_longer(:bridge(rule, wind, period), bridge)
    == bridge.longest_closure().map(longest => longest_possible > longest.minutes())
}

test "a calm period may last forever, and no longer" {
  expect draw("..G..", forever) == "uuccc"
  expect CalmMinutes.of(each(forever + 1, Int.max_value())) is none
}

test "any times that the types accept give a timeline that fills its period" (
  rows: Map<Minute, Weather>,
  record_minutes: wind.RecordMinutes,
  calm_minutes: CalmMinutes,
  short_gap_minutes: ShortGapMinutes,
  ends: (Minute, Minute),
) {
  records = rows.map((at, weather) => weather.record(at))
  period = between(ends)
  rule = Rule { limits: Limits.new(20), calm_minutes, short_gap_minutes }
  tally = rule.apply(Wind.new(records, record_minutes), period).tally(period)
  expect tally.open + tally.closed + tally.unknown == period.minutes()
}
