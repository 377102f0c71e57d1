import ./limits { Sector }
import ./period { Minute, forever }
import ./wind { Record }

// One minute's weather, where the limit is 20 m/s from the west and 25 m/s from elsewhere.
table Weather  | letter: Char {
  light        | '.'
  gale         | 'G'
  missing      | '?'
  // 22 m/s with no direction, which may or may not be too much.
  no_direction | '~'
}

fn Weather.record(self, at: Minute) -> Record {
  match self {
    :light => Record { at, speed: 5, direction: 270 }
    :gale => Record { at, speed: 22, direction: 270 }
    :missing => Record { at, speed: none, direction: none }
    :no_direction => Record { at, speed: 22, direction: none }
  }
}

fn states(minutes: [Weather], calm_minutes: CalmMinutes, period: Period) -> List<State> {
  records = List<Record>.filled_by(minutes.size, at => minutes[at].record(at))
  limits = Limits.new(25, [Sector { from: 225, to: 315, limit: 20 }])
  timeline = Rule { limits, calm_minutes }.apply(Wind.new(records, 1), period)
  timeline.spans.flat_map(span => List.filled(span.to - span.from, span.state))
}

// Takes a letter for each minute's weather, and returns the first letter of each minute's state.
fn draw(letters: Str, calm_minutes: CalmMinutes, from: Minute = 0) -> Text {
  minutes = letters.char_list().map(letter => {
    Weather.all.first_where(each => each.letter == letter) else panic("no such weather")
  })

  period = Period { from, to: minutes.size }
  states(minutes, calm_minutes, period).map(state => state.name.first_bytes(1)).join("")
}

test "the bridge reopens when the calm period has passed, and not a minute sooner" {
  expect draw(".....GG.....", 3) == "uuuoocccccoo"
  expect draw("..GG..", 0) == "ooccoo"
}

test "a gust during the calm period starts it again" {
  expect draw("G..G.....", 3) == "cccccccoo"
  expect draw("G...G....", 3) == "cccccccco"
}

test "after a gap, the bridge is unknown for a calm period" {
  expect draw("....?....", 2) == "uuoouuuoo"
  expect draw("....~....", 2) == "uuoouuuoo"
}

test "a calm period that's running stays closed into a gap" {
  expect draw("G????...", 2) == "cccuuuuo"
}

test "weather from before the study decides how it starts" {
  expect draw(".G....", 2, from: 3) == "coo"
  expect draw("......", 2, from: 3) == "ooo"
}

test "with no records, nothing is known" {
  expect states([], 0, Period { from: 0, to: 2 }) == [:unknown, :unknown]
}

// An operator who sees every minute's wind, and keeps a countdown.
fn is_closed_by_operator(gales: [Bool], calm_minutes: Int) -> List<Bool> {
  var wait = 0, closed = List<Bool>()
  for is_gale in gales {
    closed.push(is_gale or wait > 0)
    wait = if is_gale { calm_minutes } else { max(wait - 1, 0) }
  }

  closed
}

type ShortCalm = Int where 0 <= it <= 4
type Offset = Int where 0 <= it <= 12

test "a minute is known just when the best and the worst weather in the gaps agree" (
  recorded: List<Weather>,
  calm_minutes: ShortCalm,
  start: Offset,
  length: Offset,
) {
  // Nothing is on record before or after.
  minutes = List.filled(5, Weather.missing) + recorded + List.filled(30, Weather.missing)
  best = is_closed_by_operator(minutes.map(each => each == :gale), calm_minutes)
  worst = is_closed_by_operator(minutes.map(each => each != :light), calm_minutes)
  period = Period { from: start, to: start + length }
  found = states(minutes, calm_minutes, period)
  expect found.size == length
  for index, state in found {
    minute = start + index
    expect state == if best[minute] { :closed } else if worst[minute] { :unknown } else { :open }
  }
}

test "a calm period may last forever, and no longer" {
  expect draw("..G..", forever) == "uuccc"
  expect CalmMinutes.of(each(forever + 1, Int.max_value())) is none
}

test "any times that the types accept give a timeline that fills its period" (
  rows: Map<Minute, Weather>,
  record_minutes: wind.RecordMinutes,
  calm_minutes: CalmMinutes,
  ends: (Minute, Minute),
) {
  records = rows.map((at, weather) => weather.record(at))
  period = Period { from: min(ends.0, ends.1), to: max(ends.0, ends.1) }
  rule = Rule { limits: Limits.new(20), calm_minutes }
  tally = rule.apply(Wind.new(records, record_minutes), period).tally(period)
  expect tally.open + tally.closed + tally.unknown == period.minutes()
}
