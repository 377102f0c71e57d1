import ./samples { between }
import ./timeline { Span, State }

test "cancellations that overlap or touch are one stoppage" {
  cancellations: List<Period> = [
    Period { from: 30, to: 40 },
    Period { from: 10, to: 25 },
    Period { from: 20, to: 30 },
  ]
  ferry = FerryLog { kept: Period { from: 5, to: 50 }, cancellations }
  expect ferry.timeline(Period { from: 0, to: 60 }).spans == [
    Span { from: 0, to: 5, state: :unknown },
    Span { from: 5, to: 10, state: :open },
    Span { from: 10, to: 40, state: :closed },
    Span { from: 40, to: 50, state: :open },
    Span { from: 50, to: 60, state: :unknown },
  ]
}

type Small = Int where 0 <= it <= 20

test "each minute agrees with a search of the log" (
  study: (Small, Small),
  kept: (Small, Small),
  cancelled: List<(Small, Small)>,
) {
  period = between(study)
  ferry = FerryLog { kept: between(kept), cancellations: cancelled.map(ends => between(ends)) }
  timeline = ferry.timeline(period)
  for minute in period.from..period.to {
    is_cancelled = ferry.cancellations.any(each => each.from <= minute < each.to)
    is_logged = ferry.kept.from <= minute < ferry.kept.to
    state: State = if not is_logged { :unknown } else if is_cancelled { :closed } else { :open }
    expect timeline.tally(Period { from: minute, to: minute + 1 }).minutes(state) == 1
  }
}
