// Why the director's counts and forecasts can be trusted.
part of director

proof fn one_less_unfinished(puzzles: [u32], before: [Progress], after: [Progress], puzzle: Int) {
  require is_unfinished(before, puzzle), not is_unfinished(after, puzzle)
  require every other in puzzles {
    other == puzzle or is_unfinished(before, other) == is_unfinished(after, other)
  }

  claim count_unfinished(puzzles, after)
    == count_unfinished(puzzles, before) - times(puzzles, puzzle)
}

proof fn forecast_finds_needed(director: Director, events: [Event], puzzle: Int) {
  require director.has_safe_forecast(), 0 <= puzzle < director.chain.links.size
  require every other in 0..director.chain.links.size {
    if director.is_finished(other) { was_finished(events, other) }
  }

  claim if is_needed(director.chain, events, puzzle) { director.is_on_way_out(puzzle) }
  decreases director.chain.links.size - puzzle

  prove every later in puzzle + 1..director.chain.links.size {
    if director.chain.puts_before(puzzle, later) and is_needed(director.chain, events, later) {
      director.is_finished(puzzle) or director.forecast.outlooks[puzzle].feeds_exit
    }
  } by {
    forecast_finds_needed(director, events, later)
    links_follow_plans(director.chain, puzzle, later)
  }
}

// Whether a time is at least so many microseconds, or has been clamped at the longest that there
// is.
spec fn covers(time: Duration, micros: Int) -> Bool { time.micros() >= min(micros, 1 << 60) }

internal spec fn Director.knows_total_time(self) -> Bool {
  opaque
  every route: List<Int> {
    if is_route(@chain, @progress, route) {
      covers(
        @forecast.total_usual_time,
        route_time(@chain, route) + side_time_from(@chain, @progress, 0),
      )
    }
  }
}

// A puzzle on the way out has time for itself, and then for any that comes next.
spec fn is_timed_at(
  chain: Chain,
  progress: [Progress],
  outlooks: [Outlook],
  puzzle: Int,
  longest: Duration,
) -> Bool {
  if not is_awaited(chain, progress, puzzle) { return true }
  time = outlooks.get(puzzle)?.chain_usual_time else return false
  time <= longest
    and covers(time, usual_time(chain, puzzle))
    and every next in chain.links[puzzle].leads_to {
      if is_awaited(chain, progress, next) {
        outlooks.get(next) is some(after)
          and covers(time, usual_time(chain, puzzle) + after.chain_usual_time.micros())
      }
    }
}

proof fn route_is_timed(
  chain: Chain,
  progress: [Progress],
  outlooks: [Outlook],
  longest: Duration,
  route: [Int],
) {
  require is_route(chain, progress, route), outlooks.size == chain.links.size
  require every puzzle in 0..chain.links.size {
    is_timed_at(chain, progress, outlooks, puzzle, longest)
  }

  claim if route.first() is some(first) {
    covers(outlooks[first].chain_usual_time, route_time(chain, route))
  }

  if route.size > 1 {
    route_is_timed(chain, progress, outlooks, longest, route[1..])
  }
}

// Each shortcut leaves fewer of these, so a review comes to an end.
internal spec fn Director.unfinished_from(self, puzzle: Int) -> Int {
  claim result >= 0
  decreases @progress.size - puzzle

  if not 0 <= puzzle < @progress.size { return 0 }
  Int(is_unfinished(@progress, puzzle)) + @unfinished_from(puzzle + 1)
}

internal proof fn fewer_are_unfinished(
  earlier: Director,
  director: Director,
  skipped: Int,
  from: Int,
) {
  require identical(earlier.chain, director.chain),
    0 <= from,
    0 <= skipped < director.chain.links.size
  require not earlier.is_finished(skipped), director.is_finished(skipped)
  require every puzzle in 0..director.chain.links.size {
    if earlier.is_finished(puzzle) { director.is_finished(puzzle) }
  }

  claim director.unfinished_from(from) + Int(from <= skipped) <= earlier.unfinished_from(from)
  decreases director.chain.links.size - from

  if from < director.chain.links.size { fewer_are_unfinished(earlier, director, skipped, from + 1) }
}
