// How long the team will take over the puzzles that remain.
//
// A forecast times the unfinished puzzles in three ways:
// - A *usual time* is the designer's `takes`, however long the team has had the puzzle. Offers go
//   by these.
// - An *estimate* counts down once the team has come to the puzzle. Hints and withdrawals go by
//   these.
// - An *estimate with skips* also leaves out the puzzles that the team hasn't come to and that are
//   free to skip. An optional puzzle's shortcut goes by these.
part of director

// How long one puzzle will take. A chain is the longest from that puzzle to the exit, or the puzzle
// alone if it's a side puzzle.
type Outlook {
  // Whether an unfinished required puzzle waits for this one, directly or through unfinished ones.
  feeds_exit: Bool = false,
  own_estimate: Duration = 0s,
  chain_estimate: Duration = 0s,
  chain_usual_time: Duration = 0s,
  // This leaves out the puzzle itself.
  later_estimate_with_skips: Duration = 0s,
}

type Forecast {
  // One for each puzzle. That of a finished one is out of date.
  outlooks: List<Outlook>,
  // These two are for the longest chain on the way out.
  exit_estimate: Duration = 0s,
  exit_estimate_with_skips: Duration = 0s,
  // This is for that chain and all of the side puzzles that are in play.
  total_usual_time: Duration = 0s,
}

// Works out how long each remaining chain will take, supposing that the team splits up where the
// chain forks. Every decision goes by the last forecast.
internal fn Director.update_forecast(edit self, now: Duration) {
  claim @has_safe_forecast() and @knows_total_time()
  claim never panics

  @forecast.exit_estimate = 0s
  @forecast.exit_estimate_with_skips = 0s
  var exit_usual_time = 0s, side_usual_time = 0s
  for puzzle, link in reverse @chain.links {
    // A puzzle only leads to later ones, and those are done.
    invariant every later in puzzle..@chain.links.size { @has_safe_forecast_at(later) }
    invariant every later in puzzle..@chain.links.size {
      @is_on_way_out(later) == is_awaited(@chain, @progress, later)
        and is_timed_at(@chain, @progress, @forecast.outlooks, later, exit_usual_time)
    }

    invariant exit_usual_time >= 0s and side_usual_time >= 0s
    invariant covers(side_usual_time, side_time_from(@chain, @progress, puzzle))

    if @is_finished(puzzle) { continue }
    var outlook = Outlook {}
    for done, next in link.leads_to {
      invariant outlook.feeds_exit
        or every later in link.leads_to[..done] { not @is_on_way_out(later) }
      invariant if outlook.feeds_exit {
        any later in link.leads_to { @is_on_way_out(later) }
      }

      invariant outlook.chain_usual_time >= 0s and every later in link.leads_to[..done] {
        if @is_on_way_out(later) {
          @forecast.outlooks[later].chain_usual_time <= outlook.chain_usual_time
        }
      }

      if not @is_on_way_out(next) { continue }
      after = @forecast.outlooks[next]
      outlook = Outlook {
        feeds_exit: true,
        chain_estimate: max(outlook.chain_estimate, after.chain_estimate),
        chain_usual_time: max(outlook.chain_usual_time, after.chain_usual_time),
        later_estimate_with_skips: max(
          outlook.later_estimate_with_skips,
          @estimate_with_skips(next),
        ),
      }
    }

    outlook.own_estimate = @own_estimate(puzzle, now)
    outlook.chain_estimate += outlook.own_estimate
    outlook.chain_usual_time += link.plan.takes
    @forecast.outlooks[puzzle] = outlook
    if @is_on_way_out(puzzle) {
      @forecast.exit_estimate = max(@forecast.exit_estimate, outlook.chain_estimate)
      @forecast.exit_estimate_with_skips =
        max(@forecast.exit_estimate_with_skips, @estimate_with_skips(puzzle))
      exit_usual_time = max(exit_usual_time, outlook.chain_usual_time)
    } else if @status(puzzle) is :in_play {
      side_usual_time += link.plan.takes
    }
  }

  @forecast.total_usual_time = exit_usual_time + side_usual_time
  prove every route: List<Int> {
    if is_route(@chain, @progress, route) { covers(exit_usual_time, route_time(@chain, route)) }
  } by {
    route_is_timed(@chain, @progress, @forecast.outlooks, exit_usual_time, route)
  }
}

// A puzzle's usual time counts down from when the team comes to it, but stops at a quarter. That
// applies once three quarters have passed, so even a team that's on pace can seem to be late.
fn Director.own_estimate(self, puzzle: Int, now: Duration) -> Duration {
  takes = @chain.links[puzzle].plan.takes
  if @is_open(puzzle) { max(takes - (now - @progress[puzzle].opened_at), takes / 4) } else { takes }
}

// A puzzle's `chain_estimate`, with no time for one that's free to skip until the team comes to it.
// The forecast doesn't store this, since one skip can bring the team to the next puzzle.
fn Director.estimate_with_skips(self, puzzle: Int) -> Duration {
  outlook = @forecast.outlooks[puzzle]
  is_counted = @is_open(puzzle) or not @is_free_to_skip[puzzle]
  outlook.later_estimate_with_skips + if is_counted { outlook.own_estimate } else { 0s }
}

// A side puzzle draws the team away from the way out, so its time is added to that.
fn Director.is_late(self, puzzle: Int, now: Duration, settings: Settings) -> Bool {
  delayed = if @is_on_way_out(puzzle) { 0s } else { @forecast.exit_estimate }
  @forecast.outlooks[puzzle].chain_estimate + delayed > settings.time_limit - now
}

// Whether the team can't get out without finishing a puzzle. Any other is a side puzzle.
internal fn Director.is_on_way_out(self, puzzle: Int) -> Bool {
  not @is_finished(puzzle)
    and (@chain.links[puzzle].plan.role is :required or @forecast.outlooks[puzzle].feeds_exit)
}

// A forecast's `feeds_exit` may go stale as puzzles are finished, but only on the safe side.
internal spec fn Director.has_safe_forecast(self) -> Bool {
  every puzzle in 0..@chain.links.size { @has_safe_forecast_at(puzzle) }
}

spec fn Director.has_safe_forecast_at(self, puzzle: Int) -> Bool {
  link = @chain.links.get(puzzle) else return false
  @is_finished(puzzle)
    or @forecast.outlooks[puzzle].feeds_exit
    or every next in link.leads_to { not @is_on_way_out(next) }
}
