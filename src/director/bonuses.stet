// When a bonus is offered. It's withdrawn by its shortcut, so that's in shortcuts.stet.
part of director

// Puts the first bonus that the team can reach and has time for in play. The caller then moves the
// props.
internal fn Director.offer_bonus(edit self, now: Duration, settings: Settings) -> Puzzle? {
  proved require @knows_total_time()
  proved require now >= 0s and settings.bonus_margin > 0s
  claim match result {
    some(puzzle) => @has_moved_on(old self, puzzle.index, :in_play)
      and (old self).status(puzzle.index) is :held_back
    none => identical(self, old self)
  }

  claim if result is some(puzzle) { (old self).has_time_for(puzzle.index, now, settings) }
  claim never panics

  // The director can't see what the team is working on, so no puzzle is taken to be partly done.
  spare = settings.time_limit - now - @forecast.total_usual_time - settings.bonus_margin
  for puzzle, link in @chain.links {
    if @status(puzzle) is not :held_back or @progress[puzzle].blockers > 0 { continue }
    if link.plan.takes > spare or not @has_objects_for(puzzle) { continue }
    @progress[puzzle].status = :in_play
    @progress[puzzle].opened_at = now
    return Puzzle { index: u32(puzzle) }
  }

  none
}

// The rule for offers, written without the forecast. Whichever chain to the exit is the longest, it
// fits beside the bonus, the side puzzles and the margin, with every puzzle at its usual time.
spec fn Director.has_time_for(self, bonus: Int, now: Duration, settings: Settings) -> Bool {
  every route: List<Int> {
    if is_route(@chain, @progress, route) {
      usual_time(@chain, bonus)
          + route_time(@chain, route)
          + side_time_from(@chain, @progress, 0)
          + settings.bonus_margin.micros()
        <= settings.time_limit.micros() - now.micros()
    }
  }
}

// Whether these puzzles are on the way out, and each waits for the one before it.
spec fn is_route(chain: Chain, progress: [Progress], route: [Int]) -> Bool {
  (every puzzle in route { is_awaited(chain, progress, puzzle) }) and every at in 1..route.size {
    any next in chain.links[route[at - 1]].leads_to { next == route[at] }
  }
}

// Whether the exit is waiting for a puzzle.
spec fn is_awaited(chain: Chain, progress: [Progress], puzzle: Int) -> Bool {
  claim if result { 0 <= puzzle < chain.links.size }
  decreases chain.links.size - puzzle

  link = chain.links.get(puzzle) else return false
  is_unfinished(progress, puzzle)
    and (link.plan.role is :required
      or any next in link.leads_to { is_awaited(chain, progress, next) })
}

// These three are in microseconds, since a sum of Durations is clamped.
spec fn usual_time(chain: Chain, puzzle: Int) -> Int {
  (chain.links.get(puzzle)?.plan.takes else 0s).micros()
}

spec fn route_time(chain: Chain, route: [Int]) -> Int {
  route.sum(puzzle => usual_time(chain, puzzle))
}

// The time for the side puzzles that are in play, from one puzzle on.
spec fn side_time_from(chain: Chain, progress: [Progress], puzzle: Int) -> Int {
  claim result >= 0
  decreases progress.size - puzzle

  status = progress.get(puzzle)?.status else return 0
  is_side = status is :in_play and not is_awaited(chain, progress, puzzle)
  side_time_from(chain, progress, puzzle + 1) + if is_side { usual_time(chain, puzzle) } else { 0 }
}
