// Which puzzle gets a hint, and when.
part of director

// Gives the next hint for the most urgent puzzle that's due one. If the team has asked, they all
// are. `values` has the value of every signal.
internal fn Director.give_hint(
  edit self,
  values: [u8],
  now: Duration,
  settings: Settings,
  was_asked: Bool,
) -> Hint? {
  proved require every link in @chain.links {
    every clue in link.plan.clues { clue.signal < values.size }
  }

  claim every puzzle in 0..@chain.links.size { @status(puzzle) == (old self).status(puzzle) }
  claim never panics

  claim if result is some(hint) { (old self).is_fair_to_hint(hint.puzzle.index, values) }

  // It's the puzzle's next hint, and one that the designer wrote.
  claim if result is some(hint) {
    hint.number == (old @progress)[hint.puzzle.index].hints_given + 1
      and hint.number <= @chain.links[hint.puzzle.index].plan.hints.size
  }

  // A team that asks is only refused if there's nothing that it could fairly be told.
  claim if was_asked and result is none {
    every puzzle, progress in @progress {
      not @is_fair_to_hint(puzzle, values)
        or progress.hints_given >= @chain.links[puzzle].plan.hints.size
    }
  }

  var best: Int? = none
  for puzzle in 0..@progress.size {
    if not @can_hint(puzzle, values) { continue }
    if not was_asked and not @is_hint_due(puzzle, now, settings) { continue }
    if best is some(other) and not @is_more_urgent(puzzle, other) { continue }
    best = puzzle
  }

  puzzle = try best
  @last_hint_at = now
  @progress[puzzle].hints_given += 1
  Hint { puzzle: Puzzle { index: u32(puzzle) }, number: @progress[puzzle].hints_given }
}

fn Director.can_hint(self, puzzle: Int, values: [u8]) -> Bool {
  plan = @chain.links[puzzle].plan
  @is_open(puzzle)
    and @progress[puzzle].hints_given < plan.hints.size
    and @has_objects_for(puzzle)
    and plan.clues.all(clue => clue.accepts(values[clue.signal]))
}

fn Director.is_hint_due(self, puzzle: Int, now: Duration, settings: Settings) -> Bool {
  opened_at = @progress[puzzle].opened_at
  is_overdue = now - opened_at >= @chain.links[puzzle].plan.takes
  now - max(opened_at, @last_hint_at) >= settings.hint_gap
    and (is_overdue or @is_late(puzzle, now, settings))
}

fn Director.is_more_urgent(self, puzzle: Int, other: Int) -> Bool {
  (@is_on_way_out(puzzle), @forecast.outlooks[puzzle].chain_estimate)
    > (@is_on_way_out(other), @forecast.outlooks[other].chain_estimate)
}

// The rule for hints, written without the code's helpers.
internal spec fn Director.is_fair_to_hint(self, puzzle: Int, values: [u8]) -> Bool {
  progress = @progress.get(puzzle) else return false
  link = @chain.links.get(puzzle) else return false
  progress.status is :in_play
    and progress.blockers == 0
    and (every object in link.plan.needs { @objects.get(object.index) == some(:in_hand) })
    and every clue in link.plan.clues {
      values.get(clue.signal) is some(value)
        and if clue.is_negated {
          value < clue.low or value > clue.high
        } else {
          clue.low <= value <= clue.high
        }
    }
}

// A hint that's fair by the director's records is fair by the events and the designer's plans.
internal proof fn fair_hint_is_ready(
  director: Director,
  events: [Event],
  puzzle: Int,
  values: [u8],
) {
  require director.agrees_with(events), director.is_fair_to_hint(puzzle, values)
  claim is_ready(director.chain, events, puzzle)
  claim every clue in director.chain.links[puzzle].plan.clues { clue.holds(values) }
}
