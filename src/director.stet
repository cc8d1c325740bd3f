// Follows a team along the chain of puzzles, and decides when to help it. This file keeps the
// records of the puzzles and objects, and each part in director/ has one of the jobs that go by
// those.
part director/forecast, director/shortcuts, director/bonuses, director/hints, proofs/director

import ./chain { Chain, links_follow_plans, times }
import ./events { Event, Hint, Object, Puzzle }
import ./history { has_come_to, has_ended, is_needed, is_ready, keeps_rules, rules_are_kept }
import ./history { was_finished, was_offered, was_removed }
import ./room { Settings }

pub type Status = held_back | in_play | solved | skipped

// An object is hidden until the puzzle that gives it is finished.
pub type Whereabouts = hidden | in_hand | removed

type Progress {
  status: Status,
  // How many entries in the puzzle's `follows` are unfinished.
  blockers: Int,
  // When the last of those was finished, or when the puzzle was offered.
  opened_at: Duration = 0s,
  hints_given: Int = 0,
}

internal type Director {
  internal readonly chain: Frozen<Chain>,
  // These two have an entry for each puzzle, and depend on the design alone.
  internal readonly is_vital: List<Bool>,
  is_free_to_skip: List<Bool>,
  progress: List<Progress>,
  internal readonly objects: List<Whereabouts>,
  required_left: Int,
  internal readonly is_won: Bool = false,
  last_hint_at: Duration = 0s,
  forecast: Forecast,
}
  claim @progress.size == @chain.links.size and @objects.size == @chain.items.size
  claim @forecast.outlooks.size == @chain.links.size
  claim @is_vital.size == @chain.links.size and @is_free_to_skip.size == @chain.links.size
  claim every puzzle, is_marked in @is_vital {
    if @chain.is_vital(puzzle) { is_marked }
  }

  // The running counts are right.
  claim every puzzle, link in @chain.links {
    @progress[puzzle].blockers == count_unfinished(link.follows, @progress)
      and 0 <= @progress[puzzle].hints_given <= link.plan.hints.size
  }
  claim @required_left == count_required(@chain, @progress)
  claim if @is_won { @required_left == 0 }

  // No object is ever removed while a required puzzle that's unsolved needs it.
  claim every puzzle, link in @chain.links {
    if link.plan.role is :required and @progress[puzzle].status is not :solved {
      every object in link.plan.needs { @objects.get(object.index) != some(:removed) }
    }
  }

  // A required puzzle is never skipped or held back.
  claim every puzzle, link in @chain.links {
    if link.plan.role is :required { @progress[puzzle].status is :in_play | :solved }
  }
  claim every puzzle, link in @chain.links {
    if @progress[puzzle].status is :held_back { link.plan.role is :bonus(_) }
  }

internal fn Director.new(chain: Frozen<Chain>) -> Director {
  claim identical(result.chain, chain) and result.agrees_with([])
  claim never panics

  progress = chain.links.map(link => Progress {
    status: if link.plan.role is :bonus(_) { :held_back } else { :in_play },
    blockers: link.follows.size,
  })

  is_vital = chain.find_vital()
  is_free_to_skip = chain.find_free_to_skip(is_vital)
  Director {
    chain,
    is_vital,
    is_free_to_skip,
    progress,
    objects: chain.items.map(item => match item.source {
      none => Whereabouts.in_hand
      some(_) => :hidden
    }),
    required_left: chain.links.count(link => link.plan.role is :required),
    forecast: Forecast { outlooks: List.filled(chain.links.size, Outlook {}) },
  }
}

internal fn Director.status(self, puzzle: Int) -> Status { @progress[puzzle].status }

internal fn Director.is_finished(self, puzzle: Int) -> Bool {
  @status(puzzle) is :solved | :skipped
}

// Whether the team has come to a puzzle, and not yet finished it.
internal fn Director.is_open(self, puzzle: Int) -> Bool {
  @status(puzzle) is :in_play and @progress[puzzle].blockers == 0
}

// Whether the team can work on a puzzle.
internal fn Director.is_ready(self, puzzle: Int) -> Bool {
  @is_open(puzzle) and @has_objects_for(puzzle)
}

fn Director.has_objects_for(self, puzzle: Int) -> Bool {
  proved require 0 <= puzzle < @chain.links.size
  claim never panics

  @chain.links[puzzle].plan.needs.all(object => @objects[object.index] is :in_hand)
}

// Returns false if the puzzle was already finished.
internal fn Director.solve(edit self, puzzle: Puzzle, now: Duration) -> Bool {
  proved require puzzle.index < @chain.links.size
  claim result == not (old self).is_finished(puzzle.index)
  claim if result {
    @has_moved_on(old self, puzzle.index, :solved)
  } else {
    identical(self, old self)
  }

  claim never panics

  if @is_finished(puzzle.index) { return false }
  @finish(puzzle.index, :solved, now)
  true
}

fn Director.finish(edit self, puzzle: Int, status: Status, now: Duration) {
  proved require 0 <= puzzle < @chain.links.size and not @is_finished(puzzle)
  proved require status is :solved
    or (status is :skipped and @chain.links[puzzle].plan.role is not :required)
  claim @has_moved_on(old self, puzzle, status)
  claim never panics

  @progress[puzzle].status = status
  link = @chain.links[puzzle]
  for object in link.plan.gives {
    invariant @objects.size == old @objects.size
    invariant every at, place in @objects {
      (place is :removed) == ((old @objects)[at] is :removed)
    }

    if @objects[object.index] is :hidden { @objects[object.index] = :in_hand }
  }

  for done, next in link.leads_to {
    invariant @progress.size == old @progress.size
    invariant every at, progress in @progress {
      progress.blockers == (old @progress)[at].blockers - times(link.leads_to[..done], at)
        and progress.status == (if at == puzzle { status } else { (old @progress)[at].status })
        and progress.hints_given == (old @progress)[at].hints_given
    }

    @progress[next].blockers -= 1
    @progress[next].opened_at = now
  }

  prove every at, other in @chain.links {
    @progress[at].blockers == count_unfinished(other.follows, @progress)
  } by {
    one_less_unfinished(other.follows, old @progress, @progress, puzzle)
  }

  prove count_required(@chain, @progress)
      == old @required_left - Int(link.plan.role is :required) by {
    count_differs_at(
      range_list(0, @chain.links.size),
      puzzle,
      other => is_owed(@chain, old @progress, other),
      other => is_owed(@chain, @progress, other),
    )
  }

  if link.plan.role is :required {
    @required_left -= 1
    @is_won = @required_left == 0
  }
}

spec fn count_unfinished(puzzles: [u32], progress: [Progress]) -> Int {
  puzzles.count(puzzle => is_unfinished(progress, puzzle))
}

spec fn count_required(chain: Chain, progress: [Progress]) -> Int {
  range_list(0, chain.links.size).count(puzzle => is_owed(chain, progress, puzzle))
}

spec fn is_owed(chain: Chain, progress: [Progress], puzzle: Int) -> Bool {
  chain.links.get(puzzle)?.plan.role is some(:required) and is_unfinished(progress, puzzle)
}

spec fn is_unfinished(progress: [Progress], puzzle: Int) -> Bool {
  progress.get(puzzle)?.status is some(:held_back | :in_play)
}

// Whether one puzzle has a new status, and nothing else that events report has changed.
internal spec fn Director.has_moved_on(
  self,
  earlier: Director,
  puzzle: Int,
  status: Status,
) -> Bool {
  identical(@chain, earlier.chain)
    and 0 <= puzzle < @progress.size
    and @forecast.outlooks == earlier.forecast.outlooks
    and (every at, progress in @progress {
      progress.status == if at == puzzle { status } else { earlier.progress[at].status }
    })
    and every at, place in @objects { (place is :removed) == (earlier.objects[at] is :removed) }
}

internal spec fn Director.status_of(self, puzzle: Int) -> Status? { @progress.get(puzzle)?.status }

// Whether the director's records say what a game's events do.
internal spec fn Director.agrees_with(self, events: [Event]) -> Bool {
  (every puzzle, link in @chain.links {
    (@status_of(puzzle) is some(:solved | :skipped)) == was_finished(events, puzzle)
      and if link.plan.role is :bonus(_) and @status_of(puzzle) is some(:in_play) {
        was_offered(events, puzzle)
      }
  }) and every object, place in @objects { (place is :removed) == was_removed(events, object) }
}
