// Follows a team along the chain of puzzles, and decides when to help it.
import ./chain { Chain }
import ./events { Hint, Puzzle }
import ./room { Settings }

pub type Status = in_play | solved

// An object is hidden until the puzzle that gives it is finished.
pub type Whereabouts = hidden | in_hand

type Progress {
  status: Status,
  // How many entries in the puzzle's `follows` are unfinished.
  blockers: Int,
  // When the last of those was finished.
  opened_at: Duration = 0s,
  hints_given: Int = 0,
}

internal type Director {
  chain: Frozen<Chain>,
  progress: List<Progress>,
  internal readonly objects: List<Whereabouts>,
  required_left: Int,
  last_hint_at: Duration = 0s,
  // As of the last survey, the time for the longest chain that starts with each puzzle.
  chain_times: List<Duration>,
}

internal fn Director.new(chain: Frozen<Chain>) -> Director {
  Director {
    chain,
    progress: chain.links.map(link => Progress { status: :in_play, blockers: link.follows.size }),
    objects: chain.items.map(item => match item.source {
      none => Whereabouts.in_hand
      some(_) => :hidden
    }),
    required_left: chain.links.size,
    chain_times: List.filled(chain.links.size, 0s),
  }
}

internal fn Director.status(self, puzzle: Int) -> Status { @progress[puzzle].status }

internal fn Director.is_finished(self, puzzle: Int) -> Bool { @status(puzzle) is :solved }

internal fn Director.is_won(self) -> Bool { @required_left == 0 }

// Whether the team has come to a puzzle, and not yet finished it.
fn Director.is_open(self, puzzle: Int) -> Bool {
  @status(puzzle) is :in_play and @progress[puzzle].blockers == 0
}

fn Director.has_objects_for(self, puzzle: Int) -> Bool {
  @chain.links[puzzle].plan.needs.all(object => @objects[object.index] is :in_hand)
}

// Returns false if the puzzle was already finished.
internal fn Director.solve(edit self, puzzle: Puzzle, now: Duration) -> Bool {
  if @is_finished(puzzle.index) { return false }
  @finish(puzzle.index, :solved, now)
  @required_left -= 1
  true
}

fn Director.finish(edit self, puzzle: Int, status: Status, now: Duration) {
  @progress[puzzle].status = status
  link = @chain.links[puzzle]
  for object in link.plan.gives {
    if @objects[object.index] is :hidden { @objects[object.index] = :in_hand }
  }

  for next in link.leads_to {
    @progress[next].blockers -= 1
    @progress[next].opened_at = now
  }
}

// Works out how long each remaining chain will take, supposing that the team splits up where the
// chain forks. The decisions below rely on this having just been called.
internal fn Director.survey(edit self, now: Duration) {
  for puzzle, link in reverse @chain.links {
    var longest = 0s
    for next in link.leads_to { longest = max(longest, @chain_times[next]) }
    @chain_times[puzzle] = if @is_finished(puzzle) { 0s } else { @work_left(puzzle, now) + longest }
  }
}

// A team that has overrun on a puzzle isn't about to finish it, so a quarter always remains.
fn Director.work_left(self, puzzle: Int, now: Duration) -> Duration {
  takes = @chain.links[puzzle].plan.takes
  if @is_open(puzzle) { max(takes - (now - @progress[puzzle].opened_at), takes / 4) } else { takes }
}

fn Director.is_late(self, puzzle: Int, now: Duration, settings: Settings) -> Bool {
  @chain_times[puzzle] > settings.time_limit - now
}

// Gives the next hint for the most urgent puzzle that's due one. If the team has asked, they all
// are. `values` has the value of every signal.
internal fn Director.give_hint(
  edit self,
  values: [u8],
  now: Duration,
  settings: Settings,
  was_asked: Bool,
) -> Hint? {
  var best: Int? = none
  for puzzle in 0..@progress.size {
    if not @can_hint(puzzle, values) { continue }
    if not was_asked and not @is_hint_due(puzzle, now, settings) { continue }
    if best is some(other) and not @is_more_urgent(puzzle, other) { continue }
    best = puzzle
  }

  puzzle = try best
  @last_hint_at = now
  @progress[puzzle].hints_given += 1
  Hint { puzzle: Puzzle { index: u32(puzzle) }, number: @progress[puzzle].hints_given }
}

fn Director.can_hint(self, puzzle: Int, values: [u8]) -> Bool {
  plan = @chain.links[puzzle].plan
  @is_open(puzzle)
    and @progress[puzzle].hints_given < plan.hints.size
    and @has_objects_for(puzzle)
    and plan.clues.all(clue => clue.accepts(values[clue.signal]))
}

fn Director.is_hint_due(self, puzzle: Int, now: Duration, settings: Settings) -> Bool {
  opened_at = @progress[puzzle].opened_at
  is_overdue = now - opened_at >= @chain.links[puzzle].plan.takes
  now - max(opened_at, @last_hint_at) >= settings.hint_gap
    and (is_overdue or @is_late(puzzle, now, settings))
}

fn Director.is_more_urgent(self, puzzle: Int, other: Int) -> Bool {
  @chain_times[puzzle] > @chain_times[other]
}
