// Follows a team along the chain of puzzles, and decides when to help it.
import ./chain { Chain }
import ./events { Event, Hint, Object, Puzzle }
import ./room { Settings }

pub type Status = held_back | in_play | solved | skipped

// An object is hidden until the puzzle that gives it is finished.
pub type Whereabouts = hidden | in_hand | removed

type Progress {
  status: Status,
  // How many entries in the puzzle's `follows` are unfinished.
  blockers: Int,
  // When the last of those was finished, or when the puzzle was offered.
  opened_at: Duration = 0s,
  hints_given: Int = 0,
}

type Outlook {
  // Whether an unfinished required puzzle waits for this one, directly or through unfinished ones.
  feeds_exit: Bool = false,
  // The time for this puzzle, and for the longest chain from it to the exit if it has one.
  time: Duration = 0s,
}

internal type Director {
  internal readonly chain: Frozen<Chain>,
  progress: List<Progress>,
  internal readonly objects: List<Whereabouts>,
  required_left: Int,
  internal readonly is_won: Bool = false,
  last_hint_at: Duration = 0s,
  // These are as of the last survey.
  outlooks: List<Outlook>,
  time_to_exit: Duration = 0s,
  side_work: Duration = 0s,
}
  claim @progress.size == @chain.links.size and @objects.size == @chain.items.size

  // No object is ever removed while a required puzzle that's unsolved needs it.
  claim every puzzle, link in @chain.links {
    if link.plan.role is :required and @progress[puzzle].status is not :solved {
      every object in link.plan.needs { @objects.get(object.index) != some(:removed) }
    }
  }

  // A required puzzle is never skipped or held back.
  claim every puzzle, link in @chain.links {
    if link.plan.role is :required { @progress[puzzle].status is :in_play | :solved }
  }

internal fn Director.new(chain: Frozen<Chain>) -> Director {
  Director {
    chain,
    progress: chain.links.map(link => Progress {
      status: if link.plan.role is :bonus(_) { :held_back } else { :in_play },
      blockers: link.follows.size,
    }),
    objects: chain.items.map(item => match item.source {
      none => Whereabouts.in_hand
      some(_) => :hidden
    }),
    required_left: chain.links.count(link => link.plan.role is :required),
    outlooks: List.filled(chain.links.size, Outlook {}),
  }
}

internal fn Director.status(self, puzzle: Int) -> Status { @progress[puzzle].status }

internal fn Director.is_finished(self, puzzle: Int) -> Bool {
  @status(puzzle) is :solved | :skipped
}

// Whether the team can't get out without finishing a puzzle. Any other is a side puzzle.
fn Director.is_on_way_out(self, puzzle: Int) -> Bool {
  not @is_finished(puzzle)
    and (@chain.links[puzzle].plan.role is :required or @outlooks[puzzle].feeds_exit)
}

// Whether the team has come to a puzzle, and not yet finished it.
fn Director.is_open(self, puzzle: Int) -> Bool {
  @status(puzzle) is :in_play and @progress[puzzle].blockers == 0
}

fn Director.has_objects_for(self, puzzle: Int) -> Bool {
  @chain.links[puzzle].plan.needs.all(object => @objects[object.index] is :in_hand)
}

// Returns false if the puzzle was already finished.
internal fn Director.solve(edit self, puzzle: Puzzle, now: Duration) -> Bool {
  if @is_finished(puzzle.index) { return false }
  @finish(puzzle.index, :solved, now)
  if @chain.links[puzzle.index].plan.role is :required {
    @required_left -= 1
    @is_won = @required_left == 0
  }

  true
}

fn Director.finish(edit self, puzzle: Int, status: Status, now: Duration) {
  proved require 0 <= puzzle < @chain.links.size
  proved require status is :solved
    or (status is :skipped and @chain.links[puzzle].plan.role is not :required)

  @progress[puzzle].status = status
  link = @chain.links[puzzle]
  for object in link.plan.gives {
    if @objects[object.index] is :hidden { @objects[object.index] = :in_hand }
  }

  for next in link.leads_to {
    @progress[next].blockers -= 1
    @progress[next].opened_at = now
  }
}

// Works out how long each remaining chain will take, supposing that the team splits up where the
// chain forks. The decisions below rely on this having just been called.
internal fn Director.survey(edit self, now: Duration) {
  @time_to_exit = 0s
  @side_work = 0s
  for puzzle, link in reverse @chain.links {
    if @is_finished(puzzle) { continue }
    var outlook = Outlook {}
    for next in link.leads_to {
      if @is_on_way_out(next) {
        outlook = Outlook { feeds_exit: true, time: max(outlook.time, @outlooks[next].time) }
      }
    }

    outlook.time += @work_left(puzzle, now)
    @outlooks[puzzle] = outlook
    if @is_on_way_out(puzzle) {
      @time_to_exit = max(@time_to_exit, outlook.time)
    } else if @is_open(puzzle) {
      @side_work += outlook.time
    }
  }
}

// A team that has overrun on a puzzle isn't about to finish it, so a quarter always remains.
fn Director.work_left(self, puzzle: Int, now: Duration) -> Duration {
  takes = @chain.links[puzzle].plan.takes
  if @is_open(puzzle) { max(takes - (now - @progress[puzzle].opened_at), takes / 4) } else { takes }
}

// A side puzzle draws the team away from the way out, so its time is added to that.
fn Director.is_late(self, puzzle: Int, now: Duration, settings: Settings) -> Bool {
  delayed = if @is_on_way_out(puzzle) { 0s } else { @time_to_exit }
  @outlooks[puzzle].time + delayed > settings.time_limit - now
}

// Takes a puzzle's shortcut if that's both called for and safe. The caller then moves the props.
internal fn Director.try_shortcut(
  edit self,
  puzzle: Int,
  now: Duration,
  settings: Settings,
  edit events: List<Event>,
) -> Bool {
  if not @is_open(puzzle) { return false }
  shortcut = @chain.links[puzzle].plan.role.shortcut() else return false

  // A side puzzle that has lost an object to another shortcut is closed, however much time is left.
  if @has_objects_for(puzzle) and not @is_late(puzzle, now, settings) { return false }
  if not shortcut.removes.all(object => @can_spare(object, puzzle)) { return false }

  events.push(Event { at: now, what: :skipped(Puzzle { index: u32(puzzle) }) })
  for object in shortcut.removes {
    if @objects[object.index] is :removed { continue }
    @objects[object.index] = :removed
    events.push(Event { at: now, what: :removed(object) })
  }

  @finish(puzzle, :skipped, now)
  true
}

// An optional puzzle on the way out is protected too, since a required one is waiting for it.
fn Director.can_spare(self, object: Object, skipped: Int) -> Bool {
  @chain.items[object.index].needed_by.all(user => user == skipped or not @is_on_way_out(user))
}

// Puts the first bonus that the team can reach and has time for in play. The caller then moves the
// props.
internal fn Director.offer_bonus(edit self, now: Duration, settings: Settings) -> Puzzle? {
  spare = settings.time_limit - now - @time_to_exit - @side_work - settings.bonus_margin
  for puzzle, link in @chain.links {
    if @status(puzzle) is not :held_back or @progress[puzzle].blockers > 0 { continue }
    if link.plan.takes > spare or not @has_objects_for(puzzle) { continue }
    @progress[puzzle].status = :in_play
    @progress[puzzle].opened_at = now
    return Puzzle { index: u32(puzzle) }
  }

  none
}

// Gives the next hint for the most urgent puzzle that's due one. If the team has asked, they all
// are. `values` has the value of every signal.
internal fn Director.give_hint(
  edit self,
  values: [u8],
  now: Duration,
  settings: Settings,
  was_asked: Bool,
) -> Hint? {
  claim if result is some(hint) { (old self).is_fair_to_hint(hint.puzzle.index, values) }

  // It's the puzzle's next hint, and one that the designer wrote.
  claim if result is some(hint) {
    hint.number == (old @progress)[hint.puzzle.index].hints_given + 1
      and hint.number <= @chain.links[hint.puzzle.index].plan.hints.size
  }

  // A team that asks is only refused if there's nothing that it could fairly be told.
  claim if was_asked and result is none {
    every puzzle, progress in @progress {
      not @is_fair_to_hint(puzzle, values)
        or progress.hints_given >= @chain.links[puzzle].plan.hints.size
    }
  }

  var best: Int? = none
  for puzzle in 0..@progress.size {
    if not @can_hint(puzzle, values) { continue }
    if not was_asked and not @is_hint_due(puzzle, now, settings) { continue }
    if best is some(other) and not @is_more_urgent(puzzle, other) { continue }
    best = puzzle
  }

  puzzle = try best
  @last_hint_at = now
  @progress[puzzle].hints_given += 1
  Hint { puzzle: Puzzle { index: u32(puzzle) }, number: @progress[puzzle].hints_given }
}

fn Director.can_hint(self, puzzle: Int, values: [u8]) -> Bool {
  plan = @chain.links[puzzle].plan
  @is_open(puzzle)
    and @progress[puzzle].hints_given < plan.hints.size
    and @has_objects_for(puzzle)
    and plan.clues.all(clue => clue.accepts(values[clue.signal]))
}

fn Director.is_hint_due(self, puzzle: Int, now: Duration, settings: Settings) -> Bool {
  opened_at = @progress[puzzle].opened_at
  is_overdue = now - opened_at >= @chain.links[puzzle].plan.takes
  now - max(opened_at, @last_hint_at) >= settings.hint_gap
    and (is_overdue or @is_late(puzzle, now, settings))
}

fn Director.is_more_urgent(self, puzzle: Int, other: Int) -> Bool {
  (@is_on_way_out(puzzle), @outlooks[puzzle].time) > (@is_on_way_out(other), @outlooks[other].time)
}

// The rule for hints, written without the code's helpers.
internal spec fn Director.is_fair_to_hint(self, puzzle: Int, values: [u8]) -> Bool {
  progress = @progress.get(puzzle) else return false
  link = @chain.links.get(puzzle) else return false
  progress.status is :in_play
    and progress.blockers == 0
    and (every object in link.plan.needs { @objects.get(object.index) == some(:in_hand) })
    and every clue in link.plan.clues {
      values.get(clue.signal) is some(value)
        and if clue.is_negated {
          value < clue.low or value > clue.high
        } else {
          clue.low <= value <= clue.high
        }
    }
}
