// Follows a team along the chain of puzzles, and decides when to help it.
part proofs/director

import ./chain { Chain, links_follow_plans, times }
import ./events { Event, Hint, Object, Puzzle }
import ./history { has_come_to, has_ended, is_needed, is_ready, keeps_rules, rules_are_kept }
import ./history { was_finished, was_offered, was_removed }
import ./room { Settings }

pub type Status = held_back | in_play | solved | skipped

// An object is hidden until the puzzle that gives it is finished.
pub type Whereabouts = hidden | in_hand | removed

type Progress {
  status: Status,
  // How many entries in the puzzle's `follows` are unfinished.
  blockers: Int,
  // When the last of those was finished, or when the puzzle was offered.
  opened_at: Duration = 0s,
  hints_given: Int = 0,
}

// A forecast times the unfinished puzzles in three ways:
// - A *usual time* is the designer's `takes`, however long the team has had the puzzle. Offers go
//   by these.
// - An *estimate* counts down once the team has come to the puzzle. Hints and withdrawals go by
//   these.
// - An *estimate with skips* also leaves out the puzzles that the team hasn't come to and that are
//   free to skip. An optional puzzle's shortcut goes by these.

// How long one puzzle will take. A chain is the longest from that puzzle to the exit, or the puzzle
// alone if it's a side puzzle.
type Outlook {
  // Whether an unfinished required puzzle waits for this one, directly or through unfinished ones.
  feeds_exit: Bool = false,
  own_estimate: Duration = 0s,
  chain_estimate: Duration = 0s,
  chain_usual_time: Duration = 0s,
  // This leaves out the puzzle itself.
  later_estimate_with_skips: Duration = 0s,
}

type Forecast {
  // One for each puzzle. That of a finished one is out of date.
  outlooks: List<Outlook>,
  // These two are for the longest chain on the way out.
  exit_estimate: Duration = 0s,
  exit_estimate_with_skips: Duration = 0s,
  // This is for that chain and all of the side puzzles that are in play.
  total_usual_time: Duration = 0s,
}

internal type Director {
  internal readonly chain: Frozen<Chain>,
  // These two have an entry for each puzzle, and depend on the design alone.
  internal readonly is_vital: List<Bool>,
  is_free_to_skip: List<Bool>,
  progress: List<Progress>,
  internal readonly objects: List<Whereabouts>,
  required_left: Int,
  internal readonly is_won: Bool = false,
  last_hint_at: Duration = 0s,
  forecast: Forecast,
}
  claim @progress.size == @chain.links.size and @objects.size == @chain.items.size
  claim @forecast.outlooks.size == @chain.links.size
  claim @is_vital.size == @chain.links.size and @is_free_to_skip.size == @chain.links.size
  claim every puzzle, is_marked in @is_vital {
    if @chain.is_vital(puzzle) { is_marked }
  }

  // The running counts are right.
  claim every puzzle, link in @chain.links {
    @progress[puzzle].blockers == count_unfinished(link.follows, @progress)
      and 0 <= @progress[puzzle].hints_given <= link.plan.hints.size
  }
  claim @required_left == count_required(@chain, @progress)
  claim if @is_won { @required_left == 0 }

  // No object is ever removed while a required puzzle that's unsolved needs it.
  claim every puzzle, link in @chain.links {
    if link.plan.role is :required and @progress[puzzle].status is not :solved {
      every object in link.plan.needs { @objects.get(object.index) != some(:removed) }
    }
  }

  // A required puzzle is never skipped or held back.
  claim every puzzle, link in @chain.links {
    if link.plan.role is :required { @progress[puzzle].status is :in_play | :solved }
  }
  claim every puzzle, link in @chain.links {
    if @progress[puzzle].status is :held_back { link.plan.role is :bonus(_) }
  }

internal fn Director.new(chain: Frozen<Chain>) -> Director {
  claim identical(result.chain, chain) and result.agrees_with([])
  claim never panics

  progress = chain.links.map(link => Progress {
    status: if link.plan.role is :bonus(_) { :held_back } else { :in_play },
    blockers: link.follows.size,
  })

  is_vital = chain.find_vital()
  is_free_to_skip = chain.find_free_to_skip(is_vital)
  Director {
    chain,
    is_vital,
    is_free_to_skip,
    progress,
    objects: chain.items.map(item => match item.source {
      none => Whereabouts.in_hand
      some(_) => :hidden
    }),
    required_left: chain.links.count(link => link.plan.role is :required),
    forecast: Forecast { outlooks: List.filled(chain.links.size, Outlook {}) },
  }
}

internal fn Director.status(self, puzzle: Int) -> Status { @progress[puzzle].status }

internal fn Director.is_finished(self, puzzle: Int) -> Bool {
  @status(puzzle) is :solved | :skipped
}

// Whether the team can't get out without finishing a puzzle. Any other is a side puzzle.
internal fn Director.is_on_way_out(self, puzzle: Int) -> Bool {
  not @is_finished(puzzle)
    and (@chain.links[puzzle].plan.role is :required or @forecast.outlooks[puzzle].feeds_exit)
}

// Whether the team has come to a puzzle, and not yet finished it.
internal fn Director.is_open(self, puzzle: Int) -> Bool {
  @status(puzzle) is :in_play and @progress[puzzle].blockers == 0
}

// Whether the team can work on a puzzle.
internal fn Director.is_ready(self, puzzle: Int) -> Bool {
  @is_open(puzzle) and @has_objects_for(puzzle)
}

fn Director.has_objects_for(self, puzzle: Int) -> Bool {
  proved require 0 <= puzzle < @chain.links.size
  claim never panics

  @chain.links[puzzle].plan.needs.all(object => @objects[object.index] is :in_hand)
}

// Returns false if the puzzle was already finished.
internal fn Director.solve(edit self, puzzle: Puzzle, now: Duration) -> Bool {
  proved require puzzle.index < @chain.links.size
  claim result == not (old self).is_finished(puzzle.index)
  claim if result {
    @has_moved_on(old self, puzzle.index, :solved)
  } else {
    identical(self, old self)
  }

  claim never panics

  if @is_finished(puzzle.index) { return false }
  @finish(puzzle.index, :solved, now)
  true
}

fn Director.finish(edit self, puzzle: Int, status: Status, now: Duration) {
  proved require 0 <= puzzle < @chain.links.size and not @is_finished(puzzle)
  proved require status is :solved
    or (status is :skipped and @chain.links[puzzle].plan.role is not :required)
  claim @has_moved_on(old self, puzzle, status)
  claim never panics

  @progress[puzzle].status = status
  link = @chain.links[puzzle]
  for object in link.plan.gives {
    invariant @objects.size == old @objects.size
    invariant every at, place in @objects {
      (place is :removed) == ((old @objects)[at] is :removed)
    }

    if @objects[object.index] is :hidden { @objects[object.index] = :in_hand }
  }

  for done, next in link.leads_to {
    invariant @progress.size == old @progress.size
    invariant every at, progress in @progress {
      progress.blockers == (old @progress)[at].blockers - times(link.leads_to[..done], at)
        and progress.status == (if at == puzzle { status } else { (old @progress)[at].status })
        and progress.hints_given == (old @progress)[at].hints_given
    }

    @progress[next].blockers -= 1
    @progress[next].opened_at = now
  }

  prove every at, other in @chain.links {
    @progress[at].blockers == count_unfinished(other.follows, @progress)
  } by {
    one_less_unfinished(other.follows, old @progress, @progress, puzzle)
  }

  prove count_required(@chain, @progress)
      == old @required_left - Int(link.plan.role is :required) by {
    count_differs_at(
      range_list(0, @chain.links.size),
      puzzle,
      other => is_owed(@chain, old @progress, other),
      other => is_owed(@chain, @progress, other),
    )
  }

  if link.plan.role is :required {
    @required_left -= 1
    @is_won = @required_left == 0
  }
}

// Works out how long each remaining chain will take, supposing that the team splits up where the
// chain forks. Every decision goes by the last forecast.
internal fn Director.update_forecast(edit self, now: Duration) {
  claim @has_safe_forecast() and @knows_total_time()
  claim never panics

  @forecast.exit_estimate = 0s
  @forecast.exit_estimate_with_skips = 0s
  var exit_usual_time = 0s, side_usual_time = 0s
  for puzzle, link in reverse @chain.links {
    invariant every later in puzzle..@chain.links.size { @has_safe_forecast_at(later) }
    invariant every later in puzzle..@chain.links.size {
      @is_on_way_out(later) == is_awaited(@chain, @progress, later)
        and is_timed_at(@chain, @progress, @forecast.outlooks, later, exit_usual_time)
    }

    invariant exit_usual_time >= 0s and side_usual_time >= 0s
    invariant covers(side_usual_time, side_time_from(@chain, @progress, puzzle))

    if @is_finished(puzzle) { continue }
    var outlook = Outlook {}
    for done, next in link.leads_to {
      invariant outlook.feeds_exit
        or every later in link.leads_to[..done] { not @is_on_way_out(later) }
      invariant if outlook.feeds_exit {
        any later in link.leads_to { @is_on_way_out(later) }
      }

      invariant outlook.chain_usual_time >= 0s and every later in link.leads_to[..done] {
        if @is_on_way_out(later) {
          @forecast.outlooks[later].chain_usual_time <= outlook.chain_usual_time
        }
      }

      if not @is_on_way_out(next) { continue }
      after = @forecast.outlooks[next]
      outlook = Outlook {
        feeds_exit: true,
        chain_estimate: max(outlook.chain_estimate, after.chain_estimate),
        chain_usual_time: max(outlook.chain_usual_time, after.chain_usual_time),
        later_estimate_with_skips: max(
          outlook.later_estimate_with_skips,
          @estimate_with_skips(next),
        ),
      }
    }

    outlook.own_estimate = @own_estimate(puzzle, now)
    outlook.chain_estimate += outlook.own_estimate
    outlook.chain_usual_time += link.plan.takes
    @forecast.outlooks[puzzle] = outlook
    if @is_on_way_out(puzzle) {
      @forecast.exit_estimate = max(@forecast.exit_estimate, outlook.chain_estimate)
      @forecast.exit_estimate_with_skips =
        max(@forecast.exit_estimate_with_skips, @estimate_with_skips(puzzle))
      exit_usual_time = max(exit_usual_time, outlook.chain_usual_time)
    } else if @status(puzzle) is :in_play {
      side_usual_time += link.plan.takes
    }
  }

  @forecast.total_usual_time = exit_usual_time + side_usual_time
  prove every route: List<Int> {
    if is_route(@chain, @progress, route) { covers(exit_usual_time, route_time(@chain, route)) }
  } by {
    route_is_timed(@chain, @progress, @forecast.outlooks, exit_usual_time, route)
  }
}

// A puzzle's usual time counts down from when the team comes to it, but stops at a quarter. That
// applies once three quarters have passed, so even a team that's on pace can seem to be late.
fn Director.own_estimate(self, puzzle: Int, now: Duration) -> Duration {
  takes = @chain.links[puzzle].plan.takes
  if @is_open(puzzle) { max(takes - (now - @progress[puzzle].opened_at), takes / 4) } else { takes }
}

// A puzzle's `chain_estimate`, with no time for one that's free to skip until the team comes to it.
// The forecast doesn't store this, since one skip can bring the team to the next puzzle.
fn Director.estimate_with_skips(self, puzzle: Int) -> Duration {
  outlook = @forecast.outlooks[puzzle]
  is_counted = @is_open(puzzle) or not @is_free_to_skip[puzzle]
  outlook.later_estimate_with_skips + if is_counted { outlook.own_estimate } else { 0s }
}

// A side puzzle draws the team away from the way out, so its time is added to that.
fn Director.is_late(self, puzzle: Int, now: Duration, settings: Settings) -> Bool {
  delayed = if @is_on_way_out(puzzle) { 0s } else { @forecast.exit_estimate }
  @forecast.outlooks[puzzle].chain_estimate + delayed > settings.time_limit - now
}

// A bonus has to fit beside all that remains. An optional puzzle isn't given up for a later one
// that can be skipped in its turn.
fn Director.is_skip_due(self, puzzle: Int, now: Duration, settings: Settings) -> Bool {
  if @chain.links[puzzle].plan.role is :bonus(_) { return @is_late(puzzle, now, settings) }
  time_left = settings.time_limit - now
  if not @is_on_way_out(puzzle) {
    return @estimate_with_skips(puzzle) + @forecast.exit_estimate_with_skips > time_left
  }

  // Even if the chain fits now, the next review may be too late for what comes after this puzzle.
  @estimate_with_skips(puzzle) > time_left
    or @forecast.outlooks[puzzle].later_estimate_with_skips >= time_left - settings.review_every
}

// Whether a review should try a puzzle's shortcut.
internal fn Director.wants_shortcut(self, puzzle: Int, now: Duration, settings: Settings) -> Bool {
  if not @is_open(puzzle) or @chain.links[puzzle].plan.role is :required { return false }

  // A side puzzle that has lost an object to another shortcut is closed, however much time is left.
  not @has_objects_for(puzzle) or @is_skip_due(puzzle, now, settings)
}

// Records and announces a shortcut. The caller then moves the props.
internal fn Director.record_skip(
  edit self,
  puzzle: Int,
  values: ProofOnly<List<u8>>,
  now: Duration,
  edit events: List<Event>,
  taken: ProofOnly<List<Event>>,
) {
  proved require @has_safe_forecast() and @may_skip(puzzle, values)
  proved require @agrees_with(taken + events)
    and keeps_rules(@chain, taken + events)
    and not has_ended(taken + events)
  claim @has_safe_forecast()
    and @agrees_with(taken + events)
    and keeps_rules(@chain, taken + events)
  claim (old events).is_prefix_of(events)
  claim every event in events[old events.size..] { event.what is :skipped(_) | :removed(_) }
  claim every other in 0..@chain.links.size {
    @status(other) == if other == puzzle { :skipped } else { (old self).status(other) }
  }

  claim (old self).status(puzzle) is :in_play and @chain.links[puzzle].plan.role is not :required

  // It's announced first, and only once the team has come to its puzzle.
  claim events.get(old events.size)
      == Event { at: now, what: :skipped(Puzzle { index: u32(puzzle) }) }
    and has_come_to(@chain, taken + old events, puzzle)
    and every event in events[old events.size + 1..] { event.what is :removed(_) }

  // It takes nothing from a solved, vital puzzle unless that one's condition holds now.
  claim every event in events[old events.size..] {
    if event.what is :removed(object) {
      object.index < @chain.items.size and (old self).is_done_with(object, values)
    }
  }

  claim never panics

  shortcut = @chain.shortcut_past(puzzle)
  events.push(Event { at: now, what: :skipped(Puzzle { index: u32(puzzle) }) })
  proof rules_are_kept(@chain, taken + old events, taken + events)
  for object in shortcut.removes {
    invariant @objects.size == @chain.items.size
    invariant (old events).is_prefix_of(events)
    invariant every event in events[old events.size..] { event.what is :skipped(_) | :removed(_) }
    invariant every event in events[old events.size..] {
      if event.what is :removed(gone) {
        gone.index < @chain.items.size and (old self).is_done_with(gone, values)
      }
    }

    invariant keeps_rules(@chain, taken + events) and not has_ended(taken + events)
    invariant every other in 0..@chain.links.size {
      was_finished(taken + events, other) == (other == puzzle or (old self).is_finished(other))
        and if was_offered(taken + old events, other) { was_offered(taken + events, other) }
    }

    invariant every at, place in @objects { (place is :removed) == was_removed(taken + events, at) }
    invariant every at, place in @objects {
      place == (old @objects)[at] or any other in shortcut.removes { other.index == at }
    }

    if @objects[object.index] is :removed { continue }
    spec before = taken + events
    prove every other, link in @chain.links {
      not (link.plan.needs.has(object) and is_needed(@chain, before, other))
    } by {
      forecast_finds_needed(old self, before, other)
    }

    @objects[object.index] = :removed
    events.push(Event { at: now, what: :removed(object) })
    prove (taken + events)[..before.size] == before
    proof rules_are_kept(@chain, before, taken + events)
  }

  @finish(puzzle, :skipped, now)
}

// Finds an object that a puzzle's shortcut has to wait for, and returns its place in `removes`. The
// search begins at `start` and wraps around. `values` has the value of every signal.
internal fn Director.find_awaited(self, puzzle: Int, values: [u8], start: Size = 0) -> Size? {
  proved require 0 <= puzzle < @chain.links.size and @chain.links[puzzle].plan.role is not :required
  proved require every link in @chain.links { link.plan.solved_when.signal < values.size }
  claim if @is_open(puzzle) { (result is none) == @may_skip(puzzle, values) }
  claim if result is some(at) { at < @chain.shortcut_past(puzzle).removes.size }
  claim never panics

  removes = @chain.shortcut_past(puzzle).removes
  for at in start..removes.size {
    if not @can_spare(removes[at], puzzle, values) { return at }
  }

  removes.first_items(start).find_where(object => not @can_spare(object, puzzle, values))
}

// Waiting can't save an object that's already gone.
fn Director.can_spare(self, object: Object, skipped: Int, values: [u8]) -> Bool {
  proved require object.index < @chain.items.size
  proved require every link in @chain.links { link.plan.solved_when.signal < values.size }
  claim result == @is_spare(object, skipped, values)
  claim never panics

  @objects[object.index] is :removed
    or @chain.items[object.index].needed_by.all(
      user => user == skipped or not @keeps_objects(user, values)
    )
}

// An optional puzzle on the way out is protected too, since a required one is waiting for it. So is
// a solved, vital one whose condition has ceased to hold, since that may have been a glitch.
internal fn Director.keeps_objects(self, puzzle: Int, values: [u8]) -> Bool {
  if @status(puzzle) is not :solved { return @is_on_way_out(puzzle) }
  condition = @chain.links[puzzle].plan.solved_when
  @is_vital[puzzle] and not condition.accepts(values[condition.signal])
}

// Puts the first bonus that the team can reach and has time for in play. The caller then moves the
// props.
internal fn Director.offer_bonus(edit self, now: Duration, settings: Settings) -> Puzzle? {
  proved require @knows_total_time()
  proved require now >= 0s and settings.bonus_margin > 0s
  claim match result {
    some(puzzle) => @has_moved_on(old self, puzzle.index, :in_play)
      and (old self).status(puzzle.index) is :held_back
    none => identical(self, old self)
  }

  claim if result is some(puzzle) { (old self).has_time_for(puzzle.index, now, settings) }
  claim never panics

  // The director can't see what the team is working on, so no puzzle is taken to be partly done.
  spare = settings.time_limit - now - @forecast.total_usual_time - settings.bonus_margin
  for puzzle, link in @chain.links {
    if @status(puzzle) is not :held_back or @progress[puzzle].blockers > 0 { continue }
    if link.plan.takes > spare or not @has_objects_for(puzzle) { continue }
    @progress[puzzle].status = :in_play
    @progress[puzzle].opened_at = now
    return Puzzle { index: u32(puzzle) }
  }

  none
}

// Gives the next hint for the most urgent puzzle that's due one. If the team has asked, they all
// are. `values` has the value of every signal.
internal fn Director.give_hint(
  edit self,
  values: [u8],
  now: Duration,
  settings: Settings,
  was_asked: Bool,
) -> Hint? {
  proved require every link in @chain.links {
    every clue in link.plan.clues { clue.signal < values.size }
  }

  claim every puzzle in 0..@chain.links.size { @status(puzzle) == (old self).status(puzzle) }
  claim never panics

  claim if result is some(hint) { (old self).is_fair_to_hint(hint.puzzle.index, values) }

  // It's the puzzle's next hint, and one that the designer wrote.
  claim if result is some(hint) {
    hint.number == (old @progress)[hint.puzzle.index].hints_given + 1
      and hint.number <= @chain.links[hint.puzzle.index].plan.hints.size
  }

  // A team that asks is only refused if there's nothing that it could fairly be told.
  claim if was_asked and result is none {
    every puzzle, progress in @progress {
      not @is_fair_to_hint(puzzle, values)
        or progress.hints_given >= @chain.links[puzzle].plan.hints.size
    }
  }

  var best: Int? = none
  for puzzle in 0..@progress.size {
    if not @can_hint(puzzle, values) { continue }
    if not was_asked and not @is_hint_due(puzzle, now, settings) { continue }
    if best is some(other) and not @is_more_urgent(puzzle, other) { continue }
    best = puzzle
  }

  puzzle = try best
  @last_hint_at = now
  @progress[puzzle].hints_given += 1
  Hint { puzzle: Puzzle { index: u32(puzzle) }, number: @progress[puzzle].hints_given }
}

fn Director.can_hint(self, puzzle: Int, values: [u8]) -> Bool {
  plan = @chain.links[puzzle].plan
  @is_open(puzzle)
    and @progress[puzzle].hints_given < plan.hints.size
    and @has_objects_for(puzzle)
    and plan.clues.all(clue => clue.accepts(values[clue.signal]))
}

fn Director.is_hint_due(self, puzzle: Int, now: Duration, settings: Settings) -> Bool {
  opened_at = @progress[puzzle].opened_at
  is_overdue = now - opened_at >= @chain.links[puzzle].plan.takes
  now - max(opened_at, @last_hint_at) >= settings.hint_gap
    and (is_overdue or @is_late(puzzle, now, settings))
}

fn Director.is_more_urgent(self, puzzle: Int, other: Int) -> Bool {
  (@is_on_way_out(puzzle), @forecast.outlooks[puzzle].chain_estimate)
    > (@is_on_way_out(other), @forecast.outlooks[other].chain_estimate)
}

// The rule for hints, written without the code's helpers.
internal spec fn Director.is_fair_to_hint(self, puzzle: Int, values: [u8]) -> Bool {
  progress = @progress.get(puzzle) else return false
  link = @chain.links.get(puzzle) else return false
  progress.status is :in_play
    and progress.blockers == 0
    and (every object in link.plan.needs { @objects.get(object.index) == some(:in_hand) })
    and every clue in link.plan.clues {
      values.get(clue.signal) is some(value)
        and if clue.is_negated {
          value < clue.low or value > clue.high
        } else {
          clue.low <= value <= clue.high
        }
    }
}

// Whether the team has come to a puzzle, and its shortcut has nothing to wait for.
internal spec fn Director.may_skip(self, puzzle: Int, values: [u8]) -> Bool {
  link = @chain.links.get(puzzle) else return false
  shortcut = link.plan.role.shortcut() else return false
  @is_open(puzzle) and every object in shortcut.removes { @is_spare(object, puzzle, values) }
}

// Whether an object has gone, or no puzzle but the skipped one keeps it.
spec fn Director.is_spare(self, object: Object, skipped: Int, values: [u8]) -> Bool {
  item = @chain.items.get(object.index) else return false
  @objects[object.index] is :removed or every user in item.needed_by {
    user == skipped
      or if @status(user) is :solved {
        not @is_vital[user] or @chain.links[user].plan.solved_when.holds(values)
      } else {
        not @is_on_way_out(user)
      }
  }
}

// The rule for a solved puzzle's objects, written without the code's helpers.
internal spec fn Director.is_done_with(self, object: Object, values: [u8]) -> Bool {
  every puzzle, link in @chain.links {
    if link.plan.needs.has(object)
        and @chain.is_vital(puzzle)
        and @status_of(puzzle) is some(:solved) {
      link.plan.solved_when.holds(values)
    }
  }
}

// The rule for offers, written without the forecast. Whichever chain to the exit is the longest, it
// fits beside the bonus, the side puzzles and the margin, with every puzzle at its usual time.
spec fn Director.has_time_for(self, bonus: Int, now: Duration, settings: Settings) -> Bool {
  every route: List<Int> {
    if is_route(@chain, @progress, route) {
      usual_time(@chain, bonus)
          + route_time(@chain, route)
          + side_time_from(@chain, @progress, 0)
          + settings.bonus_margin.micros()
        <= settings.time_limit.micros() - now.micros()
    }
  }
}

// Whether these puzzles are on the way out, and each waits for the one before it.
spec fn is_route(chain: Chain, progress: [Progress], route: [Int]) -> Bool {
  (every puzzle in route { is_awaited(chain, progress, puzzle) }) and every at in 1..route.size {
    any next in chain.links[route[at - 1]].leads_to { next == route[at] }
  }
}

// Whether the exit is waiting for a puzzle.
spec fn is_awaited(chain: Chain, progress: [Progress], puzzle: Int) -> Bool {
  claim if result { 0 <= puzzle < chain.links.size }
  decreases chain.links.size - puzzle

  link = chain.links.get(puzzle) else return false
  is_unfinished(progress, puzzle)
    and (link.plan.role is :required
      or any next in link.leads_to { is_awaited(chain, progress, next) })
}

// These three are in microseconds, since a sum of Durations is clamped.
spec fn usual_time(chain: Chain, puzzle: Int) -> Int {
  (chain.links.get(puzzle)?.plan.takes else 0s).micros()
}

spec fn route_time(chain: Chain, route: [Int]) -> Int {
  route.sum(puzzle => usual_time(chain, puzzle))
}

// The time for the side puzzles that are in play, from one puzzle on.
spec fn side_time_from(chain: Chain, progress: [Progress], puzzle: Int) -> Int {
  claim result >= 0
  decreases progress.size - puzzle

  status = progress.get(puzzle)?.status else return 0
  is_side = status is :in_play and not is_awaited(chain, progress, puzzle)
  side_time_from(chain, progress, puzzle + 1) + if is_side { usual_time(chain, puzzle) } else { 0 }
}

spec fn count_unfinished(puzzles: [u32], progress: [Progress]) -> Int {
  puzzles.count(puzzle => is_unfinished(progress, puzzle))
}

spec fn count_required(chain: Chain, progress: [Progress]) -> Int {
  range_list(0, chain.links.size).count(puzzle => is_owed(chain, progress, puzzle))
}

spec fn is_owed(chain: Chain, progress: [Progress], puzzle: Int) -> Bool {
  chain.links.get(puzzle)?.plan.role is some(:required) and is_unfinished(progress, puzzle)
}

spec fn is_unfinished(progress: [Progress], puzzle: Int) -> Bool {
  progress.get(puzzle)?.status is some(:held_back | :in_play)
}

// Whether one puzzle has a new status, and nothing else that events report has changed.
internal spec fn Director.has_moved_on(
  self,
  earlier: Director,
  puzzle: Int,
  status: Status,
) -> Bool {
  identical(@chain, earlier.chain)
    and 0 <= puzzle < @progress.size
    and @forecast.outlooks == earlier.forecast.outlooks
    and (every at, progress in @progress {
      progress.status == if at == puzzle { status } else { earlier.progress[at].status }
    })
    and every at, place in @objects { (place is :removed) == (earlier.objects[at] is :removed) }
}

internal spec fn Director.status_of(self, puzzle: Int) -> Status? { @progress.get(puzzle)?.status }

// Whether the director's records say what a game's events do.
internal spec fn Director.agrees_with(self, events: [Event]) -> Bool {
  (every puzzle, link in @chain.links {
    (@status_of(puzzle) is some(:solved | :skipped)) == was_finished(events, puzzle)
      and if link.plan.role is :bonus(_) and @status_of(puzzle) is some(:in_play) {
        was_offered(events, puzzle)
      }
  }) and every object, place in @objects { (place is :removed) == was_removed(events, object) }
}

// A forecast's `feeds_exit` may go stale as puzzles are finished, but only on the safe side.
internal spec fn Director.has_safe_forecast(self) -> Bool {
  every puzzle in 0..@chain.links.size { @has_safe_forecast_at(puzzle) }
}

spec fn Director.has_safe_forecast_at(self, puzzle: Int) -> Bool {
  link = @chain.links.get(puzzle) else return false
  @is_finished(puzzle)
    or @forecast.outlooks[puzzle].feeds_exit
    or every next in link.leads_to { not @is_on_way_out(next) }
}

// A hint that's fair by the director's records is fair by the events and the designer's plans.
internal proof fn fair_hint_is_ready(
  director: Director,
  events: [Event],
  puzzle: Int,
  values: [u8],
) {
  require director.agrees_with(events), director.is_fair_to_hint(puzzle, values)
  claim is_ready(director.chain, events, puzzle)
  claim every clue in director.chain.links[puzzle].plan.clues { clue.holds(values) }
}
