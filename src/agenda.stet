// The order in which a review takes shortcuts. Of those that are due and can be taken, the next is
// always the earliest-added on the way out, or if there's none, the earliest-added of the rest. The
// way out goes first, since shortening it may leave time for a side puzzle.
//
// Looking over every puzzle after each skip would be slow. So an agenda goes through the puzzles
// once for each of those two groups, and comes back to just those that a skip may have affected. It
// only starts again when it needs a new forecast.
import ./chain { is_earlier }
import ./director { Director }
import ./events { Event, Object, Puzzle, has_solve }
import ./room { Settings }

data Turn { puzzle: Int, is_way_out: Bool }

// How much of the director's forecast the skips since then have put out of date.
type Staleness =
  | fresh
  // A side puzzle or a bonus was skipped, which leaves more time for an offer.
  | stale_for_offers
  // The way out is shorter, and side puzzles are judged by that.
  | stale_for_side_puzzles
  // A shortcut's moves solved a puzzle, so any chain may be shorter.
  | stale

// The shortcuts that wait for one object. They share a list of the puzzles that were last seen to
// keep it, so that the work for each keeper doesn't depend on how many are waiting.
type Queue { waiting: List<Int> = [], keepers: List<u32> = [] }

internal type Agenda {
  internal readonly puzzle_count: Size,
  staleness: Staleness = :fresh,
  // Turns are numbered in order. These are the first that hasn't come yet, and the earlier ones
  // that have to come again.
  next: Int = 0,
  again: Heap<Int> = Heap(),
  // A shortcut that has to wait is filed under one of the objects that it's waiting for. Most
  // reviews free no object, so that's only done once one may have been freed.
  unfiled: List<(Int, Object)> = [],
  queues: Map<Object, Queue> = Map(),
  // For each such shortcut, that object's place in its `removes`. No entry means the first.
  awaited_at: Map<Int, Size> = Map(),
}
  claim 0 <= @next <= 2 * @puzzle_count
  claim every number in @again.items() { 0 <= number < 2 * @puzzle_count }
  claim every (puzzle, _) in @unfiled { 0 <= puzzle < @puzzle_count }
  claim every _, queue in @queues { queue.fits(@puzzle_count) }
  claim every method { @puzzle_count == old @puzzle_count }

// Has the director make a new forecast, and starts from the first turn.
internal inline fn Agenda.new(edit director: Director, now: Duration) -> Agenda {
  claim result.suits(director) and result.staleness is :fresh
  claim never panics
  claim terminates

  director.update_forecast(now)
  Agenda { puzzle_count: director.chain.links.size }
}

// Returns the next shortcut, which the caller has to take and then pass to `follow_up`. Once
// there's none, the director's forecast is up to date. `values` has the value of every signal.
internal fn Agenda.next_shortcut(
  edit self,
  edit director: Director,
  values: [u8],
  now: Duration,
  settings: Settings,
) -> Int? {
  proved require @suits(director)
  proved require every link in director.chain.links { link.plan.solved_when.signal < values.size }
  claim @suits(director)
  claim match result {
    some(puzzle) => director.may_skip(puzzle, values) and not @is_fresh()
    none => director.knows_total_time()
  }

  claim never panics
  claim terminates

  loop {
    decreases (Int(not @is_fresh()), @size())

    if @pop() is some(turn) and @can_judge(turn) {
      if director.is_on_way_out(turn.puzzle) != turn.is_way_out { continue }
      if not director.wants_shortcut(turn.puzzle, now, settings) { continue }
      if @put_off_if_blocked(director, turn.puzzle, values) { continue }
      @staleness = if turn.is_way_out { :stale_for_side_puzzles } else { :stale_for_offers }
      return turn.puzzle
    }

    if @staleness is :fresh { return none }
    self = Agenda.new(edit director, now)
  }
}

// Whether the last forecast will do for a turn.
fn Agenda.can_judge(self, turn: Turn) -> Bool {
  match @staleness {
    :fresh | :stale_for_offers => true
    :stale_for_side_puzzles => turn.is_way_out
    :stale => false
  }
}

fn Agenda.pop(edit self) -> Turn? {
  claim if result is some(turn) {
    0 <= turn.puzzle < @puzzle_count and @size() < (old self).size()
  }

  claim never panics
  claim terminates

  var number = @next
  if @again.pop(is_earlier) is some(earlier) {
    number = earlier
  } else if @next < 2 * @puzzle_count {
    @next += 1
  } else {
    return none
  }

  is_way_out = number < @puzzle_count
  Turn { puzzle: if is_way_out { number } else { number - @puzzle_count }, is_way_out }
}

// Puts off a shortcut that's due if it has to wait for an object, and returns whether it does. The
// search starts where it last stopped, so that a long list of objects isn't read over and over.
fn Agenda.put_off_if_blocked(edit self, director: Director, puzzle: Int, values: [u8]) -> Bool {
  proved require @puzzle_count == director.chain.links.size and 0 <= puzzle < @puzzle_count
  proved require director.is_open(puzzle)
    and director.chain.links[puzzle].plan.role is not :required
  proved require every link in director.chain.links { link.plan.solved_when.signal < values.size }
  claim result or director.may_skip(puzzle, values)
  claim @size() == (old self).size()
  claim never panics
  claim terminates

  start = @awaited_at.get(puzzle) else 0
  at = director.find_kept_object(puzzle, values, start) else return false
  @unfiled.push((puzzle, director.chain.shortcut_past(puzzle).removes[at]))
  if at != start { @awaited_at[puzzle] = at }
  true
}

// Comes back to each shortcut that a skip may have made due or possible. `events` are the skip's
// own, `met` has the puzzles whose conditions its moves made hold, and `values` are as it left
// them.
internal fn Agenda.follow_up(
  edit self,
  director: Director,
  skipped: Int,
  events: [Event],
  met: [Puzzle],
  values: [u8],
) {
  proved require @puzzle_count == director.chain.links.size and 0 <= skipped < @puzzle_count
  proved require every link in director.chain.links { link.plan.solved_when.signal < values.size }
  proved require every puzzle in met { puzzle.index < @puzzle_count }
  proved require every event in events {
    if event.what is :removed(object) { object.index < director.chain.items.size }
  }

  claim if @is_fresh() { (old self).is_fresh() }
  claim never panics
  claim terminates

  if has_solve(events) {
    @staleness = :stale
    return
  }

  for next in director.chain.links[skipped].leads_to { @reconsider(director, next) }
  for event in events {
    :removed(object) = event.what else continue
    for user in director.chain.items[object.index].needed_by { @reconsider(director, user) }
  }

  @release(director, skipped, values)
  for puzzle in met { @release(director, puzzle.index, values) }
}

// Comes back to the shortcuts that are free, now that a puzzle may have stopped keeping its
// objects.
fn Agenda.release(edit self, director: Director, keeper: Int, values: [u8]) {
  proved require @puzzle_count == director.chain.links.size and 0 <= keeper < @puzzle_count
  proved require every link in director.chain.links { link.plan.solved_when.signal < values.size }

  // No other puzzle ever keeps an object.
  if not director.is_vital[keeper] { return }
  for (puzzle, object) in replace(edit @unfiled, []) {
    @queues.get_or_insert(object, Queue {}).waiting.push(puzzle)
  }

  for object in director.chain.links[keeper].plan.needs {
    edit queue = @queues.get(object) else continue
    queue.find_keepers(director, object, values)
    match queue.keepers {
      [] => @stop_waiting_for(director, object)
      // A shortcut doesn't wait for its own puzzle.
      [only] => @reconsider(director, only)
      else => {}
    }
  }
}

fn Agenda.stop_waiting_for(edit self, director: Director, object: Object) {
  queue = @queues.swap_remove(object) else return
  for puzzle in queue.waiting { @reconsider(director, puzzle) }
}

fn Agenda.reconsider(edit self, director: Director, puzzle: Int) {
  number = puzzle + if director.is_on_way_out(puzzle) { 0 } else { @puzzle_count }
  if number < @next { @again.push(number, is_earlier) }
}

// Drops former keepers from the end of the list, until it ends with two that still keep the object,
// or has no others. If none is left, it looks over all of the object's users, since a shortcut's
// moves can make one a keeper again.
fn Queue.find_keepers(edit self, director: Director, object: Object, values: [u8]) {
  proved require @fits(director.chain.links.size) and object.index < director.chain.items.size
  proved require every link in director.chain.links { link.plan.solved_when.signal < values.size }
  claim @fits(director.chain.links.size)

  // Waiting can't save an object that's already gone.
  if director.objects[object.index] is :removed { return @keepers.clear() }

  var found = List<u32>()
  while found.size < 2 and @keepers.pop() is some(keeper) {
    if director.keeps_objects(keeper, values) { found.push(keeper) }
  }

  @keepers.append(found)
  if @keepers.is_empty() {
    users = director.chain.items[object.index].needed_by
    @keepers = users.filter(user => director.keeps_objects(user, values))
    @keepers.dedup()
  }
}

// How many turns are still to come.
spec fn Agenda.size(self) -> Int { 2 * @puzzle_count - @next + @again.size }

internal spec fn Agenda.is_fresh(self) -> Bool { @staleness is :fresh }

internal spec fn Agenda.suits(self, director: Director) -> Bool {
  @puzzle_count == director.chain.links.size
    and director.has_safe_forecast()
    and if @is_fresh() { director.knows_total_time() }
}

spec fn Queue.fits(self, puzzle_count: Int) -> Bool {
  (every puzzle in @waiting { 0 <= puzzle < puzzle_count })
    and every keeper in @keepers { keeper < puzzle_count }
}
