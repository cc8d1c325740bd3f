// The order in which a review considers shortcuts: those on the way out and then the rest, each
// from the earliest-added. It goes through the puzzles once for each group, and only comes back to
// those that a skip may have affected, so that it needn't start again after every skip.
import ./director { Director }
import ./events { Event }

internal data Turn { puzzle: Int, is_way_out: Bool }

internal type Agenda {
  internal readonly puzzle_count: Size,
  // Turns are numbered in order. These are the first that hasn't come yet, and the earlier ones
  // that have to come again.
  next: Int = 0,
  again: Heap<Int> = Heap(),
  // A shortcut on the way out that has to wait is filed under a puzzle that keeps one of its
  // objects. Most reviews skip nothing, so that's only done once one does.
  unfiled: List<Int> = [],
  waiting_for: Map<Int, List<Int>> = Map(),
  // The keepers that are solved. Any shortcut's moves may make their conditions hold again.
  in_doubt: List<Int> = [],
}
  claim 0 <= @next <= 2 * @puzzle_count
  claim every number in @again.items() { 0 <= number < 2 * @puzzle_count }
  claim every puzzle in @unfiled { 0 <= puzzle < @puzzle_count }
  claim every keeper in @in_doubt { 0 <= keeper < @puzzle_count }
  claim every _, puzzles in @waiting_for {
    every puzzle in puzzles { 0 <= puzzle < @puzzle_count }
  }
  claim every method { @puzzle_count == old @puzzle_count }

internal fn Agenda.new(puzzle_count: Size) -> Agenda { Agenda { puzzle_count } }

// How many turns are still to come.
internal spec fn Agenda.size(self) -> Int { 2 * @puzzle_count - @next + @again.size }

internal fn Agenda.pop(edit self) -> Turn? {
  claim if result is some(turn) {
    0 <= turn.puzzle < @puzzle_count and @size() < (old self).size()
  }

  claim never panics
  claim terminates

  var number = @next
  if @again.pop(is_earlier) is some(earlier) {
    number = earlier
  } else if @next < 2 * @puzzle_count {
    @next += 1
  } else {
    return none
  }

  is_way_out = number < @puzzle_count
  Turn { puzzle: if is_way_out { number } else { number - @puzzle_count }, is_way_out }
}

// Notes a shortcut on the way out that's due, but has to wait for an object.
internal fn Agenda.put_off(edit self, puzzle: Int) {
  proved require 0 <= puzzle < @puzzle_count

  @unfiled.push(puzzle)
}

// Comes back to each shortcut that a skip may have made due or possible, unless its moves solved a
// puzzle, which may affect any. `events` are the skip's own, and `values` are as it left them.
internal fn Agenda.follow_up(
  edit self,
  director: Director,
  skipped: Int,
  events: [Event],
  values: [u8],
) {
  proved require @puzzle_count == director.chain.links.size and 0 <= skipped < @puzzle_count
  proved require every link in director.chain.links { link.plan.solved_when.signal < values.size }
  proved require every event in events {
    if event.what is :removed(object) { object.index < director.chain.items.size }
  }

  claim never panics
  claim terminates

  for next in director.chain.links[skipped].leads_to { @reconsider(director, next) }
  for event in events {
    :removed(object) = event.what else continue
    for user in director.chain.items[object.index].needed_by { @reconsider(director, user) }
  }

  @stop_waiting_for(director, skipped)
  for keeper in replace(edit @in_doubt, []) {
    if director.keeps_objects(keeper, values) {
      @in_doubt.push(keeper)
    } else {
      @stop_waiting_for(director, keeper)
    }
  }

  for puzzle in replace(edit @unfiled, []) { @file(director, puzzle, values) }
}

fn Agenda.file(edit self, director: Director, puzzle: Int, values: [u8]) {
  proved require @puzzle_count == director.chain.links.size and 0 <= puzzle < @puzzle_count
  proved require every link in director.chain.links { link.plan.solved_when.signal < values.size }

  keeper = director.last_keeper(puzzle, values) else return @reconsider(director, puzzle)
  if director.status(keeper) is :solved and not @waiting_for.has(keeper) { @in_doubt.push(keeper) }
  @waiting_for.get_or_insert(keeper, []).push(puzzle)
}

fn Agenda.stop_waiting_for(edit self, director: Director, keeper: Int) {
  for puzzle in @waiting_for.swap_remove(keeper) else [] { @reconsider(director, puzzle) }
}

fn Agenda.reconsider(edit self, director: Director, puzzle: Int) {
  number = puzzle + if director.is_on_way_out(puzzle) { 0 } else { @puzzle_count }
  if number < @next { @again.push(number, is_earlier) }
}

fn is_earlier(a: Int, b: Int) -> Bool { a < b }
