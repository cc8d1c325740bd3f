// A team in the middle of a game. It watches the game and says what it does next, but only its
// caller changes the game.
import ./chain { is_earlier }
import ./events { Action, Puzzle }
import ./game { Game }
import ./history { is_ready }
import ./team { Step, Team }

// How far the team has got with one puzzle.
type Task {
  steps: List<Step>,
  was_taken: Bool = false,
  steps_done: Int = 0,
  // When the step that's under way began.
  since: Duration = 0s,
  // What hints have saved, less what the thinks that have ended used up.
  saved: Duration = 0s,
}
  claim 0 <= @steps_done <= @steps.size

internal type Players {
  groups: Int,
  saving: Duration,
  patience: Duration?,
  // One for each puzzle in the room.
  tasks: List<Task>,
  // The puzzles that have a group working on them.
  busy: List<Int> = [],
  // Every ready puzzle that's yet to be taken is among these, so a free group needn't search.
  leads: Heap<Int>,
  // How many of the game's events the team has reacted to. So nobody may take them until it's done.
  heard: Int = 0,
  // The latest of the start, a solve, a skip, a hint and the team's own last request.
  quiet_since: Duration = 0s,
}
  claim every puzzle in @busy { 0 <= puzzle < @tasks.size }
  claim every puzzle in @leads.items() { 0 <= puzzle < @tasks.size }
  claim if @patience is some(time) { time > 0s }

internal fn Players.new(team: Team, puzzle_count: Size) -> Players {
  proved require puzzle_count <= 1 << 32 and if team.patience is some(time) { time > 0s }
  claim result.follow(team) and result.tasks.size == puzzle_count and result.heard == 0
  claim never panics

  tasks = List.filled_by(puzzle_count, puzzle => Task {
    steps: team.steps.get(Puzzle { index: u32(puzzle) }) else [],
  })

  leads = Heap.of(List.filled_by(puzzle_count, puzzle => puzzle), is_earlier)
  Players { groups: team.groups, saving: team.saving, patience: team.patience, tasks, leads }
}

// Goes on with this instant until the team acts on the room, which has to react before the next
// call. Returns none once the team has nothing more to do in this instant.
internal fn Players.next_action(edit self, game: Game) -> Action? {
  proved require @watch(game) and game.now < game.wiring.settings.time_limit
  claim @watch(game) and @have_same_steps(old self)
  claim match result {
    some(:set(sensor, level)) => any puzzle, task in @tasks {
      task.steps.has(:set(sensor, level))
        and is_ready(game.wiring.design.chain, game.taken + game.events, puzzle)
    }
    some(action) => action is :ask_for_hint
    none => @are_done_with(game.now)
  }

  claim @backlog(game.now) + Int(result is not none) <= (old self).backlog(game.now)
  claim never panics
  claim terminates

  @listen(game)
  loop {
    invariant @watch(game) and @have_same_steps(old self)
    invariant @backlog(game.now) <= (old self).backlog(game.now)
    decreases @backlog(game.now)

    @regroup(game)
    puzzle = @busy.filter(puzzle => @can_end_step(puzzle, game)).min() else break
    prove @busy.has(puzzle)
    if @tasks[puzzle].end_step(game.now) is some(action) { return action }
  }

  due = try @request_due()
  if game.now < due { return none }
  @quiet_since = game.now
  :ask_for_hint
}

// When the team will next do something, if the room doesn't change first.
internal fn Players.next_due(self, now: ProofOnly<Duration>) -> Duration? {
  proved require @are_done_with(now)
  claim if result is some(time) { time > now }
  claim never panics

  var times = @busy.filter_map(puzzle => @tasks[puzzle].due())
  if @request_due() is some(time) { times.push(time) }
  times.min()
}

fn Players.request_due(self) -> Duration? { @quiet_since + try @patience }

fn Players.listen(edit self, game: Game) {
  proved require @watch(game) and game.now < game.wiring.settings.time_limit
  claim @watch(game) and @have_same_steps(old self)
  claim @backlog(game.now) <= (old self).backlog(game.now)
  claim never panics

  for event in game.events[@heard..] {
    match event.what {
      :solved(puzzle) | :skipped(puzzle) => {
        @quiet_since = game.now
        for next in game.wiring.design.chain.links[puzzle.index].leads_to {
          @leads.push(next, is_earlier)
        }
      }
      :hint(hint) => {
        @quiet_since = game.now
        @tasks[hint.puzzle.index].saved += @saving
      }
      :offered(puzzle) => @leads.push(puzzle.index, is_earlier)
      else => {}
    }
  }

  @heard = game.events.size
}

// Frees each group that can't go on, and then has the free ones take puzzles.
fn Players.regroup(edit self, game: Game) {
  proved require @watch(game)
  claim @have_same_steps(old self) and @backlog(game.now) == (old self).backlog(game.now)
  claim every puzzle in @busy {
    @tasks[puzzle].has_steps_left()
      and is_ready(game.wiring.design.chain, game.taken + game.events, puzzle)
  }

  claim never panics
  claim terminates

  @busy.retain(puzzle => @tasks[puzzle].has_steps_left() and game.is_ready(puzzle))
  while @busy.size < @groups and @leads.pop(is_earlier) is some(puzzle) {
    decreases @leads.size

    edit task = @tasks[puzzle]
    if task.was_taken or not task.has_steps_left() or not game.is_ready(puzzle) { continue }
    task.was_taken = true
    task.since = game.now
    @busy.push(puzzle)
  }
}

fn Players.can_end_step(self, puzzle: Int, game: Game) -> Bool {
  match @tasks[puzzle].due() {
    some(due) => due <= game.now
    none => game.wiring.design.chain.links[puzzle].plan.clues.all(clue => game.sees(clue))
  }
}

fn Task.has_steps_left(self) -> Bool { @steps_done < @steps.size }

// When the step that's under way can end, or none for a look, which is up to the room.
fn Task.due(self) -> Duration? {
  match @steps[@steps_done] {
    :think(time) => @since + (time - @saved)
    :wait(time) => @since + time
    :set(_, _) => @since
    :look => none
  }
}

fn Task.end_step(edit self, now: Duration) -> Action? {
  step = @steps[@steps_done]

  // A think uses up as much of the saving as it was cut short by.
  if step is :think(time) { @saved -= time - (now - @since) }
  @steps_done += 1
  @since = now
  if step is :set(sensor, level) { :set(sensor, level) } else { none }
}

// Whether each task has the steps that the designer gave for its puzzle.
internal spec fn Players.follow(self, team: Team) -> Bool {
  @tasks.size <= 1 << 32 and every puzzle, task in @tasks {
    task.steps == (team.steps.get(Puzzle { index: u32(puzzle) }) else [])
  }
}

internal spec fn Players.have_same_steps(self, earlier: Players) -> Bool {
  @tasks.size == earlier.tasks.size
    and every puzzle, task in @tasks { task.steps == earlier.tasks[puzzle].steps }
}

internal spec fn Players.watch(self, game: Game) -> Bool {
  @tasks.size == game.wiring.design.chain.links.size and 0 <= @heard <= game.events.size
}

// Whether nothing more is due in an instant.
internal spec fn Players.are_done_with(self, now: Duration) -> Bool {
  (if @request_due() is some(due) { due > now }) and every puzzle in @busy {
    @tasks[puzzle].has_steps_left() and if @tasks[puzzle].due() is some(due) { due > now }
  }
}

// The most that the team could still do in an instant: all of its steps, and one request.
internal spec fn Players.backlog(self, now: Duration) -> Int {
  claim result >= 0

  @tasks.sum(task => task.steps.size - task.steps_done)
    + Int(@request_due() is some(due) and due <= now)
}
