// Which puzzles a team's groups take, when their steps end, and which teams are refused.
import puzzleroom { BadCue, BadTeam, Cue, Event, Playthrough, Puzzle, PuzzlePlan, Rehearsal, Team }
import random
import ./support/chart_room { ChartRoom }
import ./support/plain_team { PlainTeam }
import ./support/random_team { Trial, any_cue, any_skips }
import ./support/shorthand { escape, offered, request, set, skipped, solved, time_up }
import ./support/sketch { Sketch, bonus, optional }

// A 5-minute lock gives a key, and a 10-minute door needs it. The team has two groups.
type Cell { room: Sketch, lock: Puzzle, door: Puzzle }

fn Cell.new() -> Cell {
  var room = Sketch()
  key = room.object("key")
  lock = room.add(5m, gives: [key], name: "the lock")
  door = room.add(10m, needs: [key], name: "the door")
  room.team.groups = 2
  room.solve_in(4m, lock)
  room.solve_in(6m, door)
  Cell { room, lock, door }
}

test "a second group can't start on the door until the team has the key" {
  Cell { room, lock, door } = Cell()
  played = room.play_team()
  expect played.rehearsal.events == [solved(4m, lock), solved(10m, door), escape(10m)]
  expect played.script == [room.pull(4m, lock), room.pull(10m, door)]
  expect played.unsolved == []
}

test "a cue goes before the team, which does nothing once the game has ended" {
  Cell { room, lock, door } = Cell()
  script = [Cue { at: 4m, action: :emergency }]
  played = room.play_team(script)
  expect played.rehearsal.events == [Event { at: 4m, what: :exit_released(:emergency) }]
  expect played.unsolved == [lock, door] and played.script == script
}

test "a team that has pulled a frozen lever is held up until it's repaired" {
  Cell { room, lock, door } = Cell()
  freeze = Cue { at: 1m, action: :fault(room.levers[lock], :frozen) }
  repair = Cue { at: 9m, action: :repair(room.levers[lock]) }
  played = room.play_team([repair, freeze])
  expect played.rehearsal.events == [solved(9m, lock), solved(15m, door), escape(15m)]
  expect played.script == [freeze, room.pull(4m, lock), repair, room.pull(15m, door)]
}

test "a team never goes back to a puzzle that a glitch solved" {
  var room = Sketch()
  plate = room.add(5m)
  switch = room.design.sensor("the door's switch")
  lock = room.design.prop("the door", ["shut", "open"])
  room.design.rule(lock, "shut", "open", [room.levers[plate].at(1), switch.at(1)])
  door = room.design.puzzle(PuzzlePlan {
    name: "the door",
    solved_when: lock.is_in("open"),
    takes: 5m,
    after: [plate],
  })

  room.team.steps[door] = [:think(5m), :set(switch, 1)]
  glitch = room.glitch(1m + 10s, plate, lasts: 10s)
  played = room.play_team(glitch)
  expect played.rehearsal.events == [solved(1m + 10s, plate), time_up]
  expect played.script == glitch + [set(6m + 10s, switch, 1)] and played.unsolved == [door]
}

test "a puzzle that's skipped as its thinking ends never has its lever pulled" {
  var room = Sketch()
  maze = room.add(15m, optional())
  door = room.add(10m, after: [maze])
  room.solve_in(16m + 30s, maze)
  room.solve_in(8m, door)
  played = room.play_team()
  expect played.rehearsal.events[0] == skipped(16m + 30s, maze)
  expect played.rehearsal.events.last() == escape(24m + 30s)
  expect played.script == [room.pull(24m + 30s, door)]
}

test "a bonus is only tried once it's offered, and by a group that's free" {
  var room = Sketch()
  lock = room.add(15m)
  door = room.add(5m, after: [lock])
  extra = room.add(8m, bonus())
  room.team.groups = each(1, 2, Int.max_value())
  room.solve_in(4m, lock)
  room.solve_in(6m, door)
  room.solve_in(2m, extra)
  played = room.play_team()
  events = played.rehearsal.events
  expect events[..2] == [solved(4m, lock), offered(4m + 30s, extra)]
  expect events.last() == escape(10m) and played.unsolved == []
  expect events.has(solved(6m + 30s, extra)) == (room.team.groups > 1)
  expect played.script.any(cue => cue.action == :set(room.levers[extra], 1))
    == (room.team.groups > 1)
}

test "a look lasts until the clue shows, between two reviews" {
  ChartRoom { room, torch, chart } = ChartRoom()
  played = room.play_team()
  expect played.rehearsal.events.last() == escape(5m + 45s)
  expect played.script == [set(2m, torch, 3), room.pull(5m + 45s, chart)]
}

test "a look needs every clue at once, and misses one that a cue hides in the same instant" {
  var room = Sketch()
  left = room.design.sensor("left")
  right = room.design.sensor("right")
  chart = room.add(10m, clues: [left.at(1), right.at(1)])
  room.team.steps[chart] = [:look, :look, :set(room.levers[chart], 1)]
  script = [set(1m, left, 1), set(2m, right, 1), set(2m, left, 0), set(3m, left, 1)]
  expect room.play_team(script).script == script[..] + [room.pull(3m, chart)]
}

test "the earliest-added puzzle's step goes first, and the room reacts before the next" {
  var room = Sketch()
  lock = room.add(10m)
  door = room.add(10m, after: [lock])
  safe = room.add(10m)
  spare = room.design.sensor("the spare switch")

  // The team lists its puzzles backward, which mustn't matter.
  room.team = Team { groups: 2 }
  room.solve_in(1m, safe)
  room.team.steps[door] = [:look, :set(room.levers[door], 1)]
  room.team.steps[lock] = [:think(1m), :set(room.levers[lock], 1), :set(spare, 1)]
  expect room.play_team().script == [lock, door, safe].map(puzzle => room.pull(1m, puzzle))
}

test "a bad step is refused, even if it's never reached" {
  var cell = Cell()
  script: List<Cue> = each([], [Cue { at: 4m, action: :emergency }])
  cell.room.team.steps[cell.door] = [:think(6m), :set(cell.room.levers[cell.door], 2)]
  expect cell.room.play_team(script) fails BadTeam.bad_step(
    "the door",
    1,
    :no_such_level("the door's lever"),
  )
}

fn Cell.refusal(self, team: Team) -> Text {
  _ = Sketch { ..@room, team }.play_team() catch e { return "{e}" }
  "accepted"
}

test "a team's refusal gives the reason" {
  var cell = Cell(), other = copy cell.room, team = copy cell.room.team
  strays = [other.add(10m), other.add(10m)]
  foreign = strays.map(stray => other.levers[stray])

  // The first foreign sensor now has the place of a prop, and the second has no place.
  _ = cell.room.design.prop("box", ["shut", "open"])
  expect cell.refusal(Team { groups: each(0, -1) }) == "a team needs at least one group"
  expect cell.refusal(Team { saving: -1us }) == "a team's saving can't be negative"
  expect cell.refusal(Team { patience: each(0s, -1us) })
    == "a team's patience has to be more than zero"
  expect cell.refusal(Team { steps: Map.of_pairs([(strays[0], [])]) })
    == "a team has steps for a puzzle from another design"

  team.steps[cell.lock] = [:wait(0s), each(:think(-1us), :wait(-1us))]
  expect cell.refusal(team) == "step 1 for the lock: its time is negative"
  team.steps[cell.lock] = [:set(foreign[each(0, 1)], 0)]
  expect cell.refusal(team) == "step 0 for the lock: its sensor is from another design"
  team.steps[cell.lock] = [:set(cell.room.levers[cell.lock], 2)]
  expect cell.refusal(team)
    == "step 0 for the lock: it gives the lock's lever a level that it doesn't have"
}

test "a bad cue is named by its place in my script, and not among the team's moves" {
  Cell { room, lock, .. } = Cell()
  expect room.play_team([set(20m, room.levers[lock], 2), request(5m)]) fails BadCue {
    cue: 0,
    problem: :no_such_level(_),
  }
}

test "a team plays as a plain one does, and its script plays the same without it" (seed: u32) {
  has_skips = each(false, true)
  for round in 0..10 {
    var rng = random.new(Int(seed) * 10 + round)
    trial = Trial.new(edit rng)
    var script = List.filled_by(rng.below(8), _ => any_cue(edit rng, trial.sensors))
    if has_skips { script += any_skips(edit rng, trial.story) }
    played = Playthrough.play(trial.room, trial.team, script)
    plain = PlainTeam.play(trial, script)
    expect played.script == plain.script
    expect played.rehearsal.events == plain.game.events
    expect played.rehearsal.checklist == plain.game.checklist()
    expect played.unsolved
      == trial.story.tasks
        .filter(task => task.kind is :required and not plain.has_heard(:solved(task.puzzle)))
        .map(task => task.puzzle)

    expect Rehearsal.play(trial.room, played.script) == played.rehearsal
  }
}
