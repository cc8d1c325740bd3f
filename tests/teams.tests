import puzzleroom { BadCue, BadTeam, Bonus, Cue, Design, Event, Puzzle, PuzzlePlan, Sensor, Team }
import ./helpers { ChartRoom, add_levers, optional, play_team, pull, required, solves_in }
import ./support/shorthand { escape, time_up }
import ./support/sketch { Sketch }

// A 5-minute lock gives a key, and a 10-minute door needs it. The team has two groups.
type Cell { design: Design, levers: List<Sensor>, lock: Puzzle, door: Puzzle, team: Team }

fn Cell.new() -> Cell {
  var design = Design.new(), team = Team { groups: 2 }
  levers = add_levers(edit design, 2)
  key = design.object("key", "lock")
  lock = design.puzzle(PuzzlePlan { ..required(levers[0]), name: "lock", takes: 5m, gives: [key] })
  door = design.puzzle(PuzzlePlan { ..required(levers[1], needs: [key]), name: "door" })
  team.steps[lock] = solves_in(4m, levers[0])
  team.steps[door] = solves_in(6m, levers[1])
  Cell { design, levers, lock, door, team }
}

test "a second group can't start on the door until the team has the key" {
  cell = Cell.new()
  played = play_team(cell.design, cell.team)
  expect played.rehearsal.events == [
    Event { at: 4m, what: :solved(cell.lock) },
    Event { at: 10m, what: :solved(cell.door) },
    escape(10m),
  ]
  expect played.script == [pull(4m, cell.levers[0]), pull(10m, cell.levers[1])]
  expect played.unsolved == []
}

test "a cue goes before the team, which does nothing once the game has ended" {
  cell = Cell.new()
  script = [Cue { at: 4m, action: :emergency }]
  played = play_team(cell.design, cell.team, script)
  expect played.rehearsal.events == [Event { at: 4m, what: :exit_released(:emergency) }]
  expect played.unsolved == [cell.lock, cell.door] and played.script == script
}

test "a team that has set a frozen switch is held up until it's repaired" {
  cell = Cell.new()
  freeze = Cue { at: 1m, action: :fault(cell.levers[0], :frozen) }
  repair = Cue { at: 9m, action: :repair(cell.levers[0]) }
  played = play_team(cell.design, cell.team, [repair, freeze])
  expect played.rehearsal.events == [
    Event { at: 9m, what: :solved(cell.lock) },
    Event { at: 15m, what: :solved(cell.door) },
    escape(15m),
  ]
  expect played.script == [freeze, pull(4m, cell.levers[0]), repair, pull(15m, cell.levers[1])]
}

test "a team never goes back to a puzzle that a glitch solved" {
  var room = Sketch()
  plate = room.add(5m)
  switch = room.design.sensor("the door's switch")
  lock = room.design.prop("the door", ["shut", "open"])
  room.design.rule(lock, "shut", "open", [room.levers[plate].at(1), switch.at(1)])
  door = room.design.puzzle(PuzzlePlan {
    name: "the door",
    solved_when: lock.is_in("open"),
    takes: 5m,
    after: [plate],
  })

  room.team.steps[door] = solves_in(5m, switch)
  glitch: List<Cue> = [
    Cue { at: 1m + 10s, action: :fault(room.levers[plate], :stuck(1)) },
    Cue { at: 1m + 20s, action: :repair(room.levers[plate]) },
  ]

  played = play_team(room.design, room.team, glitch)
  expect played.rehearsal.events == [Event { at: 1m + 10s, what: :solved(plate) }, time_up]
  expect played.script == glitch + [pull(6m + 10s, switch)] and played.unsolved == [door]
}

test "a puzzle that's skipped as its thinking ends never has its switch moved" {
  var design = Design.new(), team = Team {}
  levers = add_levers(edit design, 2)
  maze = design.puzzle(PuzzlePlan { ..optional(levers[0]), takes: 15m })
  door = design.puzzle(PuzzlePlan { ..required(levers[1]), after: [maze] })
  team.steps[maze] = solves_in(16m + 30s, levers[0])
  team.steps[door] = solves_in(8m, levers[1])
  played = play_team(design, team)
  expect played.rehearsal.events[0] == Event { at: 16m + 30s, what: :skipped(maze) }
  expect played.rehearsal.events.last() == escape(24m + 30s)
  expect played.script == [pull(24m + 30s, levers[1])]
}

test "a bonus is only tried once it's offered, and by a group that's free" {
  var design = Design.new(), team = Team { groups: each(1, 2, Int.max_value()) }
  levers = add_levers(edit design, 3)
  lock = design.puzzle(PuzzlePlan { ..required(levers[0]), takes: 15m })
  door = design.puzzle(PuzzlePlan { ..required(levers[1]), takes: 5m, after: [lock] })
  extra = design.puzzle(PuzzlePlan { ..required(levers[2]), takes: 8m, role: :bonus(Bonus {}) })
  team.steps[lock] = solves_in(4m, levers[0])
  team.steps[door] = solves_in(6m, levers[1])
  team.steps[extra] = solves_in(2m, levers[2])
  played = play_team(design, team)
  events = played.rehearsal.events
  expect events[..2]
    == [Event { at: 4m, what: :solved(lock) }, Event { at: 4m + 30s, what: :offered(extra) }]
  expect events.last() == escape(10m) and played.unsolved == []
  expect events.has(Event { at: 6m + 30s, what: :solved(extra) }) == (team.groups > 1)
  expect played.script.any(cue => cue.action == :set(levers[2], 1)) == (team.groups > 1)
}

test "a look lasts until the clue shows, between two reviews" {
  room = ChartRoom.new()
  played = play_team(room.design, room.team)
  expect played.rehearsal.events.last() == escape(5m + 45s)
  expect played.script == [Cue { at: 2m, action: :set(room.torch, 3) }, pull(5m + 45s, room.switch)]
}

test "a look needs every clue at once, and misses one that a cue hides in the same instant" {
  var design = Design.new(), team = Team {}
  [switch, left, right] = add_levers(edit design, 3) else panic("there are three")
  chart = design.puzzle(PuzzlePlan { ..required(switch), clues: [left.at(1), right.at(1)] })
  team.steps[chart] = [:look, :look, :set(switch, 1)]
  script = [pull(1m, left), pull(2m, right), Cue { at: 2m, action: :set(left, 0) }, pull(3m, left)]
  expect play_team(design, team, script).script == script[..] + [pull(3m, switch)]
}

test "the earliest-added puzzle's step goes first, and the room reacts before the next" {
  var design = Design.new(), team = Team { groups: 2 }
  levers = add_levers(edit design, 4)
  lock = design.puzzle(required(levers[0]))
  door = design.puzzle(PuzzlePlan { ..required(levers[1]), after: [lock] })
  safe = design.puzzle(required(levers[2]))
  team.steps[safe] = solves_in(1m, levers[2])
  team.steps[door] = [:look, :set(levers[1], 1)]
  team.steps[lock] = solves_in(1m, levers[0]) + [:set(levers[3], 1)]
  expect play_team(design, team).script == levers[..3].map(lever => pull(1m, lever))
}

test "a bad step is refused, even if it's never reached" {
  var cell = Cell.new()
  script: List<Cue> = each([], [Cue { at: 4m, action: :emergency }])
  cell.team.steps[cell.door] = [:think(6m), :set(cell.levers[1], 2)]
  expect play_team(cell.design, cell.team, script) fails BadTeam.bad_step(
    "door",
    1,
    :no_such_level("lever"),
  )
}

fn Cell.refusal(self, team: Team) -> Text {
  _ = play_team(@design, team) catch e { return "{e}" }
  "accepted"
}

test "a team's refusal gives the reason" {
  var cell = Cell.new(), other = copy cell.design
  foreign = add_levers(edit other, 2)
  stray = other.puzzle(required(foreign[0]))

  // The first foreign sensor now has the place of a prop, and the second has no place.
  _ = cell.design.prop("box", ["shut", "open"])
  expect cell.refusal(Team { groups: each(0, -1) }) == "a team needs at least one group"
  expect cell.refusal(Team { saving: -1us }) == "a team's saving can't be negative"
  expect cell.refusal(Team { patience: each(0s, -1us) })
    == "a team's patience has to be more than zero"
  expect cell.refusal(Team { steps: Map.of_pairs([(stray, [])]) })
    == "a team has steps for a puzzle from another design"

  cell.team.steps[cell.lock] = [:wait(0s), each(:think(-1us), :wait(-1us))]
  expect cell.refusal(cell.team) == "step 1 for lock: its time is negative"
  cell.team.steps[cell.lock] = [:set(foreign[each(0, 1)], 0)]
  expect cell.refusal(cell.team) == "step 0 for lock: its sensor is from another design"
  cell.team.steps[cell.lock] = [:set(cell.levers[0], 2)]
  expect cell.refusal(cell.team) == "step 0 for lock: it gives lever a level that it doesn't have"
}

test "a bad cue is named by its place in my script, and not among the team's moves" {
  cell = Cell.new()
  script = [Cue { at: 20m, action: :set(cell.levers[0], 2) }, Cue { at: 5m, action: :ask_for_hint }]
  expect play_team(cell.design, cell.team, script) fails BadCue {
    cue: 0,
    problem: :no_such_level(_),
  }
}
