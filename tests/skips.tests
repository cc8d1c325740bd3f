// The game master skips a puzzle by name.
import puzzleroom { BadCue, Bonus, Cue, Design, Event, Game, Hint, Latch, Object, Playthrough }
import puzzleroom { Puzzle, PuzzlePlan, Rehearsal, Room, Sensor, Settings, Shortcut, Team }
import ./helpers { add_levers, optional, play, play_team, pull, required, solves_in }
import ./support/shorthand { escape, skip, time_up }
import ./support/sketch { Sketch }

// The orrery's shortcut removes its crank, and opens the drawer that has the door's key.
type OrreryRoom {
  design: Design,
  orrery: Puzzle,
  door: Puzzle,
  door_switch: Sensor,
  crank: Object,
  latch: Latch,
  team: Team,
}

fn OrreryRoom.new() -> OrreryRoom {
  var design = Design.new(), team = Team {}
  orrery_switch = design.sensor("the orrery's switch")
  door_switch = design.sensor("the door's switch")
  drawer = design.prop("the drawer", ["shut", "open"])
  latch = design.latch("the drawer's latch", drawer.is_in("open"))
  crank = design.object("the crank", "on its hook")
  key = design.object("the key", "in the drawer")
  orrery = design.puzzle(PuzzlePlan {
    ..required(orrery_switch, needs: [crank]),
    name: "the orrery",
    role: :optional(Shortcut { moves: [drawer.state("open")], removes: [crank] }),
    gives: [key],
  })

  door = design.puzzle(PuzzlePlan {
    ..required(door_switch, needs: [key]),
    name: "the door",
    takes: 5m,
    hints: ["Turn the key."],
  })

  team.steps[orrery] = solves_in(8m, orrery_switch)
  team.steps[door] = solves_in(4m, door_switch)
  OrreryRoom { design, orrery, door, door_switch, crank, latch, team }
}

fn OrreryRoom.compiled(self) -> Room { Room.compile(@design, Settings { time_limit: 30m }) }

fn OrreryRoom.shortcut(self, at: Duration) -> List<Event> {
  [
    Event { at, what: :skipped(@orrery) },
    Event { at, what: :removed(@crank) },
    Event { at, what: :latch_released(@latch) },
  ]
}

fn OrreryRoom.door_hint(self, at: Duration) -> Event {
  Event { at, what: :hint(Hint { puzzle: @door, number: 1 }) }
}

fn OrreryRoom.door_opens(self, at: Duration) -> List<Event> {
  [Event { at, what: :solved(@door) }, escape(at)]
}

test "a skip takes the shortcut at once, and brings the team to the next puzzle" {
  room = OrreryRoom.new()
  compiled = room.compiled()
  rehearsal = Rehearsal.play(compiled, [skip(2m + 10s, room.orrery), pull(9m, room.door_switch)])
  expect rehearsal.events
    == room.shortcut(2m + 10s) + [room.door_hint(7m + 30s)] + room.door_opens(9m)
  expect rehearsal.checklist.map(chore => compiled.chore_text(chore)) == [
    "put back the crank (on its hook)",
    "put back the key (in the drawer)",
    "set the door's switch to 0",
    "reset the drawer to shut",
    "close and lock the drawer's latch",
    "lock the exit",
  ]
}

test "a puzzle can be skipped in a live game" {
  room = OrreryRoom.new()
  var game = Game.new(room.compiled())
  game.run_until(2m + 10s)
  game.apply(:skip(room.orrery))
  expect game.take_events() == room.shortcut(2m + 10s)
  expect game.status(room.orrery) == :skipped and game.whereabouts(room.crank) == :removed
}

test "a team drops a skipped puzzle, even as it's about to solve it" {
  room = OrreryRoom.new()
  (at, out) = each((2m + 10s, 6m + 10s), (8m, 12m))
  played = play_team(room.design, room.team, [skip(at, room.orrery)])
  expect played.rehearsal.events == room.shortcut(at) + room.door_opens(out)
  expect played.script == [skip(at, room.orrery), pull(out, room.door_switch)]
}

test "a skip only restarts a team's patience if it's taken" {
  room = OrreryRoom.new()
  skips: List<Cue> = [skip(2m + 10s, room.orrery), skip(4m, room.orrery)]
  played = play_team(room.design, Team { ..room.team, patience: 3m }, skips)
  expect played.rehearsal.events
    == room.shortcut(2m + 10s) + [room.door_hint(5m + 10s)] + room.door_opens(6m + 10s)
  expect played.script
    == skips + [Cue { at: 5m + 10s, action: :ask_for_hint }, pull(6m + 10s, room.door_switch)]
}

test "a skip is only taken once the team has come to its puzzle, and until that's solved" {
  var design = Design.new()
  levers = add_levers(edit design, 3)
  lock = design.puzzle(PuzzlePlan { ..required(levers[0]), takes: 5m })
  maze = design.puzzle(PuzzlePlan { ..optional(levers[1]), takes: 5m, after: [lock] })
  door = design.puzzle(PuzzlePlan { ..required(levers[2]), takes: 5m, after: [maze] })
  moves: List<Cue> = [pull(2m, levers[0]), pull(6m, levers[2])]
  skips: List<Cue> = [skip(1m, maze), skip(3m + 10s, maze)]
  unlocked = Event { at: 2m, what: :solved(lock) }
  opened = Event { at: 6m, what: :solved(door) }

  expect play(design, moves + skips)
    == [unlocked, Event { at: 3m + 10s, what: :skipped(maze) }, opened, escape(6m)]
  expect play(design, moves + skips + [pull(3m, levers[1])])
    == [unlocked, Event { at: 3m, what: :solved(maze) }, opened, escape(6m)]
  expect play(design, moves + [skip(2m, maze)])
    == [unlocked, Event { at: 2m, what: :skipped(maze) }, opened, escape(6m)]
  expect play(design, [skip(2m, maze)] + moves) == [unlocked, opened, escape(6m)]
}

test "a skip withdraws a bonus for good, but only once it has been offered" {
  var design = Design.new()
  levers = add_levers(edit design, 3)
  lock = design.puzzle(PuzzlePlan { ..required(levers[0]), takes: 15m })
  door = design.puzzle(PuzzlePlan { ..required(levers[1]), takes: 5m, after: [lock] })
  bonus = design.puzzle(PuzzlePlan { ..required(levers[2]), takes: 8m, role: :bonus(Bonus {}) })
  script = [pull(4m, levers[0]), pull(10m, levers[1]), skip(4m + 10s, bonus), skip(5m + 10s, bonus)]
  expect play(design, script) == [
    Event { at: 4m, what: :solved(lock) },
    Event { at: 4m + 30s, what: :offered(bonus) },
    Event { at: 5m + 10s, what: :skipped(bonus) },
    Event { at: 10m, what: :solved(door) },
    escape(10m),
  ]
}

test "a skip changes nothing once the game has ended" {
  room = OrreryRoom.new()
  emergency = Cue { at: 1m, action: :emergency }
  expect Rehearsal.play(room.compiled(), [emergency, skip(2m + 10s, room.orrery)])
    == Rehearsal.play(room.compiled(), [emergency])
}

test "a skip of a required puzzle, or of one that the room lacks, is refused even after the end" {
  room = OrreryRoom.new()
  var larger = copy room.design
  foreign = larger.puzzle(optional(room.door_switch))
  (puzzle, reason) = each(
    (room.door, "cue 0: an action skips the door, which is required and so has no shortcut"),
    (foreign, "cue 0: an action has a handle from another design"),
  )

  var script: List<Cue> = [skip(2m + 10s, puzzle)], reasons = List<Text>()
  if each(false, true) { script.push(Cue { at: 1m, action: :emergency }) }
  _ = Rehearsal.play(room.compiled(), script) catch e { reasons.push("{e}") }
  _ = Playthrough.play(room.compiled(), room.team, script) catch e { reasons.push("{e}") }
  expect reasons == [reason, reason]
}

test "a skip isn't taken while a required puzzle needs what it removes, even after a glitch" {
  var design = Design.new()
  levers = add_levers(edit design, 3)
  lens = design.object("lens", "shelf")
  cabinet = design.puzzle(PuzzlePlan { ..optional(levers[0], removes: [lens]), takes: 1m })
  telescope = design.puzzle(required(levers[1], needs: [lens]))
  _ = design.puzzle(required(levers[2]))
  script = [
    skip(1m, cabinet),
    Cue { at: 2m, action: :fault(levers[1], :stuck(1)) },
    Cue { at: 3m, action: :repair(levers[1]) },
    skip(4m, cabinet),
    pull(5m, levers[1]),
    skip(6m, cabinet),
  ]

  expect play(design, script) == [
    Event { at: 2m, what: :solved(telescope) },
    Event { at: 6m, what: :skipped(cabinet) },
    Event { at: 6m, what: :removed(lens) },
    Event { at: 30m, what: :exit_released(:time_up) },
  ]
}

test "a skip goes by who needs an object now, and not at the last review" {
  var design = Design.new()
  levers = add_levers(edit design, 4)
  lens = design.object("lens", "shelf")
  cabinet = design.puzzle(PuzzlePlan { ..optional(levers[0], removes: [lens]), takes: 1m })
  _ = design.puzzle(required(levers[1]))
  chart = design.puzzle(PuzzlePlan { ..optional(levers[2]), takes: 1m, needs: [lens] })
  gate = design.puzzle(PuzzlePlan { ..required(levers[3]), takes: 1m, after: [chart] })

  // The chart keeps the lens until the gate is solved. It then lasts until the next review.
  script = [skip(5s, cabinet), pull(10s, levers[3]), skip(15s, cabinet)]
  expect play(design, script).filter(event => event.at <= 1m) == [
    Event { at: 10s, what: :solved(gate) },
    Event { at: 15s, what: :skipped(cabinet) },
    Event { at: 15s, what: :removed(lens) },
    Event { at: 30s, what: :skipped(chart) },
  ]
}

test "a skip starts no review, and the next one goes by the chain that's left" {
  var design = Design.new()
  levers = add_levers(edit design, 3)
  maze = design.puzzle(PuzzlePlan { ..optional(levers[0]), takes: 15m })
  _ = design.puzzle(PuzzlePlan { ..required(levers[1]), after: [maze] })
  bonus = design.puzzle(PuzzlePlan { ..required(levers[2]), role: :bonus(Bonus {}) })

  // A cue comes after the review of its own instant.
  at = each(1m, 1m + 10s)
  expect play(design, [skip(at, maze)]).first_items(2)
    == [Event { at, what: :skipped(maze) }, Event { at: 1m + 30s, what: :offered(bonus) }]
}

test "a skip's moves may solve the last puzzle" {
  var design = Design.new()
  vault = design.prop("vault", ["shut", "open"])
  role = Shortcut { moves: [vault.state("open")] }
  maze = design.puzzle(PuzzlePlan { ..required(design.sensor("lever")), role: :optional(role) })
  crack = design.puzzle(PuzzlePlan { name: "vault", solved_when: vault.is_in("open"), takes: 5m })
  expect play(design, [skip(-1m, maze)])
    == [Event { at: 0s, what: :skipped(maze) }, Event { at: 0s, what: :solved(crack) }, escape(0s)]
}
