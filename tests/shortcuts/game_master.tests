// The game master skips a puzzle by name.
import puzzleroom { Cue, Event, Latch, Object, Playthrough, Puzzle, Rehearsal }
import random
import ../support/random_team { Trial, any_cue, any_skips }
import ../support/shorthand {
  escape, hint, offered, removed, request, skip, skipped, solved, time_up,
}
import ../support/sketch { Sketch, bonus, optional }

// The orrery's shortcut removes its crank, and opens the drawer that has the door's key.
type Observatory { room: Sketch, orrery: Puzzle, door: Puzzle, crank: Object, latch: Latch }

fn Observatory.new() -> Observatory {
  var room = Sketch()
  drawer = room.design.prop("the drawer", ["shut", "open"])
  latch = room.design.latch("the drawer's latch", drawer.is_in("open"))
  crank = room.design.object("the crank", "on its hook")
  key = room.design.object("the key", "in the drawer")
  role = optional(moves: [drawer.state("open")], removes: [crank])
  orrery = room.add(10m, role, needs: [crank], gives: [key], name: "the orrery")
  door = room.add(5m, needs: [key], hints: ["Turn the key."], name: "the door")
  room.solve_in(8m, orrery)
  room.solve_in(4m, door)
  Observatory { room, orrery, door, crank, latch }
}

fn Observatory.shortcut(self, at: Duration) -> List<Event> {
  [skipped(at, @orrery), removed(at, @crank), Event { at, what: :latch_released(@latch) }]
}

fn Observatory.door_opens(self, at: Duration) -> List<Event> { [solved(at, @door), escape(at)] }

test "a skip takes the shortcut at once, and brings the team to the next puzzle" {
  observatory = Observatory()
  Observatory { room, orrery, door, .. } = observatory
  compiled = room.compile()
  rehearsal = Rehearsal.play(compiled, [skip(2m + 10s, orrery), room.pull(9m, door)])
  expect rehearsal.events
    == observatory.shortcut(2m + 10s) + [hint(7m + 30s, door, 1)] + observatory.door_opens(9m)
  expect rehearsal.checklist.map(chore => compiled.chore_text(chore)) == [
    "put back the crank (on its hook)",
    "put back the key (in the drawer)",
    "set the door's lever to 0",
    "reset the drawer to shut",
    "close and lock the drawer's latch",
    "lock the exit",
  ]
}

test "a puzzle can be skipped in a live game" {
  observatory = Observatory()
  Observatory { room, orrery, crank, .. } = observatory
  var game = room.start()
  game.run_until(2m + 10s)
  game.apply(:skip(orrery))
  expect game.take_events() == observatory.shortcut(2m + 10s)
  expect game.status(orrery) == :skipped and game.whereabouts(crank) == :removed
}

test "a team drops a skipped puzzle, even as it's about to solve it" {
  observatory = Observatory()
  Observatory { room, orrery, door, .. } = observatory
  (at, out) = each((2m + 10s, 6m + 10s), (8m, 12m))
  played = room.play_team([skip(at, orrery)])
  expect played.rehearsal.events == observatory.shortcut(at) + observatory.door_opens(out)
  expect played.script == [skip(at, orrery), room.pull(out, door)]
}

test "a skip only restarts a team's patience if it's taken" {
  var observatory = Observatory()
  observatory.room.team.patience = 3m
  Observatory { room, orrery, door, .. } = observatory
  skips: List<Cue> = [skip(2m + 10s, orrery), skip(4m, orrery)]
  played = room.play_team(skips)
  expect played.rehearsal.events
    == observatory.shortcut(2m + 10s) + [hint(5m + 10s, door, 1)] + observatory.door_opens(6m + 10s)
  expect played.script == skips + [request(5m + 10s), room.pull(6m + 10s, door)]
}

test "a skip is only taken once the team has come to its puzzle, and until that's solved" {
  var room = Sketch()
  lock = room.add(5m)
  maze = room.add(5m, optional(), after: [lock])
  door = room.add(5m, after: [maze])
  moves: List<Cue> = [room.pull(2m, lock), room.pull(6m, door)]
  skips: List<Cue> = [skip(1m, maze), skip(3m + 10s, maze)]
  unlocked = solved(2m, lock)
  opened = solved(6m, door)

  expect room.play(moves + skips) == [unlocked, skipped(3m + 10s, maze), opened, escape(6m)]
  expect room.play(moves + skips + [room.pull(3m, maze)])
    == [unlocked, solved(3m, maze), opened, escape(6m)]
  expect room.play(moves + [skip(2m, maze)]) == [unlocked, skipped(2m, maze), opened, escape(6m)]
  expect room.play([skip(2m, maze)] + moves) == [unlocked, opened, escape(6m)]
}

test "a skip withdraws a bonus for good, but only once it has been offered" {
  var room = Sketch()
  lock = room.add(15m)
  door = room.add(5m, after: [lock])
  extra = room.add(8m, bonus())
  script = [room.pull(4m, lock), room.pull(10m, door), skip(4m + 10s, extra), skip(5m + 10s, extra)]
  expect room.play(script) == [
    solved(4m, lock),
    offered(4m + 30s, extra),
    skipped(5m + 10s, extra),
    solved(10m, door),
    escape(10m),
  ]
}

test "a skip changes nothing once the game has ended" {
  Observatory { room, orrery, .. } = Observatory()
  emergency = Cue { at: 1m, action: :emergency }
  expect Rehearsal.play(room.compile(), [emergency, skip(2m + 10s, orrery)])
    == Rehearsal.play(room.compile(), [emergency])
}

test "a skip of a required puzzle, or of one that the room lacks, is refused even after the end" {
  Observatory { room, door, .. } = Observatory()
  var larger = copy room
  foreign = larger.add(10m, optional())
  (puzzle, reason) = each(
    (door, "cue 0: an action skips the door, which is required and so has no shortcut"),
    (foreign, "cue 0: an action has a handle from another design"),
  )

  var script: List<Cue> = [skip(2m + 10s, puzzle)], reasons = List<Text>()
  if each(false, true) { script.push(Cue { at: 1m, action: :emergency }) }
  _ = Rehearsal.play(room.compile(), script) catch e { reasons.push("{e}") }
  _ = Playthrough.play(room.compile(), room.team, script) catch e { reasons.push("{e}") }
  expect reasons == [reason, reason]
}

test "a skip isn't taken while a required puzzle needs what it removes, even after a glitch" {
  var room = Sketch()
  lens = room.object("lens")
  riddle = room.add(1m, optional(removes: [lens]))
  telescope = room.add(10m, needs: [lens])
  _ = room.add(10m)
  skips = [1m, 4m, 6m].map(at => skip(at, riddle))
  expect room.play(skips + room.glitch(2m, telescope, lasts: 1m) + [room.pull(5m, telescope)])
    == [solved(2m, telescope), skipped(6m, riddle), removed(6m, lens), time_up]
}

test "a skip goes by who needs an object now, and not at the last review" {
  var room = Sketch()
  lens = room.object("lens")
  riddle = room.add(1m, optional(removes: [lens]))
  _ = room.add(10m)
  chart = room.add(1m, optional(), needs: [lens])
  gate = room.add(1m, after: [chart])

  // The chart keeps the lens until the gate is solved. It then lasts until the next review.
  script = [skip(5s, riddle), room.pull(10s, gate), skip(15s, riddle)]
  expect room.play(script).filter(event => event.at <= 1m)
    == [solved(10s, gate), skipped(15s, riddle), removed(15s, lens), skipped(30s, chart)]
}

test "a skip starts no review, and the next one goes by the chain that's left" {
  var room = Sketch()
  maze = room.add(15m, optional())
  _ = room.add(10m, after: [maze])
  extra = room.add(10m, bonus())

  // A cue comes after the review of its own instant.
  at = each(1m, 1m + 10s)
  expect room.play([skip(at, maze)]).first_items(2) == [skipped(at, maze), offered(1m + 30s, extra)]
}

test "a skip's moves may solve the last puzzle" {
  var room = Sketch()
  vault = room.add_cabinet(5m)
  maze = room.add(10m, optional(moves: [vault.open]))
  expect room.play([skip(-1m, maze)]) == [skipped(0s, maze), solved(0s, vault.puzzle), escape(0s)]
}

test "a team's game is the same without a skip that isn't taken" (seed: u32) {
  var rng = random.new(seed)
  trial = Trial.new(edit rng)
  cues = List.filled_by(rng.below(8), _ => any_cue(edit rng, trial.sensors))
  script = cues + any_skips(edit rng, trial.story)
  played = Playthrough.play(trial.room, trial.team, script)
  for place, cue in script {
    :skip(puzzle) = cue.action else continue
    if played.rehearsal.events.has(skipped(max(cue.at, 0s), puzzle)) { continue }

    without = Playthrough.play(trial.room, trial.team, script[..place] + script[place + 1..])
    expect without.rehearsal == played.rehearsal
    expect without.script.filter(other => other != cue)
      == played.script.filter(other => other != cue)
  }
}
