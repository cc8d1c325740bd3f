// What hints save a team, and when it asks for one.
import puzzleroom { Playthrough, Puzzle, Step, Team }
import ./support/shorthand { escape, hint, request, skipped, solved }
import ./support/sketch { Sketch, optional, two_hints }

test "a hint shortens a think that's under way, or one that no group has started" {
  var room = Sketch()
  lock = room.add(10m)
  riddle = room.add(2m, hints: ["Say it aloud."])
  room.team.saving = 2m
  room.solve_in(8m, lock)
  room.solve_in(5m, riddle)
  expect room.team_events()
    == [hint(3m, riddle, 1), solved(8m, lock), solved(11m, riddle), escape(11m)]

  room.team.groups = 2
  expect room.team_events()
    == [hint(3m, riddle, 1), solved(3m, riddle), solved(8m, lock), escape(8m)]
}

// A 5-minute safe with two hints.
type Vault { room: Sketch, safe: Puzzle }

fn Vault.new() -> Vault {
  var room = Sketch()
  safe = room.add(5m, hints: two_hints)
  Vault { room, safe }
}

// The team does some steps, and then pulls the lever.
fn Vault.play(self, team: Team, steps: List<Step>) -> Playthrough {
  var room = Sketch { ..@room, team }
  room.team.steps[@safe] = steps + [:set(room.levers[@safe], 1)]
  room.play_team()
}

test "hints shorten thinking, but not waiting" {
  vault = Vault()
  expect vault.play(Team { saving: 3m }, [:think(12m), :wait(10s)]).rehearsal.events == [
    hint(5m, vault.safe, 1),
    hint(8m, vault.safe, 2),
    solved(8m + 10s, vault.safe),
    escape(8m + 10s),
  ]
}

test "an impatient team asks for hints, and a step that can end goes before asking" {
  vault = Vault()
  team = Team { saving: 3m, patience: 2m }
  played = vault.play(team, [:think(12m), :wait(10s)])
  expect played.rehearsal.events == [
    hint(2m, vault.safe, 1),
    hint(4m, vault.safe, 2),
    solved(6m + 10s, vault.safe),
    escape(6m + 10s),
  ]

  expect played.script
    == [request(2m), request(4m), request(6m), vault.room.pull(6m + 10s, vault.safe)]
  expect vault.play(team, [:think(2m)]).script == [vault.room.pull(2m, vault.safe)]
}

test "a hint that's asked for can end a think in the same instant" {
  vault = Vault()
  expect vault.play(Team { saving: 3m, patience: 2m }, [:think(4m)]).script
    == [request(2m), vault.room.pull(2m, vault.safe)]
}

test "what a think can't use of a saving comes off later ones" {
  vault = Vault()

  // The first hint takes 1, 1 and 0:30 off the thinks. The second comes during the last wait.
  steps: List<Step> = [:think(6m), :think(1m), :wait(1m), :think(1m), :wait(2m), :think(3m)]
  expect vault.play(Team { saving: 2m + 30s }, steps).rehearsal.ended_at == 9m
}

test "patience starts again at a solve and a skip, but not at the script's request" {
  var room = Sketch()
  lock = room.add(10m)
  _ = room.add(10m, hints: ["Pull it."])
  maze = room.add(20m, optional())

  // This team has no steps, so it only asks.
  room.team = Team { patience: 7m }
  script = [room.pull(1m, lock), request(9m), request(12m)]
  played = room.play_team(script)
  expect played.rehearsal.events.has(skipped(23m, maze))
  expect played.script == [script[0], request(8m), script[1], script[2], request(15m), request(22m)]
}

test "patience starts again at a hint that wasn't asked for" {
  expect Vault().play(Team { patience: 6m }, [:wait(1h)]).script
    == [request(14m), request(20m), request(26m)]
}

test "a time beyond the limit never comes, and a step that's due at the limit is too late" {
  vault = Vault()
  forever = Duration.from_seconds(Int.max_value())
  played = vault.play(Team { patience: forever }, [
    :wait(1m),
    each(:think(forever), :wait(forever), :wait(29m)),
  ])
  expect played.script == [] and played.unsolved == [vault.safe]
  expect vault.play(Team { saving: forever }, [:wait(1m), :think(forever)]).rehearsal.ended_at == 5m
}
