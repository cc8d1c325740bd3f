import puzzleroom { Cue, Design, Event, Hint, Playthrough, Puzzle, PuzzlePlan, Sensor, Step, Team }
import ./helpers { add_levers, lever_plan, optional, play_team, pull, required, solves_in }
import ./support/shorthand { escape }

fn hint(at: Duration, puzzle: Puzzle, number: Int) -> Event {
  Event { at, what: :hint(Hint { puzzle, number }) }
}

fn solve(at: Duration, puzzle: Puzzle) -> Event { Event { at, what: :solved(puzzle) } }

fn request(at: Duration) -> Cue { Cue { at, action: :ask_for_hint } }

test "a hint shortens a think that's under way, or one that no group has started" {
  var design = Design.new(), team = Team { saving: 2m }
  levers = add_levers(edit design, 2)
  lock = design.puzzle(required(levers[0]))
  riddle = design.puzzle(PuzzlePlan { ..required(levers[1]), takes: 2m, hints: ["Say it aloud."] })
  team.steps[lock] = solves_in(8m, levers[0])
  team.steps[riddle] = solves_in(5m, levers[1])
  expect play_team(design, team).rehearsal.events
    == [hint(3m, riddle, 1), solve(8m, lock), solve(11m, riddle), escape(11m)]

  team.groups = 2
  expect play_team(design, team).rehearsal.events
    == [hint(3m, riddle, 1), solve(3m, riddle), solve(8m, lock), escape(8m)]
}

// A 5-minute safe with two hints.
type Vault { design: Design, lever: Sensor, safe: Puzzle }

fn Vault.new() -> Vault {
  var design = Design.new()
  lever = design.sensor("lever")
  safe = design.puzzle(lever_plan(lever, takes: 5m))
  Vault { design, lever, safe }
}

// The team does some steps, and then pulls the lever.
fn Vault.play(self, team: Team, steps: List<Step>, script: [Cue] = []) -> Playthrough {
  play_team(
    @design,
    Team { ..team, steps: Map.of_pairs([(@safe, steps + [:set(@lever, 1)])]) },
    script,
  )
}

test "hints shorten thinking, but not waiting" {
  vault = Vault.new()
  expect vault.play(Team { saving: 3m }, [:think(12m), :wait(10s)]).rehearsal.events == [
    hint(5m, vault.safe, 1),
    hint(8m, vault.safe, 2),
    solve(8m + 10s, vault.safe),
    escape(8m + 10s),
  ]
}

test "an impatient team asks for hints, and a step that can end goes before asking" {
  vault = Vault.new()
  team = Team { saving: 3m, patience: 2m }
  played = vault.play(team, [:think(12m), :wait(10s)])
  expect played.rehearsal.events == [
    hint(2m, vault.safe, 1),
    hint(4m, vault.safe, 2),
    solve(6m + 10s, vault.safe),
    escape(6m + 10s),
  ]

  expect played.script == [request(2m), request(4m), request(6m), pull(6m + 10s, vault.lever)]
  expect vault.play(team, [:think(2m)]).script == [pull(2m, vault.lever)]
}

test "a hint that's asked for can end a think in the same instant" {
  vault = Vault.new()
  expect vault.play(Team { saving: 3m, patience: 2m }, [:think(4m)]).script
    == [request(2m), pull(2m, vault.lever)]
}

test "what a think can't use of a saving comes off later ones" {
  vault = Vault.new()

  // The first hint takes 1, 1 and 0:30 off the thinks. The second comes during the last wait.
  steps: List<Step> = [:think(6m), :think(1m), :wait(1m), :think(1m), :wait(2m), :think(3m)]
  expect vault.play(Team { saving: 2m + 30s }, steps).rehearsal.ended_at == 9m
}

test "patience starts again at a solve and a skip, but not at the script's request" {
  var design = Design.new(), team = Team { patience: 7m }
  levers = add_levers(edit design, 3)
  _ = design.puzzle(required(levers[0]))
  _ = design.puzzle(PuzzlePlan { ..required(levers[1]), hints: ["Pull it."] })
  maze = design.puzzle(PuzzlePlan { ..optional(levers[2]), takes: 20m })
  script = [pull(1m, levers[0]), request(9m), request(12m)]
  played = play_team(design, team, script)
  expect played.rehearsal.events.has(Event { at: 23m, what: :skipped(maze) })
  expect played.script == [script[0], request(8m), script[1], script[2], request(15m), request(22m)]
}

test "patience starts again at a hint that wasn't asked for" {
  expect Vault.new().play(Team { patience: 6m }, [:wait(1h)]).script
    == [request(14m), request(20m), request(26m)]
}

test "a time beyond the limit never comes, and a step that's due at the limit is too late" {
  vault = Vault.new()
  forever = Duration.from_seconds(Int.max_value())
  played = vault.play(Team { patience: forever }, [
    :wait(1m),
    each(:think(forever), :wait(forever), :wait(29m)),
  ])
  expect played.script == [] and played.unsolved == [vault.safe]
  expect vault.play(Team { saving: forever }, [:wait(1m), :think(forever)]).rehearsal.ended_at == 5m
}
