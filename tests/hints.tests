import puzzleroom { Design, Event, Game, Hint, Puzzle, PuzzlePlan, Room, Settings }
import ./helpers { add_levers, lever_plan }
import ./support/shorthand { news }

fn hint(at: Duration, puzzle: Puzzle, number: Int) -> Event {
  Event { at, what: :hint(Hint { puzzle, number }) }
}

test "a team that overruns gets each hint once, with a gap between" {
  var design = Design.new()
  puzzle = design.puzzle(lever_plan(design.sensor("lever"), takes: 10m))
  var game = Game.new(Room.compile(design))
  game.run_until(59m)
  expect game.take_events() == [hint(10m, puzzle, 1), hint(13m, puzzle, 2)]
}

test "a team that's short of time gets hints early, on its longest chain" {
  var design = Design.new()
  levers = add_levers(edit design, 3)
  _ = design.puzzle(lever_plan(levers[0], takes: 25m))
  long = design.puzzle(lever_plan(levers[1], takes: 15m))
  _ = design.puzzle(PuzzlePlan { ..lever_plan(levers[2], takes: 15m), after: [long] })
  var game = Game.new(Room.compile(design, Settings { time_limit: 20m }))
  game.run_until(6m)
  expect game.take_events() == [hint(3m, long, 1), hint(6m, long, 2)]
}

test "there's no hint for a puzzle that's solved, or that the team hasn't come to" {
  var design = Design.new()
  levers = add_levers(edit design, 2)
  key = design.object("key", "safe")
  safe = design.puzzle(PuzzlePlan { ..lever_plan(levers[0]), gives: [key] })
  door = design.puzzle(PuzzlePlan { ..lever_plan(levers[1]), needs: [key] })
  var game = Game.new(Room.compile(design))
  game.apply(:ask_for_hint)
  expect game.take_events() == [hint(0s, safe, 1)]

  // The door's ten minutes count from when the key is found.
  game.run_until(8m)
  game.apply(:set(levers[0], 1))
  game.run_until(20m)
  expect game.take_events() == [Event { at: 8m, what: :solved(safe) }, hint(18m, door, 1)]
}

test "there's no hint while a clue is out of sight, even if it was seen before" {
  var design = Design.new()
  torch = design.sensor("UV torch")
  writing = design.prop("writing", ["faded", "glowing"])
  design.rule(writing, "faded", "glowing", [torch.at(1)])
  design.timeout(writing, "glowing", "faded", after: 1m)
  plan = lever_plan(design.sensor("lever"))
  puzzle = design.puzzle(PuzzlePlan { ..plan, clues: [writing.is_in("glowing")] })

  var game = Game.new(Room.compile(design))
  for level in [u8(1), 0] { game.apply(:set(torch, level)) }
  game.run_until(30m)
  game.apply(:ask_for_hint)
  expect news(edit game) == []
  for level in [u8(1), 0] { game.apply(:set(torch, level)) }
  game.run_until(50m)
  expect game.take_events() == [hint(30m + 30s, puzzle, 1)]
}

test "there's no hint once the game has ended" {
  var design = Design.new()
  _ = design.puzzle(lever_plan(design.sensor("lever")))
  var game = Game.new(Room.compile(design))
  game.apply(:emergency)
  game.apply(:ask_for_hint)
  game.run_until(1h)
  expect news(edit game) == [:exit_released(:emergency)]
}
