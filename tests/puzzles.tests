import puzzleroom { Design, Game, PuzzlePlan, Room }
import ./helpers { add_levers, lever_plan }
import ./support/shorthand { news }

test "a solved puzzle gives its objects, and the last one releases the exit" {
  var design = Design.new()
  levers = add_levers(edit design, 2)
  key = design.object("key", "safe")
  torch = design.object("torch", "hook")
  safe = design.puzzle(PuzzlePlan { ..lever_plan(levers[0]), needs: [torch], gives: [key] })
  door = design.puzzle(PuzzlePlan { ..lever_plan(levers[1]), needs: [key] })

  var game = Game.new(Room.compile(design))
  expect game.whereabouts(key) == :hidden and game.whereabouts(torch) == :in_hand
  for level in [u8(1), 0, 1] { game.apply(:set(levers[0], level)) }
  expect news(edit game) == [:solved(safe)]
  expect game.whereabouts(key) == :in_hand and game.status(door) == :in_play
  game.apply(:set(levers[1], 1))
  expect news(edit game) == [:solved(door), :exit_released(:escaped)]
}

test "a shorted sensor can solve a puzzle early, but the others still have to be solved" {
  var design = Design.new()
  levers = add_levers(edit design, 2)
  first = design.puzzle(lever_plan(levers[0]))
  last = design.puzzle(PuzzlePlan { ..lever_plan(levers[1]), after: [first] })

  var game = Game.new(Room.compile(design))
  game.apply(:fault(levers[1], :stuck(1)))
  expect news(edit game) == [:solved(last)]
  game.apply(:set(levers[0], 1))
  expect game.ending == :escaped
}

test "a chain that no team could follow is refused" {
  var design = Design.new()
  plan = lever_plan(design.sensor("lever"))
  key = design.object("key", "safe")
  coin = design.object("coin", "till")
  expect design.puzzle(PuzzlePlan { ..plan, needs: [key], gives: [key] }) fails :needed_too_soon(_)
  expect design.puzzle(PuzzlePlan { ..plan, takes: 0s }) fails :not_positive(_)

  first = design.puzzle(PuzzlePlan { ..plan, needs: [key], gives: [coin] })
  expect design.puzzle(PuzzlePlan { ..plan, gives: [key] }) fails :needed_too_soon("key")
  expect design.puzzle(PuzzlePlan { ..plan, gives: [coin] }) fails :given_twice("coin")

  var other = Design.new()
  _ = other.sensor("lever")
  expect other.puzzle(PuzzlePlan { ..plan, after: [first] }) fails :foreign_handle
  expect other.puzzle(PuzzlePlan { ..plan, needs: [key] }) fails :foreign_handle
  expect other.puzzle(PuzzlePlan { ..plan, gives: [key] }) fails :foreign_handle
}

test "a copy of a game has a future of its own" {
  var design = Design.new()
  lever = design.sensor("lever")
  _ = design.puzzle(lever_plan(lever))
  var game = Game.new(Room.compile(design))
  var other = copy game
  game.apply(:set(lever, 1))
  other.run_until(1h)
  expect game.ending == :escaped and other.ending == :time_up
}
