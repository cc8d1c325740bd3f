// Which puzzle gets a hint, and when. team_hints.tests has what a team makes of them.
import ./support/shorthand { hint, news, solved }
import ./support/sketch { Sketch, optional, two_hints }

test "a team that overruns gets each hint once, with a gap between" {
  var room = Sketch(1h)
  puzzle = room.add(10m, hints: two_hints)
  var game = room.start()
  game.run_until(59m)
  expect game.take_events() == [hint(10m, puzzle, 1), hint(13m, puzzle, 2)]
}

test "a team that's short of time gets hints early, on its longest chain" {
  var room = Sketch(20m)
  _ = room.add(25m, hints: two_hints)
  long = room.add(15m, hints: two_hints)
  _ = room.add(15m, after: [long], hints: two_hints)
  var game = room.start()
  game.run_until(6m)
  expect game.take_events() == [hint(3m, long, 1), hint(6m, long, 2)]
}

test "the way out gets a hint before a longer side puzzle does" {
  var room = Sketch(1h)
  _ = room.add(30m, optional(), hints: ["Tilt it."])
  door = room.add(10m, hints: two_hints)
  var game = room.start()
  game.apply(:ask_for_hint)
  expect game.take_events() == [hint(0s, door, 1)]
}

test "there's no hint for a puzzle that's solved, or that the team hasn't come to" {
  var room = Sketch(1h)
  key = room.object("key")
  safe = room.add(10m, gives: [key], hints: two_hints)
  door = room.add(10m, needs: [key], hints: two_hints)
  var game = room.start()
  game.apply(:ask_for_hint)
  expect game.take_events() == [hint(0s, safe, 1)]

  // The door's ten minutes count from when the key is found.
  game.run_until(8m)
  game.apply(:set(room.levers[safe], 1))
  game.run_until(20m)
  expect game.take_events() == [solved(8m, safe), hint(18m, door, 1)]
}

test "there's no hint while a clue is out of sight, even if it was seen before" {
  var room = Sketch(1h)
  torch = room.design.sensor("UV torch")
  writing = room.design.prop("writing", ["faded", "glowing"])
  room.design.rule(writing, "faded", "glowing", [torch.at(1)])
  room.design.timeout(writing, "glowing", "faded", after: 1m)
  puzzle = room.add(10m, clues: [writing.is_in("glowing")], hints: two_hints)

  var game = room.start()
  for level in [u8(1), 0] { game.apply(:set(torch, level)) }
  game.run_until(30m)
  game.apply(:ask_for_hint)
  expect news(edit game) == []
  for level in [u8(1), 0] { game.apply(:set(torch, level)) }
  game.run_until(50m)
  expect game.take_events() == [hint(30m + 30s, puzzle, 1)]
}

test "there's no hint once the game has ended" {
  var room = Sketch(1h)
  _ = room.add(10m, hints: two_hints)
  var game = room.start()
  game.apply(:emergency)
  game.apply(:ask_for_hint)
  game.run_until(1h)
  expect news(edit game) == [:exit_released(:emergency)]
}
