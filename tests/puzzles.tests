// Which chains of puzzles a design accepts, and what solving one does.
import ./support/shorthand { news }
import ./support/sketch { Sketch, optional }

test "a solved puzzle gives its objects, and the last one releases the exit" {
  var room = Sketch()
  key = room.object("key")
  torch = room.object("torch")
  safe = room.add(10m, needs: [torch], gives: [key])
  door = room.add(10m, needs: [key])

  var game = room.start()
  expect game.whereabouts(key) == :hidden and game.whereabouts(torch) == :in_hand
  for level in [u8(1), 0, 1] { game.apply(:set(room.levers[safe], level)) }
  expect news(edit game) == [:solved(safe)]
  expect game.whereabouts(key) == :in_hand and game.status(door) == :in_play
  game.apply(:set(room.levers[door], 1))
  expect news(edit game) == [:solved(door), :exit_released(:escaped)]
}

test "only the required puzzles decide when the exit opens" {
  var room = Sketch()
  riddle = room.add(10m, optional())
  var game = room.start()
  game.apply(:set(room.levers[riddle], 1))
  expect game.ending is none

  door = room.add(10m)
  game = room.start()
  game.apply(:set(room.levers[door], 1))
  expect game.ending == :escaped
}

test "a shorted sensor can solve a puzzle early, but the others still have to be solved" {
  var room = Sketch()
  lock = room.add(10m)
  door = room.add(10m, after: [lock])

  var game = room.start()
  game.apply(:fault(room.levers[door], :stuck(1)))
  expect news(edit game) == [:solved(door)]
  game.apply(:set(room.levers[lock], 1))
  expect game.ending == :escaped
}

test "a chain that no team could follow is refused" {
  var room = Sketch()
  key = room.object("key")
  coin = room.object("coin")
  expect room.add(10m, needs: [key], gives: [key]) fails :needed_too_soon(_)
  expect room.add(0s) fails :not_positive(_)

  safe = room.add(10m, needs: [key], gives: [coin])
  expect room.add(10m, gives: [key]) fails :needed_too_soon("key")
  expect room.add(10m, gives: [coin]) fails :given_twice("coin")

  var other = Sketch()
  expect other.add(10m, after: [safe]) fails :foreign_handle
  expect other.add(10m, needs: [key]) fails :foreign_handle
  expect other.add(10m, gives: [key]) fails :foreign_handle
}

test "a copy of a game has a future of its own" {
  var room = Sketch()
  door = room.add(10m)
  var game = room.start()
  var other = copy game
  game.apply(:set(room.levers[door], 1))
  other.run_until(1h)
  expect game.ending == :escaped and other.ending == :time_up
}
