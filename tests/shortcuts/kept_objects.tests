// Which puzzles keep their objects, so that a shortcut that would remove one has to wait.
import puzzleroom { Event, Object, Puzzle, PuzzlePlan, Role }
import ../support/shorthand { news, offered, removed, set, skip, skipped, solved, time_up }
import ../support/shorthand { usual_limit }
import ../support/sketch { Sketch, bonus, optional }

// A puzzle on the way out keeps its objects.

test "a shortcut isn't taken while a required puzzle needs what it removes" {
  var room = Sketch(5m)
  lens = room.object("lens")
  maze = room.add(10m, optional(removes: [lens, lens]))
  telescope = room.add(10m, needs: [lens])
  _ = room.add(10m)

  var game = room.start()
  game.run_until(3m)
  expect news(edit game) == []
  game.apply(:set(room.levers[telescope], 1))
  game.run_until(4m)
  expect news(edit game) == [:solved(telescope), :skipped(maze), :removed(lens)]
}

test "a shortcut isn't taken if it would strand an optional puzzle that a required one waits for" {
  var room = Sketch(5m)
  crank = room.object("crank")
  key = room.object("key")
  _ = room.add(10m, optional(removes: [crank]), gives: [crank])
  _ = room.add(10m, optional(removes: [key]), needs: [crank], gives: [key])
  _ = room.add(10m, needs: [key])

  var game = room.start()
  game.run_until(4m)
  expect news(edit game) == []
}

test "two shortcuts that each remove what the other's puzzle needs both wait, even if asked for" {
  var room = Sketch()
  crank = room.object("crank")
  maze = room.add(25m, optional(removes: [crank]), needs: [crank])
  orrery = room.add(25m, optional(removes: [crank]), needs: [crank])
  _ = room.add(10m, after: [maze, orrery])
  expect room.play([skip(1m, maze), skip(2m, orrery)]) == [time_up]
}

// A glitch counts as solving a puzzle, but the team still needs that puzzle's objects.

// A 5-minute plate that needs the lens, then an optional 25-minute maze whose shortcut removes the
// lens, then a required 10-minute door.
type PlateRoom { room: Sketch, lens: Object, plate: Puzzle, maze: Puzzle }

fn PlateRoom.new(plate_role: Role = :required, time_limit: Duration = usual_limit) -> PlateRoom {
  var room = Sketch(time_limit)
  lens = room.object("lens")
  plate = room.add(5m, plate_role, needs: [lens])
  maze = room.add(25m, optional(removes: [lens]), after: [plate])
  _ = room.add(10m, after: [maze])
  PlateRoom { room, lens, plate, maze }
}

test "after a glitch, the lens stays until the plate is really set" {
  PlateRoom { room, lens, plate, maze } = PlateRoom()
  glitch = room.glitch(1m + 10s, plate)
  expect room.play(glitch + [room.pull(8m + 10s, plate)])
    == [solved(1m + 10s, plate), skipped(8m + 30s, maze), removed(8m + 30s, lens), time_up]
  expect room.play(glitch) == [solved(1m + 10s, plate), time_up]
}

test "a plate that's really set doesn't hold up the shortcut" {
  PlateRoom { room, lens, plate, maze } = PlateRoom()
  expect room.play([room.pull(1m + 10s, plate)])
    == [solved(1m + 10s, plate), skipped(1m + 30s, maze), removed(1m + 30s, lens), time_up]
}

test "an optional plate that glitched keeps the lens, since a required puzzle comes after it" {
  PlateRoom { room, lens, plate, maze } = PlateRoom(optional(), time_limit: 40m)
  expect room.play(room.glitch(1m + 10s, plate) + [room.pull(26m + 10s, plate)]) == [
    solved(1m + 10s, plate),
    skipped(26m + 30s, maze),
    removed(26m + 30s, lens),
    Event { ..time_up, at: 40m },
  ]
}

test "a bonus isn't withdrawn while that would take the lens from a plate that glitched" {
  var room = Sketch()
  lens = room.object("lens")
  plate = room.add(5m, needs: [lens])
  _ = room.add(10m, after: [plate])
  extra = room.add(8m, bonus(removes: [lens]))

  // The bonus stops fitting at 26 minutes.
  expect room.play(room.glitch(1m + 10s, plate) + [room.pull(28m + 10s, plate)]) == [
    offered(0s, extra),
    solved(1m + 10s, plate),
    skipped(28m + 30s, extra),
    removed(28m + 30s, lens),
    time_up,
  ]
}

test "a button's puzzle keeps its objects, unless a prop remembers the press" {
  var room = Sketch()
  button = room.design.sensor("button")
  relay = room.design.prop("relay", ["off", "on"])
  room.design.rule(relay, "off", "on", [button.at(1)])
  lens = room.object("lens")
  is_remembered = each(false, true)
  solved_when = if is_remembered { relay.is_in("on") } else { button.at(1) }
  press = room.design.puzzle(PuzzlePlan { name: "button", solved_when, takes: 5m, needs: [lens] })
  maze = room.add(25m, optional(removes: [lens]), after: [press])
  _ = room.add(10m, after: [maze])

  var game = room.start()
  game.apply(:set(button, 1))
  game.apply(:set(button, 0))
  game.run_until(29m)
  expect game.status(press) == :solved and (game.whereabouts(lens) == :removed) == is_remembered
}

// Nothing else holds a shortcut up.

test "a side puzzle that glitched keeps no objects" {
  var room = Sketch()
  lens = room.object("lens")
  plate = room.add(1m, optional(), needs: [lens])
  maze = room.add(25m, optional(removes: [lens]), after: [plate])
  _ = room.add(10m)
  expect room.play(room.glitch(1m + 10s, plate))
    == [solved(1m + 10s, plate), skipped(1m + 30s, maze), removed(1m + 30s, lens), time_up]
}

test "a vital puzzle that was skipped keeps no objects" {
  PlateRoom { room, lens, plate, maze } = PlateRoom(optional(), time_limit: 10m)
  var game = room.start()
  expect news(edit game) == [:skipped(plate), :skipped(maze), :removed(lens)]
}

test "a glitch takes the puzzles before it off the way out, so those keep no objects" {
  var room = Sketch()
  crank = room.object("crank")
  key = room.object("key")
  _ = room.add(10m, optional(removes: [key]), needs: [crank], gives: [key])
  plate = room.add(10m, needs: [key])
  maze = room.add(25m, optional(removes: [crank]))
  _ = room.add(10m, after: [maze])

  // The plate does keep its key, so the first puzzle's shortcut waits.
  expect room.play(room.glitch(1m + 10s, plate)).map(event => event.what)
    == [:solved(plate), :skipped(maze), :removed(crank), :exit_released(:time_up)]
}

test "a shortcut doesn't wait for an object that's already gone" {
  PlateRoom { room: original, lens, plate, maze } = PlateRoom()
  var room = copy original
  riddle = room.add(4m, optional(removes: [lens]), after: [maze])
  expect room.play([room.pull(1m + 10s, plate), set(2m, room.levers[plate], 0)]) == [
    solved(1m + 10s, plate),
    skipped(1m + 30s, maze),
    removed(1m + 30s, lens),
    skipped(27m, riddle),
    time_up,
  ]
}
