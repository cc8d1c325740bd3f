// A sensor's glitch counts as solving a puzzle, but the team still needs that puzzle's objects.
import puzzleroom { Bonus, Cue, Design, Event, Game, Object, Puzzle, PuzzlePlan, Role, Room }
import puzzleroom { Sensor, Settings, Shortcut }
import ./helpers { add_levers, optional, play, required }
import ./support/shorthand { news }

// A 5-minute plate that needs the lens, then an optional 25-minute maze whose shortcut removes the
// lens, then a required 10-minute door.
type Hall { design: Design, switch: Sensor, lens: Object, plate: Puzzle, maze: Puzzle }

fn Hall.new(plate_role: Role = :required) -> Hall {
  var design = Design.new()
  levers = add_levers(edit design, 3)
  lens = design.object("lens", "shelf")
  plate = design.puzzle(PuzzlePlan { ..required(levers[0], [lens]), takes: 5m, role: plate_role })
  maze = design.puzzle(PuzzlePlan { ..optional(levers[1], [lens]), takes: 25m, after: [plate] })
  _ = design.puzzle(PuzzlePlan { ..required(levers[2]), after: [maze] })
  Hall { design, switch: levers[0], lens, plate, maze }
}

fn glitch(switch: Sensor) -> List<Cue> {
  [
    Cue { at: 1m + 10s, action: :fault(switch, :stuck(1)) },
    Cue { at: 1m + 10s + 1ms, action: :repair(switch) },
  ]
}

test "after a glitch, the lens stays until the plate is really set" {
  hall = Hall.new()
  script = glitch(hall.switch) + [Cue { at: 8m + 10s, action: :set(hall.switch, 1) }]
  expect play(hall.design, script) == [
    Event { at: 1m + 10s, what: :solved(hall.plate) },
    Event { at: 8m + 30s, what: :skipped(hall.maze) },
    Event { at: 8m + 30s, what: :removed(hall.lens) },
    Event { at: 30m, what: :exit_released(:time_up) },
  ]

  expect play(hall.design, glitch(hall.switch)) == [
    Event { at: 1m + 10s, what: :solved(hall.plate) },
    Event { at: 30m, what: :exit_released(:time_up) },
  ]
}

test "a plate that's really set doesn't hold up the shortcut" {
  hall = Hall.new()
  expect play(hall.design, [Cue { at: 1m + 10s, action: :set(hall.switch, 1) }]) == [
    Event { at: 1m + 10s, what: :solved(hall.plate) },
    Event { at: 1m + 30s, what: :skipped(hall.maze) },
    Event { at: 1m + 30s, what: :removed(hall.lens) },
    Event { at: 30m, what: :exit_released(:time_up) },
  ]
}

test "an optional plate keeps the lens too, since a required puzzle comes after it" {
  hall = Hall.new(:optional(Shortcut {}))
  script = glitch(hall.switch) + [Cue { at: 26m + 10s, action: :set(hall.switch, 1) }]
  expect play(hall.design, script, time_limit: 40m) == [
    Event { at: 1m + 10s, what: :solved(hall.plate) },
    Event { at: 26m + 30s, what: :skipped(hall.maze) },
    Event { at: 26m + 30s, what: :removed(hall.lens) },
    Event { at: 40m, what: :exit_released(:time_up) },
  ]
}

test "a bonus isn't withdrawn while that would take the lens from a plate that glitched" {
  var design = Design.new()
  levers = add_levers(edit design, 3)
  lens = design.object("lens", "shelf")
  plate = design.puzzle(PuzzlePlan { ..required(levers[0], [lens]), takes: 5m })
  _ = design.puzzle(PuzzlePlan { ..required(levers[1]), after: [plate] })
  role = Bonus { shortcut: Shortcut { removes: [lens] } }
  extra = design.puzzle(PuzzlePlan { ..required(levers[2]), takes: 8m, role: :bonus(role) })

  // The bonus stops fitting at 26 minutes.
  script = glitch(levers[0]) + [Cue { at: 28m + 10s, action: :set(levers[0], 1) }]
  expect play(design, script) == [
    Event { at: 0s, what: :offered(extra) },
    Event { at: 1m + 10s, what: :solved(plate) },
    Event { at: 28m + 30s, what: :skipped(extra) },
    Event { at: 28m + 30s, what: :removed(lens) },
    Event { at: 30m, what: :exit_released(:time_up) },
  ]
}

test "a side puzzle that glitched keeps no objects" {
  var design = Design.new()
  levers = add_levers(edit design, 3)
  lens = design.object("lens", "shelf")
  plate = design.puzzle(PuzzlePlan { ..optional(levers[0]), takes: 1m, needs: [lens] })
  maze = design.puzzle(PuzzlePlan { ..optional(levers[1], [lens]), takes: 25m, after: [plate] })
  _ = design.puzzle(required(levers[2]))
  expect play(design, glitch(levers[0])) == [
    Event { at: 1m + 10s, what: :solved(plate) },
    Event { at: 1m + 30s, what: :skipped(maze) },
    Event { at: 1m + 30s, what: :removed(lens) },
    Event { at: 30m, what: :exit_released(:time_up) },
  ]
}

test "nor does a vital one that was skipped" {
  hall = Hall.new(:optional(Shortcut {}))
  var game = Game.new(Room.compile(hall.design, Settings { time_limit: 10m }))
  expect news(edit game) == [:skipped(hall.plate), :skipped(hall.maze), :removed(hall.lens)]
}

test "a button's puzzle keeps its objects, unless a prop remembers the press" {
  var design = Design.new()
  levers = add_levers(edit design, 2)
  button = design.sensor("button")
  relay = design.prop("relay", ["off", "on"])
  design.rule(relay, "off", "on", [button.at(1)])
  lens = design.object("lens", "shelf")
  is_remembered = each(false, true)
  solved_when = if is_remembered { relay.is_in("on") } else { button.at(1) }
  press = design.puzzle(PuzzlePlan { name: "button", solved_when, takes: 5m, needs: [lens] })
  maze = design.puzzle(PuzzlePlan { ..optional(levers[0], [lens]), takes: 25m, after: [press] })
  _ = design.puzzle(PuzzlePlan { ..required(levers[1]), after: [maze] })

  var game = Game.new(Room.compile(design, Settings { time_limit: 30m }))
  game.apply(:set(button, 1))
  game.apply(:set(button, 0))
  game.run_until(29m)
  expect game.status(press) == :solved and (game.whereabouts(lens) == :removed) == is_remembered
}

test "a shortcut doesn't wait for an object that's already gone" {
  var hall = Hall.new()
  lever = hall.design.sensor("lever")
  plan = PuzzlePlan { ..optional(lever, [hall.lens]), takes: 4m, after: [hall.maze] }
  riddle = hall.design.puzzle(plan)
  script = [
    Cue { at: 1m + 10s, action: :set(hall.switch, 1) },
    Cue { at: 2m, action: :set(hall.switch, 0) },
  ]

  expect play(hall.design, script) == [
    Event { at: 1m + 10s, what: :solved(hall.plate) },
    Event { at: 1m + 30s, what: :skipped(hall.maze) },
    Event { at: 1m + 30s, what: :removed(hall.lens) },
    Event { at: 27m, what: :skipped(riddle) },
    Event { at: 30m, what: :exit_released(:time_up) },
  ]
}

test "a glitch takes the puzzles before it off the way out, so those keep no objects" {
  var design = Design.new()
  levers = add_levers(edit design, 4)
  crank = design.object("crank", "shelf")
  key = design.object("key", "chest")
  _ = design.puzzle(PuzzlePlan { ..optional(levers[0], [key]), needs: [crank], gives: [key] })
  plate = design.puzzle(required(levers[1], [key]))
  maze = design.puzzle(PuzzlePlan { ..optional(levers[2], [crank]), takes: 25m })
  _ = design.puzzle(PuzzlePlan { ..required(levers[3]), after: [maze] })

  // The plate does keep its key, so the chest's shortcut waits.
  events = play(design, glitch(levers[1]))
  expect events.map(event => event.what)
    == [:solved(plate), :skipped(maze), :removed(crank), :exit_released(:time_up)]
}
