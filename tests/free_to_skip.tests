// No optional puzzle is skipped to make time for a later one that can be skipped in its turn.
import puzzleroom { Bonus, Cue, Design, Event, Hint, Puzzle, PuzzlePlan, Sensor, Shortcut }
import ./helpers { add_levers, optional, play, required }
import ./support/shorthand { time_up }

// An optional 1-minute riddle, then an optional maze, then a required 10-minute door.
type Hall { design: Design, switch: Sensor, riddle: Puzzle, maze: Puzzle }

fn Hall.new(maze_takes: Duration = 25m, does_maze_remove_lens: Bool = false) -> Hall {
  var design = Design.new()
  levers = add_levers(edit design, 3)
  lens = design.object("lens", "shelf")
  riddle = design.puzzle(PuzzlePlan { ..optional(levers[0]), takes: 1m })
  plan = optional(levers[1], removes: if does_maze_remove_lens { [lens] } else { [] })
  maze = design.puzzle(PuzzlePlan { ..plan, takes: maze_takes, after: [riddle] })
  _ = design.puzzle(PuzzlePlan { ..required(levers[2], needs: [lens]), after: [maze] })
  Hall { design, switch: levers[0], riddle, maze }
}

test "a short puzzle isn't skipped to make room for one that's skipped next" {
  hall = Hall.new()
  expect play(hall.design, [Cue { at: 1m + 10s, action: :set(hall.switch, 1) }]) == [
    Event { at: 1m + 10s, what: :solved(hall.riddle) },
    Event { at: 1m + 30s, what: :skipped(hall.maze) },
    time_up,
  ]
}

test "it goes at the last review that leaves time for the door, and the next goes with it" {
  hall = Hall.new()
  expect play(hall.design, []) == [
    Event { at: 19m + 30s, what: :skipped(hall.riddle) },
    Event { at: 19m + 30s, what: :skipped(hall.maze) },
    time_up,
  ]
}

test "a later puzzle counts in full if its shortcut removes what a vital one needs" {
  hall = Hall.new(does_maze_remove_lens: true)
  expect play(hall.design, []) == [Event { at: 0s, what: :skipped(hall.riddle) }, time_up]
}

test "that vital puzzle may be optional itself, but a side puzzle's needs don't matter" {
  var design = Design.new()
  levers = add_levers(edit design, 4)
  lens = design.object("lens", "shelf")
  riddle = design.puzzle(PuzzlePlan { ..optional(levers[0]), takes: 1m })
  maze = design.puzzle(PuzzlePlan { ..optional(levers[1], [lens]), takes: 25m, after: [riddle] })
  chart = design.puzzle(PuzzlePlan { ..optional(levers[2]), needs: [lens], after: [maze] })
  is_vital = each(false, true)
  _ = design.puzzle(PuzzlePlan {
    ..required(levers[3]),
    after: [if is_vital { chart } else { maze }],
  })

  expect play(design, [])[0]
    == Event { at: if is_vital { 0s } else { 19m + 30s }, what: :skipped(riddle) }
}

test "a side puzzle isn't skipped to make room for one that's skipped later" {
  var design = Design.new()
  levers = add_levers(edit design, 4)
  lock = design.puzzle(PuzzlePlan { ..required(levers[0]), takes: 2m })
  maze = design.puzzle(PuzzlePlan { ..optional(levers[1]), takes: 25m, after: [lock] })
  _ = design.puzzle(PuzzlePlan { ..required(levers[2]), after: [maze] })
  riddle = design.puzzle(PuzzlePlan { ..optional(levers[3]), takes: 2m })
  script = [
    Cue { at: 2m + 10s, action: :set(levers[0], 1) },
    Cue { at: 4m + 10s, action: :set(levers[3], 1) },
  ]

  expect play(design, script) == [
    Event { at: 2m + 10s, what: :solved(lock) },
    Event { at: 2m + 30s, what: :skipped(maze) },
    Event { at: 4m + 10s, what: :solved(riddle) },
    time_up,
  ]
}

test "a side puzzle still goes with an object that a withdrawn bonus removes" {
  var hall = Hall.new(maze_takes: 10m)
  levers = add_levers(edit hall.design, 2)
  coin = hall.design.object("coin", "till")
  slot = hall.design.puzzle(PuzzlePlan { ..optional(levers[0]), takes: 1m, needs: [coin] })
  role = Bonus { shortcut: Shortcut { removes: [coin] } }
  extra = hall.design.puzzle(PuzzlePlan { ..required(levers[1]), takes: 3m, role: :bonus(role) })
  expect play(hall.design, []) == [
    Event { at: 0s, what: :offered(extra) },
    Event { at: 9m + 30s, what: :skipped(extra) },
    Event { at: 9m + 30s, what: :removed(coin) },
    Event { at: 9m + 30s, what: :skipped(slot) },
    Event { at: 19m + 30s, what: :skipped(hall.riddle) },
    Event { at: 19m + 30s, what: :skipped(hall.maze) },
    time_up,
  ]
}

test "a chain that fits exactly without the maze is kept, and gets a hint by its full time" {
  var design = Design.new()
  levers = add_levers(edit design, 3)
  riddle = design.puzzle(PuzzlePlan { ..optional(levers[0]), takes: 20m, hints: ["Say it aloud."] })

  // The maze is free to skip, since no other puzzle needs its crank.
  crank = design.object("crank", "shelf")
  maze =
    design.puzzle(PuzzlePlan { ..optional(levers[1], [crank]), needs: [crank], after: [riddle] })
  _ = design.puzzle(PuzzlePlan { ..required(levers[2]), after: [maze] })

  // The riddle needs 5 minutes however long it has taken, so it fits until 15 minutes in.
  expect play(design, []) == [
    Event { at: 3m, what: :hint(Hint { puzzle: riddle, number: 1 }) },
    Event { at: 15m + 30s, what: :skipped(riddle) },
    Event { at: 15m + 30s, what: :skipped(maze) },
    Event { at: 15m + 30s, what: :removed(crank) },
    time_up,
  ]
}
