import puzzleroom { Design, Event, Game, PuzzlePlan, Room, Settings, Shortcut }
import ./helpers { add_levers, lever_plan, optional, required }
import ./support/shorthand { news }

fn start(design: Design, time_limit: Duration) -> Game {
  Game.new(Room.compile(design, Settings { time_limit }))
}

test "a shortcut isn't taken while a required puzzle needs what it removes" {
  var design = Design.new()
  levers = add_levers(edit design, 3)
  lens = design.object("lens", "shelf")
  cabinet = design.puzzle(optional(levers[0], removes: [lens, lens]))
  telescope = design.puzzle(required(levers[1], needs: [lens]))
  _ = design.puzzle(required(levers[2]))

  var game = start(design, 5m)
  game.run_until(3m)
  expect news(edit game) == []
  game.apply(:set(levers[1], 1))
  game.run_until(4m)
  expect news(edit game) == [:solved(telescope), :skipped(cabinet), :removed(lens)]
}

test "nor if that would strand an optional puzzle that a required one waits for" {
  var design = Design.new()
  levers = add_levers(edit design, 3)
  crank = design.object("crank", "cabinet")
  key = design.object("key", "music box")
  _ = design.puzzle(PuzzlePlan { ..optional(levers[0], removes: [crank]), gives: [crank] })
  _ = design.puzzle(PuzzlePlan {
    ..optional(levers[1], removes: [key]),
    needs: [crank],
    gives: [key],
  })

  _ = design.puzzle(required(levers[2], needs: [key]))

  var game = start(design, 5m)
  game.run_until(4m)
  expect news(edit game) == []
}

test "a side puzzle is kept if a shortcut on the way out leaves time for it" {
  var design = Design.new()
  levers = add_levers(edit design, 3)
  riddle = PuzzlePlan { ..optional(levers[0]), takes: 2m }
  is_riddle_first = each(false, true)
  if is_riddle_first { _ = design.puzzle(riddle) }
  maze = design.puzzle(PuzzlePlan { ..optional(levers[1]), takes: 25m })
  _ = design.puzzle(PuzzlePlan { ..required(levers[2]), after: [maze] })
  if not is_riddle_first { _ = design.puzzle(riddle) }

  // Without the maze, the riddle and the last puzzle need 12 of the 30 minutes.
  var game = start(design, 30m)
  expect news(edit game) == [:skipped(maze)]
}

test "a puzzle is kept if another's shortcut solves what made its chain too long" {
  var design = Design.new()
  levers = add_levers(edit design, 3)
  vault = design.prop("vault", ["shut", "open"])
  role = Shortcut { moves: [vault.state("open")] }
  maze = design.puzzle(PuzzlePlan { ..required(levers[0]), role: :optional(role) })
  riddle = design.puzzle(optional(levers[1]))
  crack = design.puzzle(PuzzlePlan {
    name: "vault",
    solved_when: vault.is_in("open"),
    takes: 15m,
    after: [maze, riddle],
  })

  _ = design.puzzle(PuzzlePlan { ..required(levers[2]), after: [crack] })

  // With the vault open, the riddle and the last puzzle need 20 of the 30 minutes.
  var game = start(design, 30m)
  expect news(edit game) == [:skipped(maze), :solved(crack)]
}
