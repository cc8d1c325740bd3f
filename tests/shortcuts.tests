import puzzleroom { Design, Event, Game, PuzzlePlan, Room, Settings, Shortcut }
import ./helpers { add_levers, lever_plan, optional, required }
import ./support/shorthand { news }

fn start(design: Design, time_limit: Duration) -> Game {
  Game.new(Room.compile(design, Settings { time_limit }))
}

test "a side puzzle is kept if a shortcut on the way out leaves time for it" {
  var design = Design.new()
  levers = add_levers(edit design, 3)
  riddle = PuzzlePlan { ..optional(levers[0]), takes: 2m }
  is_riddle_first = each(false, true)
  if is_riddle_first { _ = design.puzzle(riddle) }
  maze = design.puzzle(PuzzlePlan { ..optional(levers[1]), takes: 25m })
  _ = design.puzzle(PuzzlePlan { ..required(levers[2]), after: [maze] })
  if not is_riddle_first { _ = design.puzzle(riddle) }

  // Without the maze, the riddle and the last puzzle need 12 of the 30 minutes.
  var game = start(design, 30m)
  expect news(edit game) == [:skipped(maze)]
}

test "a puzzle is kept if another's shortcut solves what made its chain too long" {
  var design = Design.new()
  levers = add_levers(edit design, 3)
  vault = design.prop("vault", ["shut", "open"])
  role = Shortcut { moves: [vault.state("open")] }
  maze = design.puzzle(PuzzlePlan { ..required(levers[0]), role: :optional(role) })
  riddle = design.puzzle(optional(levers[1]))
  crack = design.puzzle(PuzzlePlan {
    name: "vault",
    solved_when: vault.is_in("open"),
    takes: 15m,
    after: [maze, riddle],
  })

  _ = design.puzzle(PuzzlePlan { ..required(levers[2]), after: [crack] })

  // With the vault open, the riddle and the last puzzle need 20 of the 30 minutes.
  var game = start(design, 30m)
  expect news(edit game) == [:skipped(maze), :solved(crack)]
}
