// A side puzzle's or a bonus's shortcut keeps its place in a review, even if it has had to wait.
import puzzleroom { Bonus, Cue, Event, Happening, Object, Prop, Puzzle, PuzzlePlan, Shortcut }
import ./helpers { play }
import ./support/shorthand { time_up }
import ./support/sketch { Sketch }

// A puzzle that's solved when its own prop is open.
type Cabinet { puzzle: Puzzle, prop: Prop }

fn Cabinet.add(edit room: Sketch, takes: Duration, needs: List<Object> = []) -> Cabinet {
  prop = room.design.prop("cabinet", ["shut", "open"])
  solved_when = prop.is_in("open")
  puzzle = room.design.puzzle(PuzzlePlan { name: "cabinet", solved_when, takes, needs })
  Cabinet { puzzle, prop }
}

// This leaves it solved, but keeping its objects.
fn Cabinet.open_and_shut(self) -> List<Cue> {
  [
    Cue { at: 1m + 10s, action: :force(@prop.state("open")) },
    Cue { at: 1m + 20s, action: :force(@prop.state("shut")) },
  ]
}

// A drawer that needs a lens, a long vault, and a door after the vault.
type Study { room: Sketch, lens: Object, drawer: Cabinet, vault: Cabinet }

fn Study.new() -> Study {
  var room = Sketch()
  lens = room.design.object("lens", "shelf")
  drawer = Cabinet.add(edit room, 2m, needs: [lens])
  vault = Cabinet.add(edit room, 20m)
  _ = room.add(5m, after: [vault.puzzle])
  Study { room, lens, drawer, vault }
}

fn Study.add_side_puzzle(edit self, shortcut: Shortcut = Shortcut {}) -> Puzzle {
  @room.add(10m, :optional(shortcut), after: [@drawer.puzzle])
}

fn Study.add_maze(edit self) -> Puzzle {
  @add_side_puzzle(Shortcut { removes: [@lens], moves: [@vault.prop.state("open")] })
}

fn Study.add_orrery(edit self) -> Puzzle {
  @add_side_puzzle(Shortcut { moves: [@drawer.prop.state("open")] })
}

// Checks a whole game, given what happens in the review at 1:30 and after it.
fn Study.check(self, review: [Happening], later: List<Event> = []) {
  expect play(@room.design, @drawer.open_and_shut())
    == [Event { at: 1m + 10s, what: :solved(@drawer.puzzle) }]
      + review.map(what => Event { at: 1m + 30s, what })
      + later
      + [time_up]
}

test "a maze that waited for a drawer goes before a later riddle, and leaves time for it" {
  var study = Study.new()
  maze = study.add_maze()
  orrery = study.add_orrery()
  riddle = study.add_side_puzzle()
  study.check(
    [:skipped(orrery), :skipped(maze), :removed(study.lens), :solved(study.vault.puzzle)],
    later: [Event { at: 26m + 30s, what: :skipped(riddle) }],
  )
}

test "the game is the same if the drawer is opened before the maze's turn" {
  var study = Study.new()
  orrery = study.add_orrery()
  maze = study.add_maze()
  riddle = study.add_side_puzzle()
  study.check(
    [:skipped(orrery), :skipped(maze), :removed(study.lens), :solved(study.vault.puzzle)],
    later: [Event { at: 26m + 30s, what: :skipped(riddle) }],
  )
}

test "a riddle that was added before the maze still goes first" {
  var study = Study.new()
  riddle = study.add_side_puzzle()
  maze = study.add_maze()
  orrery = study.add_orrery()
  study.check([
    :skipped(riddle),
    :skipped(orrery),
    :skipped(maze),
    :removed(study.lens),
    :solved(study.vault.puzzle),
  ])
}

test "the maze keeps its place even if its shortcut saves no time" {
  var study = Study.new()
  maze = study.add_side_puzzle(Shortcut { removes: [study.lens] })
  orrery = study.add_orrery()
  riddle = study.add_side_puzzle()
  study.check([:skipped(orrery), :skipped(maze), :removed(study.lens), :skipped(riddle)])
}

test "a maze that goes on waiting doesn't hold up the riddle" {
  var study = Study.new()
  _ = study.add_maze()
  orrery = study.add_side_puzzle()
  riddle = study.add_side_puzzle()
  study.check([:skipped(orrery), :skipped(riddle)])
}

test "a bonus that waited to be withdrawn keeps its place too" {
  var room = Sketch()
  lens = room.design.object("lens", "shelf")
  drawer = Cabinet.add(edit room, 2m, needs: [lens])
  _ = room.add(5m)
  bonus = room.add(1m, :bonus(Bonus { shortcut: Shortcut { removes: [lens] } }))
  orrery = room.add(1m, :optional(Shortcut { moves: [drawer.prop.state("open")] }))
  riddle = room.add(1m, :optional(Shortcut {}))
  expect play(room.design, drawer.open_and_shut()) == [
    Event { at: 0s, what: :offered(bonus) },
    Event { at: 1m + 10s, what: :solved(drawer.puzzle) },
    Event { at: 29m, what: :skipped(orrery) },
    Event { at: 29m, what: :skipped(bonus) },
    Event { at: 29m, what: :removed(lens) },
    Event { at: 29m, what: :skipped(riddle) },
    time_up,
  ]
}

test "so does a maze that has to wait for one object and then for another" {
  var study = Study.new()
  crank = study.room.design.object("crank", "shelf")
  hatch = study.room.design.prop("hatch", ["open", "shut"])
  winch = study.room.design.puzzle(PuzzlePlan {
    name: "winch",
    solved_when: hatch.is_in("open"),
    takes: 2m,
    needs: [crank],
  })

  maze = study.add_side_puzzle(Shortcut { removes: [crank, study.lens] })
  orrery = study.add_side_puzzle(Shortcut {
    moves: [study.drawer.prop.state("open"), hatch.state("shut")],
  })

  tunnel = study.add_side_puzzle(Shortcut { moves: [hatch.state("open")] })
  riddle = study.add_side_puzzle()
  events = play(study.room.design, study.drawer.open_and_shut())
  expect events[0] == Event { at: 0s, what: :solved(winch) }
  expect events.filter(event => event.what is :skipped(_))
    == [orrery, tunnel, maze, riddle].map(puzzle => Event { at: 1m + 30s, what: :skipped(puzzle) })
}
