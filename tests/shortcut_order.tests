// A review takes every shortcut that's due, with those on the way out first.
import puzzleroom { Event, PuzzlePlan, Shortcut }
import ./helpers { Sketch, play, time_up }

test "a riddle isn't skipped for a maze that another shortcut has just brought the team to" {
  var room = Sketch {}
  box = room.design.prop("vault", ["shut", "open"])
  vault =
    room.design.puzzle(PuzzlePlan { name: "vault", solved_when: box.is_in("open"), takes: 2m })
  maze = room.add(25m, :optional(Shortcut {}), after: [vault])
  orrery = room.add(25m, :optional(Shortcut { moves: [box.state("open")] }))
  is_orrery_on_way_out = each(true, false)
  _ = room.add(10m, after: if is_orrery_on_way_out { [maze, orrery] } else { [maze] })
  riddle = room.add(2m, :optional(Shortcut {}))
  expect play(room.design, []) == [
    Event { at: 0s, what: :skipped(orrery) },
    Event { at: 0s, what: :solved(vault) },
    Event { at: 0s, what: :skipped(maze) },
    Event { at: 27m + 30s, what: :skipped(riddle) },
    time_up,
  ]
}

test "nor for one whose crank another shortcut has just freed" {
  var room = Sketch {}
  crank = room.design.object("crank", "shelf")
  maze = room.add(25m, :optional(Shortcut { removes: [crank] }))
  orrery = room.add(25m, :optional(Shortcut {}), needs: [crank])
  _ = room.add(10m, after: [maze, orrery])
  riddle = room.add(2m, :optional(Shortcut {}))
  expect play(room.design, []) == [
    Event { at: 0s, what: :skipped(orrery) },
    Event { at: 0s, what: :skipped(maze) },
    Event { at: 0s, what: :removed(crank) },
    Event { at: 27m + 30s, what: :skipped(riddle) },
    time_up,
  ]
}

test "nor for one whose crank is freed as a shortcut makes a solved puzzle's condition hold again" {
  var room = Sketch {}
  crank = room.design.object("crank", "shelf")
  hatch = room.design.prop("hatch", ["open", "shut", "propped"])
  room.design.rule(hatch, "open", "shut", [])
  winch = room.design.puzzle(PuzzlePlan {
    name: "winch",
    solved_when: hatch.is_in("shut").negated(),
    takes: 2m,
    needs: [crank],
  })

  maze = room.add(25m, :optional(Shortcut { removes: [crank] }))
  orrery = room.add(25m, :optional(Shortcut { moves: [hatch.state("propped")] }))
  is_orrery_on_way_out = each(true, false)
  _ = room.add(10m, after: if is_orrery_on_way_out { [maze, orrery] } else { [maze] })
  riddle = room.add(2m, :optional(Shortcut {}))
  expect play(room.design, []) == [
    Event { at: 0s, what: :solved(winch) },
    Event { at: 0s, what: :skipped(orrery) },
    Event { at: 0s, what: :skipped(maze) },
    Event { at: 0s, what: :removed(crank) },
    Event { at: 27m + 30s, what: :skipped(riddle) },
    time_up,
  ]
}
