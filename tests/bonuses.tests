import puzzleroom { Bonus, Design, Event, Game, Hint, PuzzlePlan, Room, Sensor, Settings, Shortcut }
import ./helpers { add_levers, lever_plan }
import ./support/shorthand { news }

fn quiet(lever: Sensor, takes: Duration) -> PuzzlePlan {
  PuzzlePlan { ..lever_plan(lever, takes), hints: [] }
}

fn bonus(lever: Sensor, takes: Duration) -> PuzzlePlan {
  PuzzlePlan { ..quiet(lever, takes), role: :bonus(Bonus {}) }
}

test "a quick team is offered a bonus, which is withdrawn if it then dawdles" {
  var design = Design.new()
  levers = add_levers(edit design, 3)
  niche = design.prop("niche", ["dark", "lit"])
  lamp = design.lamp("niche", niche.is_in("lit"))
  first = design.puzzle(quiet(levers[0], 30m))
  _ = design.puzzle(PuzzlePlan { ..quiet(levers[1], 20m), after: [first] })
  shortcut = Shortcut { moves: [niche.state("dark")] }
  role = Bonus { opens: [niche.state("lit")], shortcut }
  extra = design.puzzle(PuzzlePlan { ..quiet(levers[2], 8m), role: :bonus(role) })
  room = Room.compile(design)

  var quick = Game.new(room)
  quick.run_until(10m)
  quick.apply(:set(levers[0], 1))
  quick.run_until(59m)
  expect quick.take_events() == [
    Event { at: 10m, what: :solved(first) },
    Event { at: 10m + 30s, what: :offered(extra) },
    Event { at: 10m + 30s, what: :lamp_on(lamp) },
    Event { at: 53m + 30s, what: :skipped(extra) },
    Event { at: 53m + 30s, what: :lamp_off(lamp) },
  ]

  var usual = Game.new(room)
  usual.run_until(30m)
  usual.apply(:set(levers[0], 1))
  usual.run_until(59m)
  expect news(edit usual) == [:solved(first)] and usual.status(extra) == :held_back
}

test "bonuses are only offered while all of them fit together" {
  var design = Design.new()
  levers = add_levers(edit design, 4)
  _ = design.puzzle(quiet(levers[0], 30m))
  extras = levers[1..].map(lever => design.puzzle(bonus(lever, 10m)))
  var game = Game.new(Room.compile(design))
  game.run_until(2m)
  expect news(edit game) == [:offered(extras[0]), :offered(extras[1])]
  game.run_until(1h)
  expect game.status(extras[2]) == :held_back
}

test "a bonus gets no hint while it's held back, and doesn't hold up a shortcut" {
  var design = Design.new()
  levers = add_levers(edit design, 3)
  coin = design.object("coin", "till")
  _ = design.puzzle(quiet(levers[0], 10m))
  till = design.puzzle(PuzzlePlan {
    ..quiet(levers[1], 55m),
    role: :optional(Shortcut { removes: [coin] }),
  })

  _ = design.puzzle(PuzzlePlan { ..bonus(levers[2], 1m), needs: [coin], hints: ["Spin it."] })
  var game = Game.new(Room.compile(design, Settings { time_limit: 1h }))
  game.apply(:ask_for_hint)
  game.run_until(30m)
  expect news(edit game) == [:skipped(till), :removed(coin)]
}

test "only another bonus may wait for a bonus" {
  var design = Design.new()
  lever = design.sensor("lever")
  gem = design.object("gem", "niche")
  extra = design.puzzle(PuzzlePlan { ..bonus(lever, 1m), gives: [gem] })
  expect design.puzzle(PuzzlePlan { ..quiet(lever, 1m), after: [extra] }) fails :waits_for_bonus(_)
  expect design.puzzle(PuzzlePlan { ..quiet(lever, 1m), needs: [gem] }) fails :waits_for_bonus(_)
  expect design.puzzle(PuzzlePlan { ..bonus(lever, 1m), needs: [gem] }) succeeds
}

test "if a bonus's opening solves a puzzle, the hint goes to the chain that's then the longest" {
  var design = Design.new()
  levers = add_levers(edit design, 4)
  vault = design.prop("vault", ["shut", "open"])
  before_vault = design.puzzle(lever_plan(levers[0], 1m))
  crack = design.puzzle(PuzzlePlan {
    name: "vault",
    solved_when: vault.is_in("open"),
    takes: 20m,
    after: [before_vault],
  })

  riddle = design.puzzle(lever_plan(levers[1], 2m))
  gate = design.puzzle(quiet(levers[2], 5m))
  role = Bonus { opens: [vault.state("open")] }
  extra = design.puzzle(PuzzlePlan { ..quiet(levers[3], 5m), role: :bonus(role), after: [gate] })

  // The bonus is offered in the review at which both hints fall due.
  var game = Game.new(Room.compile(design))
  game.run_until(2m + 45s)
  game.apply(:set(levers[2], 1))
  game.run_until(3m)
  hint = Hint { puzzle: riddle, number: 1 }
  expect news(edit game) == [:solved(gate), :offered(extra), :solved(crack), :hint(hint)]
}
