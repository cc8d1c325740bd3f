// A review takes every shortcut that's due, with those on the way out first.
import puzzleroom { Design, Event, Game, Happening, Object, Puzzle, PuzzlePlan, Room, Settings }
import puzzleroom { Shortcut, State }
import random
import ./helpers { play }
import ./support/shorthand { news, time_up }
import ./support/sketch { Sketch }
import ./support/random_chain { Mix, Wires, add_random_chain }

test "a riddle isn't skipped for a maze that another shortcut has just brought the team to" {
  var room = Sketch()
  box = room.design.prop("vault", ["shut", "open"])
  vault =
    room.design.puzzle(PuzzlePlan { name: "vault", solved_when: box.is_in("open"), takes: 2m })
  maze = room.add(25m, :optional(Shortcut {}), after: [vault])
  orrery = room.add(25m, :optional(Shortcut { moves: [box.state("open")] }))
  is_orrery_on_way_out = each(true, false)
  _ = room.add(10m, after: if is_orrery_on_way_out { [maze, orrery] } else { [maze] })
  riddle = room.add(2m, :optional(Shortcut {}))
  expect play(room.design, []) == [
    Event { at: 0s, what: :skipped(orrery) },
    Event { at: 0s, what: :solved(vault) },
    Event { at: 0s, what: :skipped(maze) },
    Event { at: 27m + 30s, what: :skipped(riddle) },
    time_up,
  ]
}

test "nor for one whose crank another shortcut has just freed" {
  var room = Sketch()
  crank = room.design.object("crank", "shelf")
  maze = room.add(25m, :optional(Shortcut { removes: [crank] }))
  orrery = room.add(25m, :optional(Shortcut {}), needs: [crank])
  _ = room.add(10m, after: [maze, orrery])
  riddle = room.add(2m, :optional(Shortcut {}))
  expect play(room.design, []) == [
    Event { at: 0s, what: :skipped(orrery) },
    Event { at: 0s, what: :skipped(maze) },
    Event { at: 0s, what: :removed(crank) },
    Event { at: 27m + 30s, what: :skipped(riddle) },
    time_up,
  ]
}

// A required puzzle that's solved at the start, but whose condition only holds again in this state.
type Winch { puzzle: Puzzle, holds: State }

fn add_slipped_winch(edit room: Sketch, crank: Object) -> Winch {
  hatch = room.design.prop("hatch", ["open", "shut", "propped"])
  room.design.rule(hatch, "open", "shut", [])
  solved_when = hatch.is_in("shut").negated()
  puzzle = room.design.puzzle(PuzzlePlan { name: "winch", solved_when, takes: 2m, needs: [crank] })
  Winch { puzzle, holds: hatch.state("propped") }
}

test "nor for one whose crank is freed as a shortcut makes a solved puzzle's condition hold again" {
  var room = Sketch()
  crank = room.design.object("crank", "shelf")
  winch = add_slipped_winch(edit room, crank)
  maze = room.add(25m, :optional(Shortcut { removes: [crank] }))
  orrery = room.add(25m, :optional(Shortcut { moves: [winch.holds] }))
  is_orrery_on_way_out = each(true, false)
  _ = room.add(10m, after: if is_orrery_on_way_out { [maze, orrery] } else { [maze] })
  riddle = room.add(2m, :optional(Shortcut {}))
  expect play(room.design, []) == [
    Event { at: 0s, what: :solved(winch.puzzle) },
    Event { at: 0s, what: :skipped(orrery) },
    Event { at: 0s, what: :skipped(maze) },
    Event { at: 0s, what: :removed(crank) },
    Event { at: 27m + 30s, what: :skipped(riddle) },
    time_up,
  ]
}

test "a shortcut that has waited through several others goes as soon as it can, with the next" {
  var room = Sketch()
  crank = room.design.object("crank", "shelf")
  winch = add_slipped_winch(edit room, crank)
  maze = room.add(25m, :optional(Shortcut { removes: [crank] }))
  tunnel = room.add(25m, :optional(Shortcut {}), after: [maze])
  shortcuts = [Shortcut {}, Shortcut {}, Shortcut { moves: [winch.holds] }, Shortcut {}]
  others = shortcuts.map(shortcut => room.add(25m, :optional(shortcut)))
  _ = room.add(10m, after: [tunnel] + others)
  skips = play(room.design, []).filter(event => event.what is :skipped(_))
  order = [others[0], others[1], others[2], maze, tunnel, others[3]]
  expect skips == order.map(puzzle => Event { at: 0s, what: :skipped(puzzle) })
}

test "a shortcut doesn't wait for its own puzzle, once the crank's other users are gone" {
  var room = Sketch()
  crank = room.design.object("crank", "shelf")
  needs = List.filled(each(1, 2), crank)
  maze = room.add(25m, :optional(Shortcut { removes: [crank] }), needs: needs)
  orreries = List.filled_by(each(1..=3), _ => room.add(25m, :optional(Shortcut {}), needs: needs))
  tunnel = room.add(25m, :optional(Shortcut {}))
  _ = room.add(10m, after: [maze, tunnel] + orreries)
  skips = play(room.design, []).filter(event => event.what is :skipped(_))
  expect skips
    == (orreries + [maze, tunnel]).map(puzzle => Event { at: 0s, what: :skipped(puzzle) })
}

test "nor for a crank that has gone, even if a solved puzzle would now keep it" {
  var room = Sketch()
  crank = room.design.object("crank", "shelf")
  hatch = room.design.prop("hatch", ["open", "shut"])
  _ = room.design.puzzle(PuzzlePlan {
    name: "winch",
    solved_when: hatch.is_in("open"),
    takes: 2m,
    needs: [crank],
  })

  maze = room.add(25m, :optional(Shortcut { removes: [crank] }))
  shortcut = Shortcut { removes: [crank], moves: [hatch.state("shut")] }
  orrery = room.add(25m, :optional(shortcut), needs: [crank])
  tunnel = room.add(25m, :optional(Shortcut {}))
  _ = room.add(10m, after: [maze, orrery, tunnel])
  skips = play(room.design, []).filter(event => event.what is :skipped(_))
  expect skips == [orrery, maze, tunnel].map(puzzle => Event { at: 0s, what: :skipped(puzzle) })
}

// What a crowded room is drawn from.
type Crowd {
  settings: Settings,
  mix: Mix,
  // The chance that a box starts ajar.
  ajar: F64,
  // The chances that a shortcut moves a box, and that the door comes after it.
  moves: Chances,
  door_after: Chances,
}

// One chance for a box that starts shut, and one for a box that starts ajar.
type Chances { shut: F64, ajar: F64 }

fn Chances.draw(self, edit rng: random.Rng, is_ajar: Bool) -> Bool {
  rng.chance(if is_ajar { @ajar } else { @shut })
}

// Time is short, and most puzzles are usually on the way out.
fn Crowd.on_way_out(edit rng: random.Rng) -> Crowd {
  share = if rng.chance(0.7) { 0.9 } else { 0.3 }
  Crowd {
    settings: Settings { time_limit: 1m * (2 + rng.below(14)), review_every: 1m, hint_gap: 1h },
    mix: Mix {
      kinds: [:required, :optional, :optional, :optional, :optional, :optional, :optional, :bonus],
      after: 0.1,
      needs: 0.2,
      removes: 0.2,
    },
    ajar: 0.25,
    moves: Chances { shut: 0.07, ajar: 0.1 },
    door_after: Chances { shut: share, ajar: share },
  }
}

// Most are side puzzles and bonuses, which wait for the boxes that were ajar. There's time to offer
// the bonuses, and then the last review comes so late that nearly every shortcut is due at once.
fn Crowd.on_the_side(edit rng: random.Rng) -> Crowd {
  time_limit = 30m * rng.below(5) + 30s * (1 + rng.below(4))
  Crowd {
    settings: Settings { time_limit, review_every: 30m, hint_gap: 3h },
    mix: Mix { kinds: [:optional, :optional, :bonus], after: 0.03, needs: 0.2, removes: 0.35 },
    ajar: 0.35,
    moves: Chances { shut: 0.02, ajar: 0.5 },
    door_after: Chances { shut: 0.15, ajar: 1.0 },
  }
}

// Shortcuts open and shut each other's boxes, and a review takes many of them. A box that starts
// ajar shuts at once, which leaves its puzzle solved but keeping its objects.
fn play_crowded_room(edit rng: random.Rng, crowd: Crowd) {
  var design = Design.new()
  are_ajar = List.filled_by(4 + rng.below(7), _ => rng.chance(crowd.ajar))
  boxes = are_ajar.map(is_ajar => {
    box = design.prop(
      "box",
      if is_ajar { ["ajar", "shut", "open"] } else { ["shut", "ajar", "open"] },
    )
    design.rule(box, "ajar", "shut", [])
    box
  })

  moves = boxes.map(_ => {
    all = List.filled_by(boxes.size, box => box)
    moved = all.filter(box => crowd.moves.draw(edit rng, are_ajar[box]))
    moved.map(box => (box, rng.chance(0.8)))
  })

  states = boxes.map(box => [box.state("shut"), box.state("open")])
  wires = List.filled_by(boxes.size, at => Wires {
    solved_when: boxes[at].is_in("shut").negated(),
    clues: [],
    moves: moves[at].map(((box, is_open)) => states[box][Int(is_open)]),
  })

  // Puzzles take a few minutes each, however rare the reviews are.
  settings = crowd.settings
  var story =
    add_random_chain(edit rng, edit design, Settings { review_every: 1m }, wires, crowd.mix)
  story.settings = settings
  follows = story.all().filter(at => {
    story.tasks[at].kind is not :bonus and crowd.door_after.draw(edit rng, are_ajar[at])
  })

  // The door is never solved, and makes the puzzles before it vital.
  story.add(edit design, PuzzlePlan {
    name: "door",
    solved_when: design.sensor("lever").at(1),
    takes: 1m,
    after: follows.map(at => story.tasks[at].puzzle),
  })

  var game = Game.new(Room.compile(design, settings)), expected = List<Happening>()
  for at, is_ajar in are_ajar {
    if is_ajar { expected += story.solve(at) }
  }

  while story.now < settings.time_limit {
    game.run_until(story.now)
    while story.next_shortcut() is some(at) {
      expected += story.skip(at)
      for (box, is_open) in moves[at] {
        story.tasks[box].is_met = is_open
        if is_open { expected += story.solve(box) }
      }
    }

    if story.offer_bonus() is some(at) { expected.push(:offered(story.tasks[at].puzzle)) }
    expect news(edit game) == replace(edit expected, [])
    story.now += settings.review_every
  }
}

test "shortcuts that bring each other about come in the plain director's order" (seed: u32) {
  var rng = random.new(seed)
  for _ in 0..50 {
    crowd = Crowd.on_way_out(edit rng)
    play_crowded_room(edit rng, crowd)
  }
}

test "so do those of side puzzles and bonuses that wait for each other's moves" (seed: u32) {
  var rng = random.new(seed)
  for _ in 0..50 {
    crowd = Crowd.on_the_side(edit rng)
    play_crowded_room(edit rng, crowd)
  }
}
