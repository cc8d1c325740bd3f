// A review takes every shortcut that's due, with those on the way out first.
import puzzleroom { Design, Event, Game, Happening, PuzzlePlan, Room, Settings, Shortcut }
import random
import ./helpers { Sketch, news, play, time_up }
import ./plain_director { Kind, Story, Wires }

test "a riddle isn't skipped for a maze that another shortcut has just brought the team to" {
  var room = Sketch {}
  box = room.design.prop("vault", ["shut", "open"])
  vault =
    room.design.puzzle(PuzzlePlan { name: "vault", solved_when: box.is_in("open"), takes: 2m })
  maze = room.add(25m, :optional(Shortcut {}), after: [vault])
  orrery = room.add(25m, :optional(Shortcut { moves: [box.state("open")] }))
  is_orrery_on_way_out = each(true, false)
  _ = room.add(10m, after: if is_orrery_on_way_out { [maze, orrery] } else { [maze] })
  riddle = room.add(2m, :optional(Shortcut {}))
  expect play(room.design, []) == [
    Event { at: 0s, what: :skipped(orrery) },
    Event { at: 0s, what: :solved(vault) },
    Event { at: 0s, what: :skipped(maze) },
    Event { at: 27m + 30s, what: :skipped(riddle) },
    time_up,
  ]
}

test "nor for one whose crank another shortcut has just freed" {
  var room = Sketch {}
  crank = room.design.object("crank", "shelf")
  maze = room.add(25m, :optional(Shortcut { removes: [crank] }))
  orrery = room.add(25m, :optional(Shortcut {}), needs: [crank])
  _ = room.add(10m, after: [maze, orrery])
  riddle = room.add(2m, :optional(Shortcut {}))
  expect play(room.design, []) == [
    Event { at: 0s, what: :skipped(orrery) },
    Event { at: 0s, what: :skipped(maze) },
    Event { at: 0s, what: :removed(crank) },
    Event { at: 27m + 30s, what: :skipped(riddle) },
    time_up,
  ]
}

test "nor for one whose crank is freed as a shortcut makes a solved puzzle's condition hold again" {
  var room = Sketch {}
  crank = room.design.object("crank", "shelf")
  hatch = room.design.prop("hatch", ["open", "shut", "propped"])
  room.design.rule(hatch, "open", "shut", [])
  winch = room.design.puzzle(PuzzlePlan {
    name: "winch",
    solved_when: hatch.is_in("shut").negated(),
    takes: 2m,
    needs: [crank],
  })

  maze = room.add(25m, :optional(Shortcut { removes: [crank] }))
  orrery = room.add(25m, :optional(Shortcut { moves: [hatch.state("propped")] }))
  is_orrery_on_way_out = each(true, false)
  _ = room.add(10m, after: if is_orrery_on_way_out { [maze, orrery] } else { [maze] })
  riddle = room.add(2m, :optional(Shortcut {}))
  expect play(room.design, []) == [
    Event { at: 0s, what: :solved(winch) },
    Event { at: 0s, what: :skipped(orrery) },
    Event { at: 0s, what: :skipped(maze) },
    Event { at: 0s, what: :removed(crank) },
    Event { at: 27m + 30s, what: :skipped(riddle) },
    time_up,
  ]
}

// The plain director, in a room where each puzzle is solved when its own box is open.
fn put_box(edit story: Story, at: Int, is_open: Bool) -> List<Happening> {
  story.tasks[at].is_met = is_open
  if is_open { story.solve(at) } else { [] }
}

// Shortcuts open and shut each other's boxes, and time is short, so a review takes many of them.
fn play_crowded_room(seed: Int) {
  var rng = random.new(seed), design = Design.new()
  boxes = List.filled_by(4 + rng.below(7), _ => design.prop("box", ["shut", "open"]))
  moves =
    boxes.map(_ => List.filled_by(rng.below(2), _ => (rng.below(boxes.size), rng.chance(0.8))))
  states = boxes.map(box => [box.state("shut"), box.state("open")])
  wires = List.filled_by(boxes.size, at => Wires {
    solved_when: boxes[at].is_in("open"),
    clues: [],
    moves: moves[at].map(((box, is_open)) => states[box][Int(is_open)]),
  })

  settings = Settings { time_limit: 1m * (2 + rng.below(14)), review_every: 1m, hint_gap: 1h }
  kinds = [Kind.required, :optional, :optional, :optional, :optional, :bonus]
  var story = Story.random(edit rng, edit design, settings, wires, kinds)
  var game = Game.new(Room.compile(design, settings)), expected = List<Happening>()
  while story.now < settings.time_limit and not story.is_won() {
    game.run_until(story.now)
    while not story.is_won() and story.next_shortcut() is some(at) {
      expected += story.skip(at)
      for (box, is_open) in moves[at] { expected += put_box(edit story, box, is_open) }
    }

    if not story.is_won() and story.offer_bonus() is some(at) {
      expected.push(:offered(story.tasks[at].puzzle))
    }

    // A box may open and shut again, which leaves its puzzle solved but keeping its objects.
    glitch = rng.below(boxes.size)
    for is_open in [true, false] {
      if story.is_won() { break }
      game.apply(:force(states[glitch][Int(is_open)]))
      expected += put_box(edit story, glitch, is_open)
    }

    if story.is_won() { expected.push(:exit_released(:escaped)) }
    expect news(edit game) == replace(edit expected, [])
    story.now += 1m
  }
}

test "shortcuts that bring each other about come in the plain director's order" (seed: u32) {
  for round in 0..50 { play_crowded_room(Int(seed) * 50 + round) }
}
