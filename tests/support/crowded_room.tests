// Draws random rooms in which a review takes many shortcuts, and compares their order with the
// plain director's.
import puzzleroom { Design, Game, Happening, PuzzlePlan, Room, Settings }
import random
import ./random_chain { Mix, Wires, add_random_chain }
import ./shorthand { news }
import ./sketch { add_lid }

// What a crowded room is drawn from.
pub type Crowd {
  settings: Settings,
  mix: Mix,
  // The chance that a box starts ajar.
  ajar: F64,
  // The chances that a shortcut moves a box, and that the door comes after it.
  moves: Chances,
  door_after: Chances,
}

// One chance for a box that starts shut, and one for a box that starts ajar.
type Chances { shut: F64, ajar: F64 }

fn Chances.draw(self, edit rng: random.Rng, is_ajar: Bool) -> Bool {
  rng.chance(if is_ajar { @ajar } else { @shut })
}

// Time is short, and most puzzles are usually on the way out.
pub fn Crowd.on_way_out(edit rng: random.Rng) -> Crowd {
  share = if rng.chance(0.7) { 0.9 } else { 0.3 }
  Crowd {
    settings: Settings { time_limit: 1m * (2 + rng.below(14)), review_every: 1m, hint_gap: 1h },
    mix: Mix {
      kinds: [:required, :optional, :optional, :optional, :optional, :optional, :optional, :bonus],
      after: 0.1,
      needs: 0.2,
      removes: 0.2,
    },
    ajar: 0.25,
    moves: Chances { shut: 0.07, ajar: 0.1 },
    door_after: Chances { shut: share, ajar: share },
  }
}

// Most are side puzzles and bonuses, which wait for the boxes that were ajar. There's time to offer
// the bonuses, and then the last review comes so late that nearly every shortcut is due at once.
pub fn Crowd.on_the_side(edit rng: random.Rng) -> Crowd {
  time_limit = 30m * rng.below(5) + 30s * (1 + rng.below(4))
  Crowd {
    settings: Settings { time_limit, review_every: 30m, hint_gap: 3h },
    mix: Mix { kinds: [:optional, :optional, :bonus], after: 0.03, needs: 0.2, removes: 0.35 },
    ajar: 0.35,
    moves: Chances { shut: 0.02, ajar: 0.5 },
    door_after: Chances { shut: 0.15, ajar: 1.0 },
  }
}

// Shortcuts open and shut each other's boxes, and a review takes many of them. A box that starts
// ajar shuts at once, which leaves its puzzle solved but keeping its objects.
pub fn play_crowded_room(edit rng: random.Rng, crowd: Crowd) {
  var design = Design.new()
  are_ajar = List.filled_by(4 + rng.below(7), _ => rng.chance(crowd.ajar))
  boxes = are_ajar.map(is_ajar => add_lid(edit design, if is_ajar { :ajar } else { :shut }))
  moves = boxes.map(_ => {
    all = List.filled_by(boxes.size, box => box)
    moved = all.filter(box => crowd.moves.draw(edit rng, are_ajar[box]))
    moved.map(box => (box, rng.chance(0.8)))
  })

  states = boxes.map(box => [box.state("shut"), box.state("open")])
  wires = List.filled_by(boxes.size, at => Wires {
    solved_when: boxes[at].is_in("shut").negated(),
    clues: [],
    moves: moves[at].map(((box, is_open)) => states[box][Int(is_open)]),
  })

  // Puzzles take a few minutes each, however rare the reviews are.
  settings = crowd.settings
  var story =
    add_random_chain(edit rng, edit design, Settings { review_every: 1m }, wires, crowd.mix)
  story.settings = settings
  follows = story.all().filter(at => {
    story.tasks[at].kind is not :bonus and crowd.door_after.draw(edit rng, are_ajar[at])
  })

  // The door is never solved, and makes the puzzles before it vital.
  story.add(edit design, PuzzlePlan {
    name: "door",
    solved_when: design.sensor("lever").at(1),
    takes: 1m,
    after: follows.map(at => story.tasks[at].puzzle),
  })

  var game = Game.new(Room.compile(design, settings)), expected = List<Happening>()
  for at, is_ajar in are_ajar {
    if is_ajar { expected += story.solve(at) }
  }

  while story.now < settings.time_limit {
    game.run_until(story.now)
    while story.next_shortcut() is some(at) {
      expected += story.skip(at)
      for (box, is_open) in moves[at] {
        story.tasks[box].is_met = is_open
        if is_open { expected += story.solve(box) }
      }
    }

    if story.offer_bonus() is some(at) { expected.push(:offered(story.tasks[at].puzzle)) }
    expect news(edit game) == replace(edit expected, [])
    story.now += settings.review_every
  }
}
