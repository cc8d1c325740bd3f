// Draws a random chain of puzzles, as both a design and a story for the plain director.
import puzzleroom { Condition, Design, PuzzlePlan, Role, Settings, State }
import random
import ./plain_director { Kind, Story }
import ./sketch { bonus, optional, two_hints }

const object_count = 5

// What a random chain is made of: the kinds to draw from, and the chance that a puzzle comes after
// each earlier one, needs each object and removes each object.
pub data Mix {
  kinds: List<Kind> = [:required, :required, :optional, :optional, :bonus],
  after: F64 = 0.25,
  needs: F64 = 0.4,
  removes: F64 = 0.25,
}

// How a puzzle is connected to the sensors and props.
pub data Wires {
  solved_when: Condition,
  clues: List<Condition>,
  moves: List<State> = [],
  opens: List<State> = [],
}

// Adds a puzzle for each of `wires`. Their usual times are multiples of the time between reviews.
pub fn add_random_chain(
  edit rng: random.Rng,
  edit design: Design,
  settings: Settings,
  wires: [Wires],
  mix: Mix = Mix {},
) -> Story {
  objects = List.filled_by(object_count, _ => design.object("object", "shelf"))
  var story = Story { settings, objects }

  // A source of -1 is the room itself.
  sources = Map.of(objects, object => (object, rng.below(wires.size + 1) - 1))
  for at, wire in wires {
    after = story.tasks.map(task => task.puzzle).filter(_ => rng.chance(mix.after))
    needs = objects.filter(object => sources[object] < at and rng.chance(mix.needs))
    follows_bonus =
      story.waited_for(after, needs).any(earlier => story.tasks[earlier].kind is :bonus)
    kind = if follows_bonus { Kind.bonus } else { mix.kinds[rng.below(mix.kinds.size)] }
    removes = objects.filter(_ => rng.chance(mix.removes))
    role: Role = match kind {
      :required => :required
      :optional => optional(wire.moves, removes)
      :bonus => bonus(wire.opens, wire.moves, removes)
    }

    story.add(edit design, PuzzlePlan {
      name: "puzzle",
      solved_when: wire.solved_when,
      takes: settings.review_every * (1 + rng.below(12)),
      role,
      after,
      needs,
      gives: objects.filter(object => sources[object] == at),
      clues: wire.clues,
      hints: two_hints,
    })
  }

  story
}
