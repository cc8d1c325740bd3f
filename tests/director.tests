// All of the director's decisions together, on random chains of puzzles. Each has to do no harm,
// and be the one that the plain director makes.
import puzzleroom { Design, Game, Happening, Puzzle, Room, Settings }
import random
import ./support/harm { watch_for_harm }
import ./support/plain_director { Story }
import ./support/random_chain { Wires, add_random_chain }
import ./support/random_room { Pair, Shape }
import ./support/shorthand { news }

// Checks that the game has just made these decisions, and that they did no harm.
fn check(edit game: Game, edit witness: Story, expected: [Happening], named: Puzzle? = none) {
  happenings = news(edit game)
  watch_for_harm(edit witness, happenings, named)
  expect happenings == expected
}

fn play(seed: Int, has_skips: Bool = false) {
  var rng = random.new(seed), design = Design.new()
  settings = Settings { time_limit: 5m * (2 + rng.below(10)), review_every: 1m }
  levers = List.filled_by(1 + rng.below(8), _ => design.sensor("lever"))
  clues = levers.map(_ => design.sensor("clue"))
  wires = List.filled_by(levers.size, at => Wires {
    solved_when: levers[at].at(1),
    clues: [clues[at].at(1)],
  })

  var story = add_random_chain(edit rng, edit design, settings, wires)
  var witness = copy story, game = Game.new(Room.compile(design, story.settings))
  pace = 0.1 + rng.float()
  while story.now < story.settings.time_limit {
    game.run_until(story.now)
    check(edit game, edit witness, story.review())

    at = rng.below(story.tasks.size)
    is_shown = rng.chance(0.7)
    game.apply(:set(clues[at], u8(Int(is_shown))))
    story.tasks[at].is_clue_shown = is_shown
    witness.tasks[at].is_clue_shown = is_shown
    if rng.chance(0.1) {
      game.apply(:ask_for_hint)
      check(edit game, edit witness, story.hint(story.all()))
    }

    // A solved puzzle's lever may go back, as after a glitch, and be pulled again later.
    if story.tasks[at].is_solved {
      is_met = rng.chance(0.5)
      game.apply(:set(levers[at], u8(Int(is_met))))
      story.tasks[at].is_met = is_met
      witness.tasks[at].is_met = is_met
    }

    // Now and then, the team guesses an answer that it hasn't come to.
    if not story.is_done(at) and rng.chance(if story.is_open(at) { pace / 2.0 } else { 0.03 }) {
      game.apply(:set(levers[at], 1))
      story.tasks[at].is_met = true
      witness.tasks[at].is_met = true
      var expected = story.solve(at)
      is_won = story.tasks[at].kind is :required and story.time_to_exit() == 0s
      if is_won { expected.push(:exit_released(:escaped)) }
      check(edit game, edit witness, expected)
      if is_won { break }
    }

    if has_skips and rng.chance(0.5) {
      named = rng.below(story.tasks.size)
      puzzle = story.tasks[named].puzzle
      if story.tasks[named].kind is :required {
        expect game.apply(:skip(puzzle)) fails :no_shortcut(_)
      } else {
        game.apply(:skip(puzzle))
      }

      check(edit game, edit witness, story.skip(named), puzzle)
    }

    story.now += 1m
    witness.now += 1m
  }

  // Every object is accounted for, once.
  checklist = game.checklist()
  expect checklist.count(chore => chore is :put_back(_) | :check(_)) == story.objects.size
  expect story.removed.all(object => checklist.has(:put_back(object)))
}

test "the director does no harm, and agrees with a plain one" (seed: u32) {
  // Few games have a review that skips puzzles both on the way out and off it.
  for round in 0..20 { play(Int(seed) * 20 + round) }
}

test "a game master's skips do no harm, and agree with the plain director's" (seed: u32) {
  for round in 0..20 { play(Int(seed) * 20 + round, has_skips: true) }
}

test "the props and the director act on each other as the plain ones do" (seed: u32) {
  has_skips = each(false, true)
  for round in 0..10 {
    var pair = Pair.new(Int(seed) * 10 + round, Shape { parts: 20, values: 8, puzzles: 8 })
    checklist = pair.play(has_skips: has_skips).checklist()
    story = pair.model.story
    expect story.objects.all(object => checklist.has(story.chore_for(object)))
  }
}
