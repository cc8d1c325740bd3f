// Checks that what a game's director did has done the team no harm.
import puzzleroom { Happening, Puzzle }
import ./plain_director { Story }

// Applies the game's own events to a story, and checks each for harm. Only the puzzle that the game
// master has just named may be skipped while there's time for it.
pub fn watch_for_harm(edit story: Story, happenings: [Happening], named: Puzzle?) {
  var dropped_side_work = List<(Int, Duration)>()
  for what in happenings {
    match what {
      :solved(puzzle) | :skipped(puzzle) => {
        at = story.place_of(puzzle)
        expect not story.is_done(at)
          and (what is :solved(_) or story.tasks[at].kind is not :required)
        if what is :skipped(_) and story.is_equipped(at) and named != puzzle {
          expect story.is_short_of_time_for(at)
          if story.way_out(at) is none { dropped_side_work.push((at, story.work(at))) }
        }

        // No side puzzle goes while the way out could be shortened, or ahead of an earlier one.
        if what is :skipped(_) and named != puzzle and story.way_out(at) is none {
          expect story.shortcuts().all(other => story.way_out(other) is none and other >= at)
        }

        story.tasks[at].finished_at = story.now
        story.tasks[at].is_solved = what is :solved(_)
      }
      :removed(object) => {
        users = story.tasks.filter(task => task.kind is :required and task.needs.has(object))
        expect users.all(task => task.is_solved and task.is_met)
        story.removed.push(object)
      }
      :offered(puzzle) => story.tasks[story.place_of(puzzle)].offered_at = story.now
      :hint(hint) => {
        at = story.place_of(hint.puzzle)
        expect story.is_reached(at) and story.is_equipped(at) and story.tasks[at].is_clue_shown
      }
      else => {}
    }
  }

  expect story.all().all(at => story.tasks[at].kind is not :required or is_possible(story, at))

  // The team hasn't lost a side puzzle that it's now left with time for.
  for (at, work) in dropped_side_work {
    expect story.as_judged_for(at).time_to_exit() + work > story.settings.time_limit - story.now
  }
}

// Whether the team could still solve a puzzle, with no more shortcuts.
fn is_possible(story: Story, at: Int) -> Bool {
  story.is_done(at)
    or (story.is_equipped(at)
      and story.tasks[at].follows.all(earlier => is_possible(story, earlier)))
}
