// Why each kind of event keeps a game's history true.
part of game

// The rig has added some events.
proof fn outputs_are_told(
  earlier: Rig,
  rig: Rig,
  director: Director,
  taken: [Event],
  told: [Event],
  events: [Event],
) {
  require is_told(earlier, director, taken + told), rig.has_announced(earlier, told, events)
  require if has_ended(taken + told) {
    every event in events[told.size..] { event.what is :latch_released(_) | :lamp_off(_) }
  }

  claim is_told(rig, director, taken + events)
  claim has_ended(taken + events) == has_ended(taken + told)

  spec before = taken + told
  spec news = events[told.size..]

  prove every output: Effect {
    rig.is_on(output) == is_on_after(before + news, output, false)
  } by {
    switches_add_up(before, news, output, false)
  }
}

// Something else has added some.
proof fn outputs_stay_told(rig: Rig, taken: [Event], told: [Event], events: [Event]) {
  require every output: Effect {
    rig.is_on(output) == is_on_after(taken + told, output, false)
  }

  require told.is_prefix_of(events),
    every event in events[told.size..] { not is_output(event.what) }
  claim every output: Effect {
    rig.is_on(output) == is_on_after(taken + events, output, false)
  }
}

// The game has added one event, which says what has changed in the director.
proof fn news_is_told(
  rig: Rig,
  earlier: Director,
  director: Director,
  taken: [Event],
  told: [Event],
  event: Event,
) {
  require is_told(rig, earlier, taken + told), may_follow(earlier.chain, taken + told, event.what)
  require match event.what {
    :solved(puzzle) => director.has_moved_on(earlier, puzzle.index, :solved)
    :offered(puzzle) => director.has_moved_on(earlier, puzzle.index, :in_play)
      and not earlier.is_finished(puzzle.index)
    :hint(_) | :exit_released(_) =>
      identical(director.chain, earlier.chain) and director.agrees_with(taken + told)
    else => false
  }

  claim is_told(rig, director, taken + (told + [event]))
}
