// Why each kind of event keeps a game's history true.
part of game

proof fn opening_is_told(rig: Rig, director: Director, events: [Event]) {
  require director.agrees_with([]), every event in events { is_output(event.what) }
  require every output: Effect { rig.is_on(output) == is_on_after(events, output, false) }
  claim is_told(rig, director, events) and not has_ended(events)

  rules_are_kept(director.chain, [], events)
}

// The rig has added some events.
proof fn outputs_are_told(
  earlier: Rig,
  rig: Rig,
  director: Director,
  taken: [Event],
  told: [Event],
  events: [Event],
) {
  require is_told(earlier, director, taken + told), rig.has_announced(earlier, told, events)
  require if has_ended(taken + told) {
    every event in events[told.size..] { event.what is :latch_released(_) | :lamp_off(_) }
  }

  claim is_told(rig, director, taken + events)
  claim has_ended(taken + events) == has_ended(taken + told)

  spec before = taken + told
  spec news = events[told.size..]
  prove taken + events == before + news
  prove has_ended(before + news) == has_ended(before)
  prove every at in before.size..before.size + news.size {
    has_ended((before + news)[..at]) == has_ended(before)
      and may_follow(director.chain, (before + news)[..at], (before + news)[at].what)
  }

  rules_are_kept(director.chain, before, before + news)
  prove director.agrees_with(before + news)
  prove every output: Effect {
    rig.is_on(output) == is_on_after(before + news, output, false)
  } by {
    switches_add_up(before, news, output, false)
  }
}

// Something else has added some.
proof fn outputs_stay_told(rig: Rig, taken: [Event], told: [Event], events: [Event]) {
  require every output: Effect {
    rig.is_on(output) == is_on_after(taken + told, output, false)
  }

  require told.is_prefix_of(events),
    every event in events[told.size..] { not is_output(event.what) }
  claim every output: Effect {
    rig.is_on(output) == is_on_after(taken + events, output, false)
  } by {
    prove taken + events == taken + told + events[told.size..]
    switches_add_up(taken + told, events[told.size..], output, false)
    others_switch_nothing(events[told.size..], output, rig.is_on(output))
  }
}

// The game has added one event, which says what has changed in the director.
proof fn news_is_told(
  rig: Rig,
  earlier: Director,
  director: Director,
  taken: [Event],
  told: [Event],
  event: Event,
) {
  require is_told(rig, earlier, taken + told), may_follow(earlier.chain, taken + told, event.what)
  require match event.what {
    :solved(puzzle) => director.has_moved_on(earlier, puzzle.index, :solved)
    :offered(puzzle) => director.has_moved_on(earlier, puzzle.index, :in_play)
      and not earlier.is_finished(puzzle.index)
    :hint(_) | :exit_released(_) =>
      identical(director.chain, earlier.chain) and director.agrees_with(taken + told)
    else => false
  }

  claim is_told(rig, director, taken + (told + [event]))

  spec before = taken + told
  prove taken + (told + [event]) == before + [event]
  prove (before + [event])[..before.size] == before and (before + [event])[before.size] == event
  rules_are_kept(earlier.chain, before, before + [event])
  outputs_stay_told(rig, taken, told, told + [event])
  prove director.agrees_with(before + [event])
}
