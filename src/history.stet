// What a caller knows from a game's events alone. Only claims use this.
import ./chain { Chain }
import ./events { Event, Happening }
import ./room { Effect }

// Whether every event keeps the room's rules, given those before it.
internal spec fn keeps_rules(chain: Chain, events: [Event]) -> Bool {
  opaque
  every at, event in events { may_follow(chain, events[..at], event.what) }
}

// The rules for the exit, hints and shortcuts. They read the designer's plans and the earlier
// events, and none of the director's records.
internal spec fn may_follow(chain: Chain, before: [Event], what: Happening) -> Bool {
  // Once the exit is released, nothing locks, and the director does no more.
  if has_ended(before) { return what is :latch_released(_) | :lamp_off(_) }
  match what {
    :hint(hint) => is_ready(chain, before, hint.puzzle.index)
      and 1 <= hint.number <= chain.links[hint.puzzle.index].plan.hints.size
    :skipped(puzzle) =>
      chain.links.get(puzzle.index) is some(link) and link.plan.role is not :required
    :removed(object) => every puzzle, link in chain.links {
      not (link.plan.needs.has(object) and is_needed(chain, before, puzzle))
    }
    :solved(puzzle) | :offered(puzzle) => puzzle.index < chain.links.size
    else => true
  }
}

// Whether the team could work on a puzzle, as far as events can show.
internal spec fn is_ready(chain: Chain, events: [Event], puzzle: Int) -> Bool {
  link = chain.links.get(puzzle) else return false
  has_come_to(chain, events, puzzle)
    and every object in link.plan.needs { not was_removed(events, object.index) }
}

// Whether a puzzle is unfinished and in play, and all those before it are finished.
internal spec fn has_come_to(chain: Chain, events: [Event], puzzle: Int) -> Bool {
  link = chain.links.get(puzzle) else return false
  not was_finished(events, puzzle)
    and (link.plan.role is not :bonus(_) or was_offered(events, puzzle))
    and every earlier in 0..chain.links.size {
      if chain.puts_before(earlier, puzzle) { was_finished(events, earlier) }
    }
}

// Whether an unfinished puzzle is required, or holds up one that's needed.
internal spec fn is_needed(chain: Chain, events: [Event], puzzle: Int) -> Bool {
  decreases chain.links.size - puzzle

  if not 0 <= puzzle < chain.links.size or was_finished(events, puzzle) { return false }
  chain.links[puzzle].plan.role is :required or any later in puzzle + 1..chain.links.size {
    chain.puts_before(puzzle, later) and is_needed(chain, events, later)
  }
}

internal spec fn has_ended(events: [Event]) -> Bool {
  any event in events { event.what is :exit_released(_) }
}

internal spec fn was_finished(events: [Event], puzzle: Int) -> Bool {
  any event in events {
    event.what is :solved(done) | :skipped(done) and done.index == puzzle
  }
}

internal spec fn was_offered(events: [Event], puzzle: Int) -> Bool {
  any event in events { event.what is :offered(bonus) and bonus.index == puzzle }
}

internal spec fn was_removed(events: [Event], object: Int) -> Bool {
  any event in events { event.what is :removed(gone) and gone.index == object }
}

// Whether an event turns a lamp or a latch on or off. A latch is on while it's released.
internal spec fn switch_of(what: Happening, output: Effect) -> Bool? {
  match what {
    :lamp_on(lamp) if output == :lamp(lamp) => true
    :lamp_off(lamp) if output == :lamp(lamp) => false
    :latch_released(latch) if output == :latch(latch) => true
    :latch_locked(latch) if output == :latch(latch) => false
    else => none
  }
}

// How some events leave a lamp or a latch. Each is off when a game begins.
internal spec fn is_on_after(events: [Event], output: Effect, was_on: Bool) -> Bool {
  last = events.last() else return was_on
  switch_of(last.what, output) else is_on_after(events[..events.size - 1], output, was_on)
}

internal spec fn is_output(what: Happening) -> Bool {
  what is :lamp_on(_) | :lamp_off(_) | :sound(_) | :latch_released(_) | :latch_locked(_)
}

internal proof fn switches_add_up(first: [Event], second: [Event], output: Effect, was_on: Bool) {
  claim is_on_after(first + second, output, was_on)
    == is_on_after(second, output, is_on_after(first, output, was_on))

  if second.size > 0 {
    switches_add_up(first, second[..second.size - 1], output, was_on)
  }
}

internal proof fn rules_are_kept(chain: Chain, before: [Event], events: [Event]) {
  require keeps_rules(chain, before), before.is_prefix_of(events)
  require every at in before.size..events.size { may_follow(chain, events[..at], events[at].what) }
  claim keeps_rules(chain, events)
}
