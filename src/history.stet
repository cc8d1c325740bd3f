// What a caller knows from a game's events alone. Only claims use this.
import ./events { Event, Happening }
import ./room { Effect }

// Whether an event turns a lamp or a latch on or off. A latch is on while it's released.
internal spec fn switch_of(what: Happening, output: Effect) -> Bool? {
  match what {
    :lamp_on(lamp) if output == :lamp(lamp) => true
    :lamp_off(lamp) if output == :lamp(lamp) => false
    :latch_released(latch) if output == :latch(latch) => true
    :latch_locked(latch) if output == :latch(latch) => false
    else => none
  }
}

// How some events leave a lamp or a latch. Each is off when a game begins.
internal spec fn is_on_after(events: [Event], output: Effect, was_on: Bool) -> Bool {
  last = events.last() else return was_on
  switch_of(last.what, output) else is_on_after(events[..events.size - 1], output, was_on)
}

internal spec fn is_output(what: Happening) -> Bool {
  what is :lamp_on(_) | :lamp_off(_) | :sound(_) | :latch_released(_) | :latch_locked(_)
}

internal proof fn switches_add_up(first: [Event], second: [Event], output: Effect, was_on: Bool) {
  claim is_on_after(first + second, output, was_on)
    == is_on_after(second, output, is_on_after(first, output, was_on))

  if second.size > 0 {
    prove (first + second)[..first.size + second.size - 1] == first + second[..second.size - 1]
    switches_add_up(first, second[..second.size - 1], output, was_on)
  }
}
