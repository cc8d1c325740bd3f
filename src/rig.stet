// The room's hardware in one game. It turns the props' changes into lamp, sound and latch events.
import ./design { are_states }
import ./events { Event, Fault, Lamp, Latch, Puzzle }
import ./history { is_on_after, is_output, switches_add_up }
import ./room { Effect, Tap, Wiring, condition_of }
import ./scanner { Change, Scanner, are_steady }
import ./sensors { Sensors, is_possible }
import ./signals { State }
import ./timers { Timers }

internal data LampState { lamp: Lamp, is_lit: Bool = false }
internal data LatchState { latch: Latch, is_released: Bool = false }

internal type Rig {
  internal scanner: Scanner,
  internal sensors: Sensors,
  internal readonly timers: Timers,
  internal readonly lamps: List<LampState>,
  internal readonly latches: List<LatchState>,
  // Puzzles whose conditions have begun to hold, since the owner last cleared this.
  internal solves: List<Puzzle> = [],
  internal has_lost_power: Bool = false,
  internal had_emergency: Bool = false,
  // The values of all the signals at the start, and after each change, however brief.
  internal readonly past: ProofOnly<List<List<u8>>>,
}

// Lamps begin dark and latches locked, so there's an event for each condition that already holds.
internal fn Rig.new(wiring: Wiring, edit events: List<Event>) -> Rig {
  proved require wiring.is_sound() and events.is_empty()
  claim result.is_running(wiring, 0s) and result.scanner.changes.is_empty()
  claim every event in events { is_output(event.what) }
  claim every output: Effect { result.is_on(output) == is_on_after(events, output, false) }
  claim every puzzle: Puzzle { result.solves.has(puzzle) == result.has_met(wiring, puzzle) }
  claim never panics
  claim terminates

  scanner = Scanner.new(wiring.design.signals, wiring.tables)
  spec values = scanner.values
  var rig = Rig {
    scanner,
    sensors: Sensors.new(wiring.design.signals),
    timers: Timers.new(wiring.design.signals.size),
    lamps: List.filled_by(wiring.design.lamps.size, at => LampState {
      lamp: Lamp { index: u32(at) },
    }),
    latches: List.filled_by(wiring.design.latches.size, at => {
      LatchState { latch: Latch { index: u32(at) } }
    }),
    past: proof_only([values]),
  }

  for at, signal in wiring.design.signals {
    invariant rig.timers.deadlines.size == wiring.design.signals.size
    invariant rig.has_right_timers(wiring, values, 0s)

    rig.restart_timer(wiring, u32(at), signal.start, 0s)
  }

  for done, tap in wiring.taps {
    invariant rig.fits(wiring)
    invariant every event in events { is_output(event.what) }
    invariant every output: Effect { rig.is_on(output) == is_on_after(events, output, false) }
    invariant every effect: Effect {
      if rig.is_set(effect) {
        condition_of(wiring.design, effect) is some(when) and when.holds(values)
      }
    }

    invariant every other in wiring.taps[..done] {
      if other.when.holds(values) { other.effect is :sound(_) or rig.is_set(other.effect) }
    }

    if tap.when.accepts(rig.scanner.values[tap.when.signal]) {
      rig.drive(tap.effect, true, 0s, edit events)
    }
  }

  prove every effect: Effect {
    if condition_of(wiring.design, effect) is some(when) { wiring.taps.has(Tap { when, effect }) }
  }

  rig
}

// Lets the props react to whatever has changed. If they never settle, it returns one that's moving.
internal fn Rig.settle(
  edit self,
  wiring: Wiring,
  now: Duration,
  edit events: List<Event>,
) -> State? {
  proved require wiring.is_sound() and @is_running(wiring, now)
  claim @is_running(wiring, now) and @scanner.changes.is_empty()
  claim result is not none or are_steady(wiring.design.signals, @scanner.values)
  claim @has_announced(old self, old events, events)
  claim if now < wiring.settings.time_limit { @starts_nothing_due(old self, now) }

  // It notices each puzzle whose condition holds for the first time, and no others.
  claim every puzzle: Puzzle {
    if @has_met(wiring, puzzle) { (old self).has_met(wiring, puzzle) or @solves.has(puzzle) }
  }

  claim every puzzle in @solves { (old @solves).has(puzzle) or @has_met(wiring, puzzle) }
  claim (old @past).is_prefix_of(@past) and (old @solves).is_prefix_of(@solves)
  claim never panics
  claim terminates

  runaway = @scanner.settle(wiring.tables, wiring.settings.max_scans)
  spec trail = @scanner.trail
  for at in 0..@scanner.changes.size {
    invariant @fits(wiring) and @has_right_outputs(wiring, trail[at])
    invariant @has_right_timers(wiring, trail[at], now)
    invariant if now < wiring.settings.time_limit { @starts_nothing_due(old self, now) }
    invariant every puzzle: Puzzle {
      if is_met(wiring, puzzle, trail[..at + 1]) {
        (old self).has_met(wiring, puzzle) or @solves.has(puzzle)
      }
    }

    invariant every puzzle in @solves { (old @solves).has(puzzle) or is_met(wiring, puzzle, trail) }

    change = @scanner.changes[at]
    @restart_timer(wiring, change.signal, change.to, now)
    spec earlier = self
    spec told = events
    @announce(wiring, change, proof_only(trail[at]), now, edit events)
    proof announcements_add_up(old self, earlier, self, old events, told, events)
  }

  @past = proof_only(@past + trail)
  @scanner.clear_changes(proof_only(wiring.tables))
  runaway.map(prop => State { signal: prop, value: @scanner.values[prop] })
}

// Drives whatever depends on a change. `before` has the value that every signal had until then.
inline fn Rig.announce(
  edit self,
  wiring: Wiring,
  change: Change,
  before: ProofOnly<List<u8>>,
  now: Duration,
  edit events: List<Event>,
) {
  proved require wiring.is_sound() and @fits(wiring) and @has_right_outputs(wiring, before)
  proved require before.size == wiring.nodes.size and before.get(change.signal) == change.from
  spec after = before.with_item_at(change.signal, change.to)
  claim @fits(wiring) and @has_right_outputs(wiring, after)
  claim @has_announced(old self, old events, events)
  claim (old @solves).is_prefix_of(@solves)
  claim every puzzle: Puzzle {
    @solves.has(puzzle)
      == ((old @solves).has(puzzle)
        or (condition_of(wiring.design, :solve(puzzle)) is some(when)
          and when.holds(after)
          and not when.holds(before)))
  }

  claim never panics

  span = wiring.nodes[change.signal].taps
  taps = wiring.taps[span.start..span.end]
  prove every tap in taps {
    tap.when.signal == change.signal and condition_of(wiring.design, tap.effect) == tap.when
  }

  prove every effect: Effect {
    if condition_of(wiring.design, effect) is some(when)
        and when.holds(after) != when.holds(before) {
      any tap in taps { tap.effect == effect }
    }
  }

  for done, tap in taps {
    invariant every effect: Effect {
      if effect is :lamp(_) | :latch(_) and condition_of(wiring.design, effect) is some(when) {
        @is_on(effect) == when.holds(
          if any other in taps[..done] { other.effect == effect } { after } else { before }
        )
      }
    }

    invariant every puzzle: Puzzle {
      @solves.has(puzzle)
        == ((old @solves).has(puzzle) or any other in taps[..done] {
          other.effect == :solve(puzzle)
            and other.when.holds(after)
            and not other.when.holds(before)
        })
    }

    spec earlier = self
    spec told = events
    holds = tap.when.accepts(change.to)
    if holds != tap.when.accepts(change.from) {
      @drive(tap.effect, holds, now, edit events)
      proof announcements_add_up(old self, earlier, self, old events, told, events)
    }
  }
}

fn Rig.restart_timer(edit self, wiring: Wiring, signal: u32, state: u8, now: Duration) {
  proved require wiring.is_sound() and @timers.deadlines.size == wiring.nodes.size
  proved require signal < wiring.nodes.size and state < wiring.design.signals[signal].value_count

  // The wait starts again each time that a prop enters a state.
  claim @timers.deadlines == match wiring.design.signals[signal].timeouts.get(state) {
    some(some(timeout)) => (old @timers.deadlines).with_item_at(signal, some(now + timeout.after))
    some(none) => (old @timers.deadlines).with_item_at(signal, none)
    none => old @timers.deadlines
  }

  claim never panics
  claim terminates

  span = wiring.nodes[signal].timeouts
  if span.start == span.end { return }
  match wiring.timeouts[Int(span.start) + state] {
    some(timeout) => @timers.start(signal, now + timeout.after)
    none => @timers.stop(signal)
  }
}

// Acts on a timer that has run out. The rig has to settle afterward.
internal fn Rig.expire(edit self, wiring: Wiring, signal: u32, now: Duration) {
  proved require wiring.is_sound() and @is_running(wiring, now) and @scanner.changes.is_empty()
  proved require now < wiring.settings.time_limit and @timers.deadlines.get(signal) is some(some(_))
  claim @is_running(wiring, now) and @starts_nothing_due(old self, now)
  claim @timers.deadlines[signal] != some(now)
  claim never panics
  claim terminates

  span = wiring.nodes[signal].timeouts
  if span.start == span.end {
    // A signal with no timeouts only has a timer while it's a chattering sensor.
    @timers.start(signal, now + @sensors.flip(signal))
    @read(wiring, signal, proof_only(now))
  } else {
    @timers.stop(signal)
    at = Int(span.start) + @scanner.values[signal]
    timeout = wiring.timeouts[at] else panic("a timer only runs in a state that has a timeout")
    @scanner.set_state(wiring.tables, signal, timeout.to)
  }
}

// Passes what a sensor reports to the props. The rig has to settle afterward.
internal fn Rig.read(edit self, wiring: Wiring, sensor: u32, now: ProofOnly<Duration>) {
  proved require wiring.is_sound() and @is_running(wiring, now) and is_sensor(wiring, sensor)
  claim @is_running(wiring, now)
  claim never panics
  claim terminates

  @scanner.set_reading(wiring.tables, sensor, @sensors.reading(sensor))
}

// Puts props in states, whatever their rules say. The rig has to settle afterward.
internal fn Rig.force(edit self, wiring: Wiring, states: [State], now: ProofOnly<Duration>) {
  proved require wiring.is_sound()
    and @is_running(wiring, now)
    and are_states(wiring.design.signals, states)
  claim @is_running(wiring, now)
  claim never panics
  claim terminates

  for state in states { @scanner.set_state(wiring.tables, state.signal, state.value) }
}

internal fn Rig.damage(
  edit self,
  wiring: ProofOnly<Wiring>,
  sensor: u32,
  fault: Fault,
  now: Duration,
) {
  proved require @fits(wiring)
    and is_sensor(wiring, sensor)
    and is_possible(fault, wiring.design.signals[sensor])
  claim @sensors.faults.has(sensor)
  claim @fits(wiring) and if (old self).is_running(wiring, now) { @is_running(wiring, now) }
  claim never panics
  claim terminates

  @sensors.damage(sensor, fault)
  if fault is :chatter(_, period) {
    @timers.start(sensor, now + period)
  } else {
    @timers.stop(sensor)
  }
}

internal fn Rig.repair(
  edit self,
  wiring: ProofOnly<Wiring>,
  sensor: u32,
  now: ProofOnly<Duration>,
) {
  proved require @fits(wiring) and is_sensor(wiring, sensor)
  claim not @sensors.faults.has(sensor)
  claim @fits(wiring) and if (old self).is_running(wiring, now) { @is_running(wiring, now) }
  claim never panics
  claim terminates

  @sensors.repair(sensor)
  @timers.stop(sensor)
}

fn Rig.drive(edit self, effect: Effect, is_on: Bool, at: Duration, edit events: List<Event>) {
  proved require @has_own_handles()
  proved require if effect is :lamp(lamp) { lamp.index < @lamps.size }
  proved require if effect is :latch(latch) { latch.index < @latches.size }
  claim @has_own_handles() and @lamps.size == old @lamps.size and @latches.size == old @latches.size
  claim @has_announced(old self, old events, events)
  claim every output: Effect {
    @is_on(output)
      == if output == effect and effect is :lamp(_) | :latch(_) {
        is_on
      } else {
        (old self).is_on(output)
      }
  }

  claim @solves
    == if effect is :solve(puzzle) and is_on { old @solves + [puzzle] } else { old @solves }
  claim never panics

  match effect {
    :lamp(lamp) => {
      @lamps[lamp.index].is_lit = is_on
      events.push(Event { at, what: if is_on { :lamp_on(lamp) } else { :lamp_off(lamp) } })
    }
    :sound(sound) => if is_on { events.push(Event { at, what: :sound(sound) }) }
    :solve(puzzle) => if is_on { @solves.push(puzzle) }
    :latch(latch) => {
      @latches[latch.index].is_released = is_on
      events.push(Event {
        at,
        what: if is_on { :latch_released(latch) } else { :latch_locked(latch) },
      })
    }
  }
}

// A latch may hold a door between the players and the exit.
internal fn Rig.release_latches(edit self, at: Duration, edit events: List<Event>) {
  proved require @has_own_handles()
  claim @has_own_handles() and @latches.size == old @latches.size
  claim every state in @latches { state.is_released }
  claim @has_announced(old self, old events, events)
  claim every event in events[old events.size..] {
    event.at == at and event.what is :latch_released(_)
  }

  claim never panics
  claim terminates

  for done in 0..@latches.size {
    if @latches[done].is_released { continue }
    @latches[done].is_released = true
    events.push(Event { at, what: :latch_released(@latches[done].latch) })
  }
}

internal fn Rig.lose_power(edit self, at: Duration, edit events: List<Event>) {
  proved require @has_own_handles()
  claim @has_own_handles() and @lamps.size == old @lamps.size
  claim @has_lost_power and every state in @lamps { not state.is_lit }
  claim @has_announced(old self, old events, events)
  claim every event in events[old events.size..] { event.at == at and event.what is :lamp_off(_) }
  claim never panics
  claim terminates

  @has_lost_power = true
  for done in 0..@lamps.size {
    if not @lamps[done].is_lit { continue }
    @lamps[done].is_lit = false
    events.push(Event { at, what: :lamp_off(@lamps[done].lamp) })
  }
}

// Whether a lamp is lit, or a latch is released.
internal spec fn Rig.is_on(self, output: Effect) -> Bool {
  match output {
    :lamp(lamp) => @lamps.get(lamp.index) is some(state) and state.is_lit
    :latch(latch) => @latches.get(latch.index) is some(state) and state.is_released
    :sound(_) | :solve(_) => false
  }
}

spec fn Rig.is_set(self, effect: Effect) -> Bool {
  if effect is :solve(puzzle) { @solves.has(puzzle) } else { @is_on(effect) }
}

// Whether a puzzle's condition has ever held.
internal spec fn Rig.has_met(self, wiring: Wiring, puzzle: Puzzle) -> Bool {
  is_met(wiring, puzzle, @past)
}

internal spec fn is_met(wiring: Wiring, puzzle: Puzzle, past: [List<u8>]) -> Bool {
  condition_of(wiring.design, :solve(puzzle)) is some(when)
    and any values in past { when.holds(values) }
}

internal spec fn is_sensor(wiring: Wiring, signal: u32) -> Bool {
  signal < wiring.design.signals.size and not wiring.design.signals[signal].is_prop()
}

internal spec fn Rig.has_own_handles(self) -> Bool {
  (every at, state in @lamps { state.lamp.index == at })
    and every at, state in @latches { state.latch.index == at }
}

// This holds even after a game has ended.
internal spec fn Rig.fits(self, wiring: Wiring) -> Bool {
  @has_own_handles()
    and @lamps.size == wiring.design.lamps.size
    and @latches.size == wiring.design.latches.size
    and @scanner.values.size == wiring.design.signals.size
    and @timers.deadlines.size == wiring.design.signals.size
    and @sensors.suit(wiring.design.signals)
}

// The outputs and timers are right for the values that the signals had when the rig last settled.
internal spec fn Rig.is_running(self, wiring: Wiring, now: Duration) -> Bool {
  @fits(wiring)
    and @scanner.is_running(wiring.tables)
    and identical(@scanner.signals, wiring.design.signals)
    and @past.has(@scanner.trail[0])
    and @has_right_outputs(wiring, @scanner.trail[0])
    and @has_right_timers(wiring, @scanner.trail[0], now)
}

// Each lamp is lit, and each latch is released, just if its condition holds.
internal spec fn Rig.has_right_outputs(self, wiring: Wiring, values: [u8]) -> Bool {
  every output: Effect {
    if output is :lamp(_) | :latch(_) and condition_of(wiring.design, output) is some(when) {
      @is_on(output) == when.holds(values)
    }
  }
}

// No timer is overdue, and each has a timeout or a chatter to act on.
internal spec fn Rig.has_right_timers(self, wiring: Wiring, values: [u8], now: Duration) -> Bool {
  @timers.deadlines.size == wiring.design.signals.size
    and values.size == wiring.design.signals.size
    and every at, deadline in @timers.deadlines {
      if deadline is some(due) {
        due >= now
          and at <= u32.max_value()
          and if wiring.design.signals[at].is_prop() {
            wiring.design.signals[at].timeouts.get(values[at]) is some(some(_))
          } else {
            @sensors.faults.get(u32(at)) is some(:chatter(_, _))
          }
      }
    }
}

// Any timer that's due now already was.
internal spec fn Rig.starts_nothing_due(self, earlier: Rig, now: Duration) -> Bool {
  every at, deadline in @timers.deadlines {
    deadline != some(now) or earlier.timers.deadlines.get(at) == some(deadline)
  }
}

// Whether the events that were added since an earlier rig say just how its outputs have changed.
internal spec fn Rig.has_announced(self, earlier: Rig, told: [Event], events: [Event]) -> Bool {
  told.is_prefix_of(events)
    and (every event in events[told.size..] { is_output(event.what) })
    and every output: Effect {
      @is_on(output) == is_on_after(events[told.size..], output, earlier.is_on(output))
    }
}

proof fn announcements_add_up(
  a: Rig,
  b: Rig,
  c: Rig,
  first: [Event],
  second: [Event],
  third: [Event],
) {
  require b.has_announced(a, first, second), c.has_announced(b, second, third)
  claim c.has_announced(a, first, third)

  prove third[first.size..] == second[first.size..] + third[second.size..]
}
