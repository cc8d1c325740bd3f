// The room's hardware in one game. It turns the props' changes into lamp, sound and latch events.
import ./events { Event, Fault, Lamp, Latch, Puzzle }
import ./room { Effect, Wiring }
import ./scanner { Scanner }
import ./sensors { Sensors }
import ./signals { State }
import ./timers { Timers }

internal data LampState { lamp: Lamp, is_lit: Bool = false }
internal data LatchState { latch: Latch, is_released: Bool = false }

internal type Rig {
  internal scanner: Scanner,
  internal sensors: Sensors,
  internal readonly timers: Timers,
  internal readonly lamps: List<LampState>,
  internal readonly latches: List<LatchState>,
  // Puzzles whose conditions have begun to hold, since the owner last cleared this.
  internal solves: List<Puzzle> = [],
  internal has_lost_power: Bool = false,
  internal had_emergency: Bool = false,
}

// Lamps begin dark and latches locked, so there's an event for each condition that already holds.
internal fn Rig.new(wiring: Wiring, edit events: List<Event>) -> Rig {
  var rig = Rig {
    scanner: Scanner.new(wiring.design.signals, wiring.tables),
    sensors: Sensors.new(wiring.design.signals),
    timers: Timers.new(wiring.design.signals.size),
    lamps: List.filled_by(wiring.design.lamps.size, at => LampState {
      lamp: Lamp { index: u32(at) },
    }),
    latches: List.filled_by(wiring.design.latches.size, at => {
      LatchState { latch: Latch { index: u32(at) } }
    }),
  }

  for at, signal in wiring.design.signals { rig.restart_timer(wiring, u32(at), signal.start, 0s) }
  for tap in wiring.taps {
    if tap.when.accepts(rig.scanner.values[tap.when.signal]) {
      rig.drive(tap.effect, true, 0s, edit events)
    }
  }

  rig
}

// Lets the props react to whatever has changed. If they never settle, it returns one that's moving.
internal fn Rig.settle(
  edit self,
  wiring: Wiring,
  now: Duration,
  edit events: List<Event>,
) -> State? {
  runaway = @scanner.settle(wiring.tables, wiring.settings.max_scans)
  for at in 0..@scanner.changes.size {
    change = @scanner.changes[at]
    @restart_timer(wiring, change.signal, change.to, now)
    span = wiring.nodes[change.signal].taps
    for tap in wiring.taps[span.start..span.end] {
      holds = tap.when.accepts(change.to)
      if holds != tap.when.accepts(change.from) { @drive(tap.effect, holds, now, edit events) }
    }
  }

  @scanner.clear_changes(proof_only(wiring.tables))
  runaway.map(prop => State { signal: prop, value: @scanner.values[prop] })
}

fn Rig.restart_timer(edit self, wiring: Wiring, signal: u32, state: u8, now: Duration) {
  span = wiring.nodes[signal].timeouts
  if span.start == span.end { return }
  match wiring.timeouts[Int(span.start) + state] {
    some(timeout) => @timers.start(signal, now + timeout.after)
    none => @timers.stop(signal)
  }
}

// Acts on a timer that has run out. The rig has to settle afterward.
internal fn Rig.expire(edit self, wiring: Wiring, signal: u32, now: Duration) {
  span = wiring.nodes[signal].timeouts
  if span.start == span.end {
    // A signal with no timeouts only has a timer while it's a chattering sensor.
    @timers.start(signal, now + @sensors.flip(signal))
    @read(wiring, signal)
  } else {
    @timers.stop(signal)
    at = Int(span.start) + @scanner.values[signal]
    timeout = wiring.timeouts[at] else panic("a timer only runs in a state that has a timeout")
    @scanner.set_state(wiring.tables, signal, timeout.to)
  }
}

// Passes what a sensor reports to the props. The rig has to settle afterward.
internal fn Rig.read(edit self, wiring: Wiring, sensor: u32) {
  @scanner.set_reading(wiring.tables, sensor, @sensors.reading(sensor))
}

internal fn Rig.damage(edit self, sensor: u32, fault: Fault, now: Duration) {
  @sensors.damage(sensor, fault)
  if fault is :chatter(_, period) {
    @timers.start(sensor, now + period)
  } else {
    @timers.stop(sensor)
  }
}

internal fn Rig.repair(edit self, sensor: u32) {
  @sensors.repair(sensor)
  @timers.stop(sensor)
}

fn Rig.drive(edit self, effect: Effect, is_on: Bool, at: Duration, edit events: List<Event>) {
  match effect {
    :lamp(lamp) => {
      @lamps[lamp.index].is_lit = is_on
      events.push(Event { at, what: if is_on { :lamp_on(lamp) } else { :lamp_off(lamp) } })
    }
    :sound(sound) => if is_on { events.push(Event { at, what: :sound(sound) }) }
    :solve(puzzle) => if is_on { @solves.push(puzzle) }
    :latch(latch) => {
      @latches[latch.index].is_released = is_on
      events.push(Event {
        at,
        what: if is_on { :latch_released(latch) } else { :latch_locked(latch) },
      })
    }
  }
}

// A latch may hold a door between the players and the exit.
internal fn Rig.release_latches(edit self, at: Duration, edit events: List<Event>) {
  for edit state in @latches {
    if not state.is_released {
      events.push(Event { at, what: :latch_released(state.latch) })
    }

    state.is_released = true
  }
}

internal fn Rig.lose_power(edit self, at: Duration, edit events: List<Event>) {
  claim never panics
  claim terminates

  @has_lost_power = true
  for edit state in @lamps {
    if state.is_lit { events.push(Event { at, what: :lamp_off(state.lamp) }) }
    state.is_lit = false
  }
}
