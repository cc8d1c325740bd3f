// What the staff have to do before the next team comes in.
import ./design { Design, are_sound }
import ./director { Whereabouts }
import ./events { Lamp, Latch, Object }
import ./rig { Rig }
import ./signals { Sensor, State }

// A checklist has these in the order that they're listed here.
pub type Chore =
  // The game was still running. Live props would react to the other chores, and no order of those
  // suits every room. They stop when a game ends, and stay stopped until the next one starts.
  | stop_game
  | restore_power
  | reset_emergency_button
  | repair(Sensor)
  // The team had this, or a shortcut removed it.
  | put_back(Object)
  // The team never earned this, but every latch opens when a game ends.
  | check(Object)
  | move(Sensor, u8)
  | reset(State)
  // A lamp stays as the game left it, and the next game only lights those that start lit.
  | switch_off(Lamp)
  // The last latch that was added comes first, so add a door before the boxes behind it.
  | lock(Latch)
  | lock_exit

internal fn chores(
  design: Design,
  rig: Rig,
  objects: [Whereabouts],
  is_running: Bool,
) -> List<Chore> {
  proved require are_sound(design.signals) and objects.size <= 1 << 32
  proved require rig.sensors.positions.size == design.signals.size
    and rig.scanner.values.size == design.signals.size
  claim if is_running { result.first() == :stop_game }
  claim is_complete(result, design, rig)
  claim never panics

  var list = List<Chore>()
  if is_running { list.push(:stop_game) }
  if rig.has_lost_power { list.push(:restore_power) }
  if rig.had_emergency { list.push(:reset_emergency_button) }
  repairs = rig.sensors.faults.keys().sorted().map(signal => Chore.repair(Sensor { signal }))
  lamps = rig.lamps.filter(state => state.is_lit).map(state => Chore.switch_off(state.lamp))
  locks = rig.latches.reversed().map(state => Chore.lock(state.latch))
  prove every signal, _ in rig.sensors.faults { repairs.has(:repair(Sensor { signal })) }
  prove every state in rig.lamps { not state.is_lit or lamps.has(:switch_off(state.lamp)) }
  prove every state in rig.latches { locks.has(:lock(state.latch)) }
  list
    + repairs
    + object_chores(objects)
    + signal_chores(design, rig)
    + lamps
    + locks
    + [Chore.lock_exit]
}

fn object_chores(objects: [Whereabouts]) -> List<Chore> {
  proved require objects.size <= 1 << 32
  claim every chore in result { chore is :put_back(_) | :check(_) }
  claim never panics

  var list = List<Chore>()
  for at, place in objects {
    if place is not :hidden { list.push(:put_back(Object { index: u32(at) })) }
  }

  for at, place in objects {
    if place is :hidden { list.push(:check(Object { index: u32(at) })) }
  }

  list
}

fn signal_chores(design: Design, rig: Rig) -> List<Chore> {
  proved require are_sound(design.signals)
  proved require rig.sensors.positions.size == design.signals.size
    and rig.scanner.values.size == design.signals.size
  claim every at in 0..design.signals.size { is_seen_to(result, design, rig, at) }
  claim every chore in result { does_no_harm(chore, design) }
  claim never panics

  // This goes by where a sensor really is, since a faulty one may claim to be at rest.
  var list = List<Chore>()
  for at, signal in design.signals {
    if not signal.is_prop() and rig.sensors.positions[at] != signal.start {
      list.push(:move(Sensor { signal: u32(at) }, signal.start))
    }
  }

  for at, signal in design.signals {
    invariant every other in 0..design.signals.size {
      (other >= at and design.signals[other].is_prop()) or is_seen_to(list, design, rig, other)
    }

    if signal.is_prop() and rig.scanner.values[at] != signal.start {
      list.push(:reset(State { signal: u32(at), value: signal.start }))
    }
  }

  list
}

// Whether the chores would put a stopped rig back as it started, and take nothing out of place.
internal spec fn is_complete(list: [Chore], design: Design, rig: Rig) -> Bool {
  (every at in 0..design.signals.size { is_seen_to(list, design, rig, at) })
    and (every chore in list { does_no_harm(chore, design) })
    and (every signal, _ in rig.sensors.faults { list.has(:repair(Sensor { signal })) })
    and (every state in rig.lamps { not state.is_lit or list.has(:switch_off(state.lamp)) })
    and (every state in rig.latches { list.has(:lock(state.latch)) })
    and list.last() == :lock_exit
}

// Whether a sensor or a prop is as it started, or has a chore.
spec fn is_seen_to(list: [Chore], design: Design, rig: Rig, at: Int) -> Bool {
  signal = design.signals.get(at) else return false
  if signal.is_prop() {
    rig.scanner.values.get(at) == signal.start
      or any chore in list { chore is :reset(state) and state.signal == at }
  } else {
    rig.sensors.positions.get(at) == signal.start
      or any chore in list { chore is :move(sensor, _) and sensor.signal == at }
  }
}

spec fn does_no_harm(chore: Chore, design: Design) -> Bool {
  match chore {
    :move(sensor, level) => design.signals.get(sensor.signal)?.start == level
    :reset(state) => design.signals.get(state.signal)?.start == state.value
    else => true
  }
}
