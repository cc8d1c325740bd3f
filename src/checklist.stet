// What the staff have to do before the next team comes in.
import ./design { Design, are_sound }
import ./director { Whereabouts }
import ./events { Lamp, Latch, Object }
import ./rig { Rig }
import ./signals { Sensor, State }

// A checklist has these in the order that they're listed here.
pub type Chore =
  // The game was still running. Live props would react to the other chores, and no order of those
  // suits every room. They stop when a game ends, and stay stopped until the next one starts.
  | stop_game
  | restore_power
  | reset_emergency_button
  | repair(Sensor)
  // The team had this, or a shortcut removed it.
  | put_back(Object)
  // The team never earned this, but every latch opens when a game ends.
  | check(Object)
  | move(Sensor, u8)
  | reset(State)
  // A lamp stays as the game left it, and the next game only lights those that start lit.
  | switch_off(Lamp)
  // The last latch that was added comes first, so add a door before the boxes behind it.
  | lock(Latch)
  | lock_exit

internal fn chores(
  design: Design,
  rig: Rig,
  objects: [Whereabouts],
  is_running: Bool,
) -> List<Chore> {
  proved require are_sound(design.signals) and objects.size <= 1 << 32
  proved require rig.sensors.positions.size == design.signals.size
    and rig.scanner.values.size == design.signals.size
  claim never panics

  var list = List<Chore>()
  if is_running { list.push(:stop_game) }
  if rig.has_lost_power { list.push(:restore_power) }
  if rig.had_emergency { list.push(:reset_emergency_button) }
  for signal in rig.sensors.faults.keys().sorted() { list.push(:repair(Sensor { signal })) }
  for at, place in objects {
    if place is not :hidden { list.push(:put_back(Object { index: u32(at) })) }
  }

  for at, place in objects {
    if place is :hidden { list.push(:check(Object { index: u32(at) })) }
  }

  // This goes by where a sensor really is, since a faulty one may claim to be at rest.
  for at, signal in design.signals {
    if not signal.is_prop() and rig.sensors.positions[at] != signal.start {
      list.push(:move(Sensor { signal: u32(at) }, signal.start))
    }
  }

  for at, signal in design.signals {
    if signal.is_prop() and rig.scanner.values[at] != signal.start {
      list.push(:reset(State { signal: u32(at), value: signal.start }))
    }
  }

  for state in rig.lamps {
    if state.is_lit { list.push(:switch_off(state.lamp)) }
  }

  for state in reverse rig.latches { list.push(:lock(state.latch)) }
  list.push(:lock_exit)
  list
}
