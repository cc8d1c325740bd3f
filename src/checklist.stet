// What the staff have to do before the next team comes in.
import ./design { Design }
import ./director { Whereabouts }
import ./events { Latch, Object }
import ./rig { Rig }
import ./signals { Sensor, State }

// A checklist has these in the order that they're listed here.
pub type Chore =
  | restore_power
  | reset_emergency_button
  | repair(Sensor)
  // The team had this, or a shortcut removed it.
  | put_back(Object)
  // The team never earned this, but every latch opens when a game ends.
  | check(Object)
  // Sensors come before props, or a dial that was left on its answer would open the safe again.
  | move(Sensor, u8)
  | reset(State)
  // The last latch that was added comes first, so add a door before the boxes behind it.
  | lock(Latch)
  | lock_exit

internal fn chores(design: Design, rig: Rig, objects: [Whereabouts]) -> List<Chore> {
  var list = List<Chore>()
  if rig.has_lost_power { list.push(:restore_power) }
  if rig.had_emergency { list.push(:reset_emergency_button) }
  for signal in rig.sensors.faults.keys().sorted() { list.push(:repair(Sensor { signal })) }
  for at, place in objects {
    if place is not :hidden { list.push(:put_back(Object { index: u32(at) })) }
  }

  for at, place in objects {
    if place is :hidden { list.push(:check(Object { index: u32(at) })) }
  }

  // This goes by where a sensor really is, since a faulty one may claim to be at rest.
  for at, signal in design.signals {
    if not signal.is_prop() and rig.sensors.positions[at] != signal.start {
      list.push(:move(Sensor { signal: u32(at) }, signal.start))
    }
  }

  for at, signal in design.signals {
    if signal.is_prop() and rig.scanner.values[at] != signal.start {
      list.push(:reset(State { signal: u32(at), value: signal.start }))
    }
  }

  for state in reverse rig.latches { list.push(:lock(state.latch)) }
  list.push(:lock_exit)
  list
}
