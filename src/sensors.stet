// Where each sensor really is, and what its faults make it report instead.
import ./design { Signal }
import ./events { Fault }

// The lists have a place for every signal, though only the sensors use theirs.
internal type Sensors {
  internal readonly positions: List<u8>,
  // What a sensor is reporting in place of its position, if anything.
  false_readings: List<u8?>,
  internal readonly faults: Map<u32, Fault> = Map(),
}

internal fn Sensors.new(signals: [Signal]) -> Sensors {
  Sensors {
    positions: signals.map(signal => signal.start),
    false_readings: List<u8?>.filled(signals.size, none),
  }
}

internal fn Sensors.reading(self, sensor: u32) -> u8 {
  @false_readings[sensor] else @positions[sensor]
}

internal fn Sensors.move(edit self, sensor: u32, level: u8) { @positions[sensor] = level }

// A new fault replaces the sensor's old one.
internal fn Sensors.damage(edit self, sensor: u32, fault: Fault) {
  @false_readings[sensor] = match fault {
    :stuck(level) | :chatter(level, _) => level
    :frozen => @reading(sensor)
  }

  @faults[sensor] = fault
}

internal fn Sensors.repair(edit self, sensor: u32) {
  @false_readings[sensor] = none
  _ = @faults.swap_remove(sensor)
}

// Switches a chattering sensor between the truth and its false level, and returns how long that
// lasts.
internal fn Sensors.flip(edit self, sensor: u32) -> Duration {
  some(:chatter(level, period)) = @faults.get(sensor) else panic("only chatter has a timer")
  @false_readings[sensor] = if @false_readings[sensor] is none { level } else { none }
  period
}

// Whether every level that a sensor has, or may report, is one that it can have.
internal spec fn Sensors.suit(self, signals: [Signal]) -> Bool {
  @positions.size == signals.size
    and @false_readings.size == signals.size
    and (every at, position in @positions { position < signals[at].value_count })
    and (every at, reading in @false_readings {
      if reading is some(level) { level < signals[at].value_count }
    })
    and every sensor, fault in @faults {
      sensor < signals.size and is_possible(fault, signals[sensor])
    }
}

internal spec fn is_possible(fault: Fault, sensor: Signal) -> Bool {
  match fault {
    :stuck(level) => level < sensor.value_count
    :frozen => true
    :chatter(level, period) => level < sensor.value_count and period > 0s
  }
}
