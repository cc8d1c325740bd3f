// Sensors and props are both signals: numbered things that hold one byte, which is a sensor's level
// or a prop's state. Everything that the room decides is a Condition on one signal.

// A signal's value is packed into a byte.
internal const max_values = 256

// Something that players move, such as a dial, a reed switch or a button. Its levels count from 0.
pub type Sensor { internal signal: u32 }

// A state machine. The handle carries its states' names, so that a wrong one is caught where it's
// written.
pub type Prop { internal signal: u32, internal states: List<Text> }

// One state of one prop.
pub type State { internal signal: u32, internal value: u8 }

// Holds while a signal's value is in low..=high, or if it's negated, while the value is outside.
pub type Condition {
  internal signal: u32,
  internal low: u8,
  internal high: u8,
  internal is_negated: Bool = false,
}

pub Sensor is Equal
pub State is Equal

pub type DesignError =
  | value_count(Text)
  | repeated_state(Text)
  | unknown_state(Text)
  | bad_levels(Text)
  | foreign_handle
  | table_too_large(Text)
  | not_positive(Text)
  | second_timeout(Text)
  | given_twice(Text)
  | needed_too_soon(Text)
  | waits_for_bonus(Text)

pub DesignError is Shown {
  fn text(self) -> Text {
    match self {
      :value_count(name) => "{name} needs from 1 to {max_values} levels or states"
      :repeated_state(name) => "a prop has two states named {name}"
      :unknown_state(name) => "the prop has no state named {name}"
      :bad_levels(name) => "{name} has no such level or range of levels"
      :foreign_handle => "a handle comes from another design"
      :table_too_large(name) =>
        "the table for {name} is too large, so split that prop or raise max_table_bytes"
      :not_positive(what) => "{what} has to be more than zero"
      :second_timeout(name) => "the state {name} already has a timeout"
      :given_twice(name) => "two puzzles give {name}"
      :needed_too_soon(name) => "add the puzzle that gives {name} before any that needs it"
      :waits_for_bonus(name) => "{name} would wait for a bonus puzzle, which may never be offered"
    }
  }
}

pub fn Sensor.at(self, level: u8) -> Condition { @between(level, level) }

// Includes both ends.
pub fn Sensor.between(self, low: u8, high: u8) -> Condition {
  Condition { signal: @signal, low, high }
}

pub fn Prop.state(self, name: Str) -> State fails DesignError {
  value = @states.find_where(state => state == name) else fail :unknown_state(name)
  State { signal: @signal, value: u8(value) }
}

pub fn Prop.is_in(self, name: Str) -> Condition fails DesignError {
  value = @state(name).value
  Condition { signal: @signal, low: value, high: value }
}

pub fn Condition.negated(self) -> Condition { Condition { ..self, is_negated: not @is_negated } }

internal fn Condition.accepts(self, value: u8) -> Bool { (@low <= value <= @high) != @is_negated }

// Whether a condition holds, given the value of every signal. It's written without `accepts`.
internal spec fn Condition.holds(self, values: [u8]) -> Bool {
  value = values.get(@signal) else return false
  if @is_negated { value < @low or value > @high } else { @low <= value <= @high }
}
