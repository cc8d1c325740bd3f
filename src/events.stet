// What goes into a game, and what comes out of it.
import ./signals { Sensor, State }

pub type Lamp { internal index: u32 }
pub type Sound { internal index: u32 }
pub type Latch { internal index: u32 }
pub type Puzzle { internal index: u32 }
pub type Object { internal index: u32 }

pub Lamp is Equal
pub Sound is Equal
pub Latch is Equal
pub Puzzle is Equal
pub Object is Equal

// A way for a sensor to report the wrong level. It lasts until the sensor is repaired.
pub type Fault =
  // It reports this level, as a shorted or cut wire would.
  | stuck(u8)
  // It keeps reporting what it last did.
  | frozen
  // It reports this level for a period, then the truth for a period, and so on.
  | chatter(u8, Duration)

pub type Action =
  // A player moves a sensor to a level.
  | set(Sensor, u8)
  | fault(Sensor, Fault)
  | repair(Sensor)
  // The game master puts a prop in a state by hand.
  | force(State)
  // The game master takes a puzzle's shortcut now. If it can't be taken now, nothing happens.
  | skip(Puzzle)
  | ask_for_hint
  | emergency
  | power_loss

pub type BadAction = foreign_handle | no_such_level(Text) | period_not_positive | no_shortcut(Text)

pub BadAction is Shown {
  fn text(self) -> Text {
    match self {
      :foreign_handle => "an action has a handle from another design"
      :no_such_level(name) => "an action gives {name} a level that it doesn't have"
      :period_not_positive => "a sensor's chatter needs a period of more than zero"
      :no_shortcut(name) => "an action skips {name}, which is required and so has no shortcut"
    }
  }
}

pub type Ending =
  | escaped
  | time_up
  | emergency
  | power_loss
  // The props kept moving each other, so the watchdog stopped them. This one was about to move.
  | runaway(State)

// A puzzle's first hint is number 1.
pub data Hint { puzzle: Puzzle, number: Int }

// No case locks the exit. It's locked when a game starts, and its one event releases it.
pub type Happening =
  | lamp_on(Lamp)
  | lamp_off(Lamp)
  | sound(Sound)
  | latch_released(Latch)
  | latch_locked(Latch)
  | exit_released(Ending)
  | solved(Puzzle)
  | hint(Hint)
  // The director or the game master took a puzzle's shortcut.
  | skipped(Puzzle)
  | removed(Object)
  // The director put a bonus puzzle in play.
  | offered(Puzzle)

// `at` counts from the start of the game.
pub data Event { at: Duration, what: Happening }

internal fn has_solve(events: [Event]) -> Bool { events.any(event => event.what is :solved(_)) }
