// Short ways to write the cues that tests play, and the events that they expect.
import puzzleroom { Cue, Event, Game, Happening, Hint, Object, Puzzle, Sensor }

pub fn set(at: Duration, sensor: Sensor, level: u8) -> Cue {
  Cue { at, action: :set(sensor, level) }
}

pub fn skip(at: Duration, puzzle: Puzzle) -> Cue { Cue { at, action: :skip(puzzle) } }

pub fn request(at: Duration) -> Cue { Cue { at, action: :ask_for_hint } }

pub fn solved(at: Duration, puzzle: Puzzle) -> Event { Event { at, what: :solved(puzzle) } }

pub fn skipped(at: Duration, puzzle: Puzzle) -> Event { Event { at, what: :skipped(puzzle) } }

pub fn removed(at: Duration, object: Object) -> Event { Event { at, what: :removed(object) } }

pub fn offered(at: Duration, puzzle: Puzzle) -> Event { Event { at, what: :offered(puzzle) } }

pub fn hint(at: Duration, puzzle: Puzzle, number: Int) -> Event {
  Event { at, what: :hint(Hint { puzzle, number }) }
}

pub fn escape(at: Duration) -> Event { Event { at, what: :exit_released(:escaped) } }

// A test's room has this long, unless the test says otherwise.
pub const usual_limit = 30m

pub const time_up = Event { at: usual_limit, what: :exit_released(:time_up) }

// Takes the game's events, and leaves out their times.
pub fn news(edit game: Game) -> List<Happening> { game.take_events().map(event => event.what) }
