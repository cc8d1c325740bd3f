import puzzleroom { Cue, Design, Event, Game, Happening, Object, PuzzlePlan, Rehearsal, Room }
import puzzleroom { Sensor, Settings, Shortcut }

// Takes the game's events, and leaves out their times.
pub fn news(edit game: Game) -> List<Happening> { game.take_events().map(event => event.what) }

pub fn play(design: Design, script: [Cue], time_limit: Duration = 30m) -> List<Event> {
  Rehearsal.play(Room.compile(design, Settings { time_limit }), script).events
}

// A puzzle that's solved by pulling a lever.
pub fn lever_plan(lever: Sensor, takes: Duration = 10m) -> PuzzlePlan {
  PuzzlePlan { name: "lever", solved_when: lever.at(1), takes, hints: ["Look up.", "Pull it."] }
}

pub fn required(lever: Sensor, needs: List<Object> = []) -> PuzzlePlan {
  PuzzlePlan { ..lever_plan(lever), hints: [], needs }
}

pub fn optional(lever: Sensor, removes: List<Object> = []) -> PuzzlePlan {
  PuzzlePlan { ..required(lever), role: :optional(Shortcut { removes }) }
}

pub fn add_levers(edit design: Design, count: Size) -> List<Sensor> {
  List.filled_by(count, _ => design.sensor("lever"))
}
