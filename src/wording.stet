// Puts events, chores and findings into words, using the names in the design.
import ./checklist { Chore }
import ./design { Design }
import ./events { Ending, Event, Happening, Object, Puzzle }
import ./fault_survey { Finding, Outcome }

internal fn event_text(design: Design, event: Event) -> Text {
  "{clock_text(event.at)}  {happening_text(design, event.what)}"
}

// A time is shown as minutes and seconds, such as "07:30.250".
fn clock_text(time: Duration) -> Text {
  ms = time.ms()
  "{(ms / 60_000).zero_pad(2)}:{(ms / 1000 % 60).zero_pad(2)}.{(ms % 1000).zero_pad(3)}"
}

fn happening_text(design: Design, what: Happening) -> Text {
  match what {
    :lamp_on(lamp) => "lamp on: {design.lamps[lamp.index].name}"
    :lamp_off(lamp) => "lamp off: {design.lamps[lamp.index].name}"
    :sound(sound) => "sound: {design.sounds[sound.index].name}"
    :latch_released(latch) => "latch released: {design.latches[latch.index].name}"
    :latch_locked(latch) => "latch locked: {design.latches[latch.index].name}"
    :exit_released(ending) => "EXIT RELEASED: {ending_text(design, ending)}"
    :solved(puzzle) => "solved: {puzzle_name(design, puzzle)}"
    :hint(hint) => {
      plan = design.chain.links[hint.puzzle.index].plan
      "hint for {plan.name}: {plan.hints[hint.number - 1]}"
    }
    :skipped(puzzle) => "shortcut past: {puzzle_name(design, puzzle)}"
    :removed(object) => "taken out of play: {design.chain.items[object.index].name}"
    :offered(puzzle) => "bonus offered: {puzzle_name(design, puzzle)}"
  }
}

fn ending_text(design: Design, ending: Ending) -> Text {
  match ending {
    :escaped => "the team escaped"
    :time_up => "time is up"
    :emergency => "emergency"
    :power_loss => "power loss"
    :runaway(state) => "{design.signals[state.signal].name} never settles"
  }
}

fn puzzle_name(design: Design, puzzle: Puzzle) -> Str { design.chain.links[puzzle.index].plan.name }

internal fn chore_text(design: Design, chore: Chore) -> Text {
  match chore {
    :stop_game => "stop the game"
    :restore_power => "restore the power"
    :reset_emergency_button => "reset the emergency button"
    :repair(sensor) => "repair {design.signals[sensor.signal].name}"
    :put_back(object) => "put back {object_text(design, object)}"
    :check(object) => "check {object_text(design, object)}"
    :move(sensor, level) => "set {design.signals[sensor.signal].name} to {level}"
    :reset(state) => {
      prop = design.signals[state.signal]
      "reset {prop.name} to {prop.states[state.value]}"
    }
    :switch_off(lamp) => "switch off {design.lamps[lamp.index].name}"
    :lock(latch) => "close and lock {design.latches[latch.index].name}"
    :lock_exit => "lock the exit"
  }
}

fn object_text(design: Design, object: Object) -> Text {
  item = design.chain.items[object.index]
  "{item.name} ({item.home})"
}

internal fn finding_text(design: Design, finding: Finding) -> Text {
  sensor = design.signals[finding.sensor.signal].name
  levels = if finding.low == finding.high {
    "{finding.low}"
  } else {
    "{finding.low} to {finding.high}"
  }

  "{sensor} stuck at {levels}: {outcome_text(design, finding.outcome)}"
}

internal fn outcome_text(design: Design, outcome: Outcome) -> Text {
  ending = "{ending_text(design, outcome.ending)} at {clock_text(outcome.ended_at)}"
  var names = outcome.unsolved.map(puzzle => puzzle_name(design, puzzle))
  last = names.pop() else return ending
  listed = if names.is_empty() { "{last}" } else { "{names.join(", ")} and {last}" }
  "{ending}, with {listed} unsolved"
}
