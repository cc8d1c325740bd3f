// Puts events and chores into words, using the names in the design.
import ./checklist { Chore }
import ./design { Design }
import ./events { Ending, Event, Happening, Object, Puzzle }

// A time is shown as minutes and seconds, such as "07:30.250".
internal fn event_text(design: Design, event: Event) -> Text {
  ms = event.at.ms()
  clock = "{(ms / 60_000).zero_pad(2)}:{(ms / 1000 % 60).zero_pad(2)}.{(ms % 1000).zero_pad(3)}"
  "{clock}  {happening_text(design, event.what)}"
}

fn happening_text(design: Design, what: Happening) -> Text {
  match what {
    :lamp_on(lamp) => "lamp on: {design.lamps[lamp.index].name}"
    :lamp_off(lamp) => "lamp off: {design.lamps[lamp.index].name}"
    :sound(sound) => "sound: {design.sounds[sound.index].name}"
    :latch_released(latch) => "latch released: {design.latches[latch.index].name}"
    :latch_locked(latch) => "latch locked: {design.latches[latch.index].name}"
    :exit_released(ending) => "EXIT RELEASED: {ending_text(design, ending)}"
    :solved(puzzle) => "solved: {puzzle_name(design, puzzle)}"
    :hint(hint) => {
      plan = design.chain.links[hint.puzzle.index].plan
      "hint for {plan.name}: {plan.hints[hint.number - 1]}"
    }
    :skipped(puzzle) => "shortcut past: {puzzle_name(design, puzzle)}"
    :removed(object) => "taken out of play: {design.chain.items[object.index].name}"
    :offered(puzzle) => "bonus offered: {puzzle_name(design, puzzle)}"
  }
}

fn ending_text(design: Design, ending: Ending) -> Text {
  match ending {
    :escaped => "the team escaped"
    :time_up => "time is up"
    :emergency => "emergency"
    :power_loss => "power loss"
    :runaway(state) => "{design.signals[state.signal].name} never settles"
  }
}

fn puzzle_name(design: Design, puzzle: Puzzle) -> Str { design.chain.links[puzzle.index].plan.name }

internal fn chore_text(design: Design, chore: Chore) -> Text {
  match chore {
    :stop_game => "stop the game"
    :restore_power => "restore the power"
    :reset_emergency_button => "reset the emergency button"
    :repair(sensor) => "repair {design.signals[sensor.signal].name}"
    :put_back(object) => "put back {object_text(design, object)}"
    :check(object) => "check {object_text(design, object)}"
    :move(sensor, level) => "set {design.signals[sensor.signal].name} to {level}"
    :reset(state) => {
      prop = design.signals[state.signal]
      "reset {prop.name} to {prop.states[state.value]}"
    }
    :switch_off(lamp) => "switch off {design.lamps[lamp.index].name}"
    :lock(latch) => "close and lock {design.latches[latch.index].name}"
    :lock_exit => "lock the exit"
  }
}

fn object_text(design: Design, object: Object) -> Text {
  item = design.chain.items[object.index]
  "{item.name} ({item.home})"
}
