import puzzleroom { BadCue, Cue, Design, Event, PuzzlePlan, Rehearsal, Room, Settings }
import ./support/sketch { Sketch, two_hints }

test "cues are played in order of time, and ties in the order written" {
  var design = Design.new()
  lever = design.sensor("lever")
  lamp = design.lamp("lamp", lever.at(1))
  rehearsal = Rehearsal.play(Room.compile(design), [
    Cue { at: 9m, action: :emergency },
    Cue { at: 5m, action: :set(lever, 0) },
    Cue { at: 5m, action: :set(lever, 1) },
    Cue { at: -1m, action: :set(lever, 1) },
    Cue { at: 20m, action: :power_loss },
  ])

  expect rehearsal.events == [
    Event { at: 0s, what: :lamp_on(lamp) },
    Event { at: 5m, what: :lamp_off(lamp) },
    Event { at: 5m, what: :lamp_on(lamp) },
    Event { at: 9m, what: :exit_released(:emergency) },
    Event { at: 20m, what: :lamp_off(lamp) },
  ]

  expect rehearsal.ending == :emergency and rehearsal.ended_at == 9m
}

test "an empty script runs out the clock" {
  rehearsal = Rehearsal.play(Room.compile(Design.new()), [])
  expect rehearsal.ending == :time_up and rehearsal.ended_at == 1h
}

test "a bad cue is named by its place in the script" {
  var design = Design.new()
  lever = design.sensor("lever")
  script = [Cue { at: 9m, action: :set(lever, 2) }, Cue { at: 1m, action: :emergency }]
  expect Rehearsal.play(Room.compile(design), script) fails BadCue {
    cue: 0,
    problem: :no_such_level(_),
  }
}

test "events and chores are put into words" {
  var sketch = Sketch()
  key = sketch.design.object("the key", "on its hook")
  safe = sketch.add(10m, needs: [key], hints: two_hints, name: "the safe")
  room = sketch.compile()
  rehearsal = Rehearsal.play(room, [sketch.pull(12m + 3250ms, safe)])
  expect rehearsal.events.map(event => room.event_text(event)) == [
    "10:00.000  hint for the safe: Look up.",
    "12:03.250  solved: the safe",
    "12:03.250  EXIT RELEASED: the team escaped",
  ]

  expect rehearsal.events[0].what is :hint(hint) and room.hint_text(hint) == "Look up."
  expect rehearsal.checklist.map(chore => room.chore_text(chore))
    == ["put back the key (on its hook)", "set the safe's lever to 0", "lock the exit"]
}

test "a game that goes wrong is put into words" {
  var sketch = Sketch { settings: Settings { max_scans: 3 } }
  button = sketch.design.sensor("the button")
  relay = sketch.design.prop("the relay", ["off", "on"])
  sketch.design.rule(relay, "off", "on", [button.at(1)])
  sketch.design.rule(relay, "on", "off", [])
  _ = sketch.design.latch("the hatch", button.at(0))
  key = sketch.design.object("the key", "in the hatch")
  _ = sketch.add(10m, gives: [key])
  room = sketch.compile()
  rehearsal = Rehearsal.play(room, [
    Cue { at: 1s, action: :fault(button, :stuck(1)) },
    Cue { at: 2s, action: :emergency },
    Cue { at: 3s, action: :power_loss },
  ])

  expect rehearsal.events.map(event => room.event_text(event)) == [
    "00:00.000  latch released: the hatch",
    "00:01.000  latch locked: the hatch",
    "00:01.000  EXIT RELEASED: the relay never settles",
    "00:01.000  latch released: the hatch",
  ]

  expect rehearsal.checklist.map(chore => room.chore_text(chore)) == [
    "restore the power",
    "reset the emergency button",
    "repair the button",
    "check the key (in the hatch)",
    "reset the relay to off",
    "close and lock the hatch",
    "lock the exit",
  ]
}

test "a failure says what's wrong" {
  var design = Design.new()
  lever = design.sensor("the lever")
  var messages = List<Text>()
  _ = design.lamp("lamp", lever.at(2)) catch e { messages.push("{e}") }
  script = [Cue { at: 0s, action: :set(lever, 2) }]
  _ = Rehearsal.play(Room.compile(design), script) catch e { messages.push("{e}") }
  expect messages == [
    "the lever has no such level or range of levels",
    "cue 0: an action gives the lever a level that it doesn't have",
  ]
}
