import puzzleroom { BadCue, Cue, Design, Event, PuzzlePlan, Rehearsal, Room }
import ./helpers { lever_plan }

test "cues are played in order of time, and ties in the order written" {
  var design = Design.new()
  lever = design.sensor("lever")
  lamp = design.lamp("lamp", lever.at(1))
  rehearsal = Rehearsal.play(Room.compile(design), [
    Cue { at: 9m, action: :emergency },
    Cue { at: 5m, action: :set(lever, 0) },
    Cue { at: 5m, action: :set(lever, 1) },
    Cue { at: -1m, action: :set(lever, 1) },
    Cue { at: 20m, action: :power_loss },
  ])

  expect rehearsal.events == [
    Event { at: 0s, what: :lamp_on(lamp) },
    Event { at: 5m, what: :lamp_off(lamp) },
    Event { at: 5m, what: :lamp_on(lamp) },
    Event { at: 9m, what: :exit_released(:emergency) },
    Event { at: 20m, what: :lamp_off(lamp) },
  ]

  expect rehearsal.ending == :emergency and rehearsal.ended_at == 9m
}

test "an empty script runs out the clock" {
  rehearsal = Rehearsal.play(Room.compile(Design.new()), [])
  expect rehearsal.ending == :time_up and rehearsal.ended_at == 1h
}

test "a bad cue is named by its place in the script" {
  var design = Design.new()
  lever = design.sensor("lever")
  script = [Cue { at: 9m, action: :set(lever, 2) }, Cue { at: 1m, action: :emergency }]
  expect Rehearsal.play(Room.compile(design), script) fails BadCue {
    cue: 0,
    problem: :no_such_level(_),
  }
}

test "events and chores are put into words" {
  var design = Design.new()
  lever = design.sensor("the lever")
  key = design.object("the key", "on its hook")
  _ = design.puzzle(PuzzlePlan { ..lever_plan(lever), needs: [key] })
  room = Room.compile(design)
  rehearsal = Rehearsal.play(room, [Cue { at: 12m + 3250ms, action: :set(lever, 1) }])
  expect rehearsal.events.map(event => room.event_text(event)) == [
    "10:00.000  hint for lever: Look up.",
    "12:03.250  solved: lever",
    "12:03.250  EXIT RELEASED: the team escaped",
  ]

  expect rehearsal.events[0].what is :hint(hint) and room.hint_text(hint) == "Look up."
  expect rehearsal.checklist.map(chore => room.chore_text(chore))
    == ["put back the key (on its hook)", "set the lever to 0", "lock the exit"]
}
