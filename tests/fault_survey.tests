// Which stuck sensors a survey finds, and how it words them.
import puzzleroom { BadTeam, Cue, FaultSurvey, Finding, Outcome, Playthrough, PuzzlePlan, Team }
import random
import ./support/chart_room { ChartRoom }
import ./support/random_team { Trial, level_count }
import ./support/sketch { Sketch }

fn survey_of(room: Sketch) -> FaultSurvey { FaultSurvey.run(room.compile(), room.team) }

fn lines(room: Sketch) -> List<Text> {
  compiled = room.compile()
  survey_of(room).findings.map(finding => compiled.finding_text(finding))
}

fn escape_at(time: Duration) -> Outcome {
  Outcome { ending: :escaped, ended_at: time, unsolved: [] }
}

test "the survey lists the faults that change the outcome, and not the spare switch" {
  ChartRoom { room, torch, chart } = ChartRoom()
  lever = room.levers[chart]
  stranded = Outcome { ending: :time_up, ended_at: 30m, unsolved: [chart] }
  survey = survey_of(room)
  expect survey.no_fault == escape_at(5m + 45s)
  expect survey.findings == [
    Finding { sensor: torch, low: 0, high: 1, outcome: stranded },
    Finding { sensor: torch, low: 2, high: 3, outcome: escape_at(5m) },
    Finding { sensor: lever, low: 0, high: 0, outcome: stranded },
    Finding { sensor: lever, low: 1, high: 1, outcome: escape_at(0s) },
  ]

  expect lines(room) == [
    "the torch stuck at 0 to 1: time is up at 30:00.000, with the chart unsolved",
    "the torch stuck at 2 to 3: the team escaped at 05:00.000",
    "the chart's lever stuck at 0: time is up at 30:00.000, with the chart unsolved",
    "the chart's lever stuck at 1: the team escaped at 00:00.000",
  ]
}

test "a harmless level parts two findings, and the last of 256 levels is tried" {
  var room = Sketch()
  dial = room.design.sensor("the dial", levels: 256)
  peg = room.design.sensor("the peg", levels: 1)
  safe = room.design.puzzle(PuzzlePlan { name: "the safe", solved_when: dial.at(1), takes: 10m })
  door = room.design.puzzle(PuzzlePlan { name: "the door", solved_when: peg.at(0), takes: 10m })
  room.team.steps[safe] = [:think(0s), :set(dial, 1)]
  room.team.steps[door] = []
  expect lines(room) == [
    "the dial stuck at 0: time is up at 30:00.000, with the safe unsolved",
    "the dial stuck at 2 to 255: time is up at 30:00.000, with the safe unsolved",
  ]
}

test "an outcome may differ only in its unsolved puzzles, and a fault may trip the watchdog" {
  var room = Sketch()
  for name in ["the safe", "the chest", "the door"] { _ = room.add(10m, name: name) }

  // This team solves nothing.
  room.team = Team {}
  button = room.design.sensor("the button")
  relay = room.design.prop("the relay", ["off", "on"])
  room.design.rule(relay, "off", "on", [button.at(1)])
  room.design.rule(relay, "on", "off", [])
  expect lines(room) == [
    "the safe's lever stuck at 1: time is up at 30:00.000, with the chest and the door unsolved",
    "the chest's lever stuck at 1: time is up at 30:00.000, with the safe and the door unsolved",
    "the door's lever stuck at 1: time is up at 30:00.000, with the safe and the chest unsolved",
    "the button stuck at 1: the relay never settles at 00:00.000, with the safe, the chest and the door unsolved",
  ]
}

test "props see a sensor at rest before its fault" {
  var room = Sketch()
  plate = room.design.sensor("the plate", rest: 1)
  trap = room.design.prop("the trap", ["idle", "armed", "open"])
  room.design.rule(trap, "idle", "armed", [plate.at(1)])
  room.design.rule(trap, "armed", "open", [plate.at(0)])
  puzzle =
    room.design.puzzle(PuzzlePlan { name: "the trap", solved_when: trap.is_in("open"), takes: 5m })
  room.team.steps[puzzle] = [:think(5m), :set(plate, 0)]
  stranded = Outcome { ending: :time_up, ended_at: 30m, unsolved: [puzzle] }
  survey = survey_of(room)
  expect survey.no_fault == escape_at(5m)
  expect survey.findings == [
    Finding { sensor: plate, low: 0, high: 0, outcome: escape_at(0s) },
    Finding { sensor: plate, low: 1, high: 1, outcome: stranded },
  ]
}

test "a survey refuses a bad team, even in a room with no sensors" {
  expect FaultSurvey.run(Sketch().compile(), Team { groups: 0 }) fails BadTeam.no_groups
}

fn outcome_of(trial: Trial, script: [Cue]) -> Outcome {
  played = Playthrough.play(trial.room, trial.team, script)
  Outcome {
    ending: played.rehearsal.ending,
    ended_at: played.rehearsal.ended_at,
    unsolved: played.unsolved,
  }
}

test "a survey's findings spell out just the faults that matter, in order, and none could be joined" (
  seed: u32,
) {
  var rng = random.new(seed), expected = List<Finding>(), spelled_out = List<Finding>()
  trial = Trial.new(edit rng)
  survey = FaultSurvey.run(trial.room, trial.team)
  expect survey.no_fault == outcome_of(trial, [])
  for sensor in trial.sensors {
    for level in u8(0)..level_count {
      outcome = outcome_of(trial, [Cue { at: 0s, action: :fault(sensor, :stuck(level)) }])
      if outcome != survey.no_fault {
        expected.push(Finding { sensor, low: level, high: level, outcome })
      }
    }
  }

  for finding in survey.findings {
    for level in finding.low..=finding.high {
      spelled_out.push(Finding { ..finding, low: level, high: level })
    }

    expect not survey.findings.any(next => {
      next.sensor == finding.sensor
        and next.low == finding.high + 1
        and next.outcome == finding.outcome
    })
  }

  expect spelled_out == expected
}
