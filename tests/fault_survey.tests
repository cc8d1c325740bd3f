import puzzleroom { BadTeam, Cue, Design, FaultSurvey, Finding, Outcome, Playthrough, PuzzlePlan }
import puzzleroom { Room, Settings, Team }
import random
import ./helpers { ChartRoom, required, solves_in }
import ./plain_team { Trial, level_count }

fn compile(design: Design) -> Room { Room.compile(design, Settings { time_limit: 30m }) }

fn lines(design: Design, team: Team) -> List<Text> {
  room = compile(design)
  survey = FaultSurvey.run(room, team)
  survey.findings.map(finding => room.finding_text(finding))
}

fn escape_at(time: Duration) -> Outcome {
  Outcome { ending: :escaped, ended_at: time, unsolved: [] }
}

test "the survey lists the faults that change the outcome, and not the spare switch" {
  room = ChartRoom.new()
  stranded = Outcome { ending: :time_up, ended_at: 30m, unsolved: [room.chart] }
  survey = FaultSurvey.run(compile(room.design), room.team)
  expect survey.no_fault == escape_at(5m + 45s)
  expect survey.findings == [
    Finding { sensor: room.torch, low: 0, high: 1, outcome: stranded },
    Finding { sensor: room.torch, low: 2, high: 3, outcome: escape_at(5m) },
    Finding { sensor: room.switch, low: 0, high: 0, outcome: stranded },
    Finding { sensor: room.switch, low: 1, high: 1, outcome: escape_at(0s) },
  ]

  expect lines(room.design, room.team) == [
    "the torch stuck at 0 to 1: time is up at 30:00.000, with the chart unsolved",
    "the torch stuck at 2 to 3: the team escaped at 05:00.000",
    "the chart's switch stuck at 0: time is up at 30:00.000, with the chart unsolved",
    "the chart's switch stuck at 1: the team escaped at 00:00.000",
  ]
}

test "a harmless level parts two entries, and the last of 256 levels is tried" {
  var design = Design.new(), team = Team {}
  dial = design.sensor("the dial", levels: 256)
  lever = design.sensor("the lever", levels: 1)
  safe = design.puzzle(PuzzlePlan { ..required(dial), name: "the safe" })
  door = design.puzzle(PuzzlePlan { ..required(lever), solved_when: lever.at(0), name: "the door" })
  team.steps[safe] = solves_in(0s, dial)
  team.steps[door] = []
  expect lines(design, team) == [
    "the dial stuck at 0: time is up at 30:00.000, with the safe unsolved",
    "the dial stuck at 2 to 255: time is up at 30:00.000, with the safe unsolved",
  ]
}

test "an outcome may differ only in its unsolved puzzles, and a fault may trip the watchdog" {
  var design = Design.new()
  for name in ["the safe", "the chest", "the door"] {
    _ = design.puzzle(PuzzlePlan { ..required(design.sensor("{name}'s switch")), name })
  }

  button = design.sensor("the button")
  relay = design.prop("the relay", ["off", "on"])
  design.rule(relay, "off", "on", [button.at(1)])
  design.rule(relay, "on", "off", [])
  expect lines(design, Team {}) == [
    "the safe's switch stuck at 1: time is up at 30:00.000, with the chest and the door unsolved",
    "the chest's switch stuck at 1: time is up at 30:00.000, with the safe and the door unsolved",
    "the door's switch stuck at 1: time is up at 30:00.000, with the safe and the chest unsolved",
    "the button stuck at 1: the relay never settles at 00:00.000, with the safe, the chest and the door unsolved",
  ]
}

test "props see a sensor at rest before its fault" {
  var design = Design.new(), team = Team {}
  plate = design.sensor("the plate", rest: 1)
  trap = design.prop("the trap", ["idle", "armed", "open"])
  design.rule(trap, "idle", "armed", [plate.at(1)])
  design.rule(trap, "armed", "open", [plate.at(0)])
  puzzle =
    design.puzzle(PuzzlePlan { name: "the trap", solved_when: trap.is_in("open"), takes: 5m })
  team.steps[puzzle] = [:think(5m), :set(plate, 0)]
  stranded = Outcome { ending: :time_up, ended_at: 30m, unsolved: [puzzle] }
  survey = FaultSurvey.run(compile(design), team)
  expect survey.no_fault == escape_at(5m)
  expect survey.findings == [
    Finding { sensor: plate, low: 0, high: 0, outcome: escape_at(0s) },
    Finding { sensor: plate, low: 1, high: 1, outcome: stranded },
  ]
}

test "a survey refuses a bad team, even in a room with no sensors" {
  expect FaultSurvey.run(compile(Design.new()), Team { groups: 0 }) fails BadTeam.no_groups
}

fn outcome_of(trial: Trial, script: [Cue]) -> Outcome {
  played = Playthrough.play(trial.room, trial.team, script)
  Outcome {
    ending: played.rehearsal.ending,
    ended_at: played.rehearsal.ended_at,
    unsolved: played.unsolved,
  }
}

test "the entries spell out just the faults that matter, in order, and none could be joined" (
  seed: u32,
) {
  var rng = random.new(seed), expected = List<Finding>(), spelled_out = List<Finding>()
  trial = Trial.new(edit rng)
  survey = FaultSurvey.run(trial.room, trial.team)
  expect survey.no_fault == outcome_of(trial, [])
  for sensor in trial.sensors {
    for level in u8(0)..level_count {
      outcome = outcome_of(trial, [Cue { at: 0s, action: :fault(sensor, :stuck(level)) }])
      if outcome != survey.no_fault {
        expected.push(Finding { sensor, low: level, high: level, outcome })
      }
    }
  }

  for finding in survey.findings {
    for level in finding.low..=finding.high {
      spelled_out.push(Finding { ..finding, low: level, high: level })
    }

    expect not survey.findings.any(next => {
      next.sensor == finding.sensor
        and next.low == finding.high + 1
        and next.outcome == finding.outcome
    })
  }

  expect spelled_out == expected
}
