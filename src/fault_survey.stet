// Finds the stuck sensors that change how a team's game turns out.
import ./events { Ending, Puzzle }
import ./playthrough { Playthrough }
import ./rehearsal { BadCue, Cue }
import ./room { Room }
import ./signals { Sensor }
import ./team { BadTeam, Team }

// Why and when the exit was released, and the required puzzles that were left unsolved.
pub data Outcome { ending: Ending, ended_at: Duration, unsolved: List<Puzzle> }

// The outcome with a sensor stuck at any one level in low..=high.
pub data Finding { sensor: Sensor, low: u8, high: u8, outcome: Outcome }

pub data FaultSurvey {
  no_fault: Outcome,
  // Each fault with any other outcome, in order of sensor and then level.
  findings: List<Finding>,
}

// Plays once with no fault, and then once with each sensor stuck at each level from the start.
pub fn FaultSurvey.run(room: Room, team: Team) -> FaultSurvey fails BadTeam {
  claim succeeds == team.suits(room.wiring.design)
  claim never panics
  claim terminates

  no_fault = outcome_of(room, team, [])
  var findings = List<Finding>()
  for at, signal in room.wiring.design.signals {
    if signal.is_prop() { continue }
    sensor = Sensor { signal: u32(at) }
    for level in 0..signal.value_count {
      outcome = outcome_of(room, team, [Cue { at: 0s, action: :fault(sensor, :stuck(u8(level))) }])
      if outcome != no_fault { note(edit findings, sensor, u8(level), outcome) }
    }
  }

  FaultSurvey { no_fault, findings }
}

fn outcome_of(room: Room, team: Team, script: [Cue]) -> Outcome fails BadTeam {
  played = Playthrough.play(room, team, script) catch BadCue(_) {
    panic("the survey only sticks a sensor at a level that it has")
  }

  Outcome {
    ending: played.rehearsal.ending,
    ended_at: played.rehearsal.ended_at,
    unsolved: played.unsolved,
  }
}

// Neighbouring levels of one sensor with the same outcome share a finding.
fn note(edit findings: List<Finding>, sensor: Sensor, level: u8, take outcome: Outcome) {
  if edit findings.last() is some(last)
      and last.sensor == sensor
      and Int(last.high) + 1 == level
      and last.outcome == outcome {
    last.high = level
  } else {
    findings.push(Finding { sensor, low: level, high: level, outcome })
  }
}
