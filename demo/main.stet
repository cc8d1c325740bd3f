// Rehearses the Astronomer's Study with three scripts and two teams that react, and surveys its
// faults.
import puzzleroom { Cue, FaultSurvey, Playthrough, Puzzle, Rehearsal, Sensor, Step, Team }
import ./study { Study }

fn set(at: Duration, sensor: Sensor, level: u8) -> Cue { Cue { at, action: :set(sensor, level) } }

fn open_globe(study: Study, at: Duration) -> List<Cue> {
  [set(at, study.globe, 17), set(at + 20s, study.globe, 4)]
}

fn shine_torch(study: Study, at: Duration) -> List<Cue> {
  [set(at, study.uv_torch, 1), set(at + 15s, study.uv_torch, 0)]
}

fn place_stars(study: Study, at: Duration) -> List<Cue> {
  List.filled_by(study.stars.size, n => set(at + 10s * n, study.stars[n], 1))
}

// A script says what happens and when, whatever the room does.
fn quick_script(study: Study) -> List<Cue> {
  open_globe(study, 5m)
    + shine_torch(study, 7m)
    + place_stars(study, 14m)
    + [set(17m, study.music_box, 1), set(26m, study.orrery, 9), set(33m, study.eyepiece, 1)]
}

// These players only think of the torch late on, and there's no hint for the chart until they do.
fn slow_script(study: Study) -> List<Cue> {
  open_globe(study, 21m)
    + shine_torch(study, 39m)
    + place_stars(study, 46m)
    + [set(57m, study.eyepiece, 1)]
}

// A magnet's wire is cut, so the game master has to step in. Then the power fails.
fn unlucky_script(study: Study) -> List<Cue> {
  open_globe(study, 11m) + shine_torch(study, 18m) + place_stars(study, 23m) + [
    Cue { at: 2m, action: :fault(study.stars[1], :stuck(0)) },
    Cue { at: 24m, action: :ask_for_hint },
    Cue { at: 26m, action: :force(study.chart.state("complete")) },
    Cue { at: 31m, action: :power_loss },
  ]
}

// What a team does for each puzzle. One with a `pace` of 2 thinks for twice as long.
fn steps(study: Study, pace: Int) -> Map<Puzzle, List<Step>> {
  puzzles = study.puzzles
  read_wall: List<Step> = [
    :think(2m * pace),
    :set(study.uv_torch, 1),
    :look,
    :wait(15s),
    :set(study.uv_torch, 0),
    :think(6m * pace),
  ]

  Map.of_pairs([
    (puzzles.globe, [:think(5m * pace), :set(study.globe, 17), :wait(20s), :set(study.globe, 4)]),
    (puzzles.chart, read_wall + study.stars.map(star => Step.set(star, 1))),
    (puzzles.orrery, [:think(16m * pace), :set(study.orrery, 9)]),
    (puzzles.music_box, [:think(3m * pace), :set(study.music_box, 1)]),
    (puzzles.telescope, [:think(4m * pace), :set(study.eyepiece, 1)]),
  ])
}

// A team reacts to the room, so hints and shortcuts change its game.
fn quick_team(study: Study) -> Team { Team { groups: 2, saving: 2m, steps: steps(study, pace: 1) } }

// They stay together, and only get out in time with the director's help.
fn slow_team(study: Study) -> Team {
  Team { saving: 4m, patience: 8m, steps: steps(study, pace: 4) }
}

fn show(study: Study, title: Str, rehearsal: Rehearsal) {
  Console.print("== {title}")
  for event in rehearsal.events { Console.print(study.room.event_text(event)) }
  Console.print("To reset the room:")
  for chore in rehearsal.checklist { Console.print("  [ ] {study.room.chore_text(chore)}") }
  Console.print("")
}

fn show_survey(study: Study, title: Str, survey: FaultSurvey) {
  Console.print("== {title}")
  Console.print("no fault: {study.room.outcome_text(survey.no_fault)}")
  for finding in survey.findings { Console.print(study.room.finding_text(finding)) }
}

fn main() {
  study = Study.new()
  room = study.room
  show(study, "A quick team", Rehearsal.play(room, quick_script(study)))
  show(study, "A slow team", Rehearsal.play(room, slow_script(study)))
  show(study, "An unlucky team", Rehearsal.play(room, unlucky_script(study)))
  show(study, "A quick team that reacts", Playthrough.play(room, quick_team(study)).rehearsal)
  show(study, "A slow team that reacts", Playthrough.play(room, slow_team(study)).rehearsal)
  show_survey(
    study,
    "The faults that matter to the quick team",
    FaultSurvey.run(room, quick_team(study)),
  )
}
