// Rehearses the Astronomer's Study with three teams.
import puzzleroom { Cue, Rehearsal, Sensor }
import ./study { Study }

fn set(at: Duration, sensor: Sensor, level: u8) -> Cue { Cue { at, action: :set(sensor, level) } }

fn open_globe(study: Study, at: Duration) -> List<Cue> {
  [set(at, study.globe, 17), set(at + 20s, study.globe, 4)]
}

fn shine_torch(study: Study, at: Duration) -> List<Cue> {
  [set(at, study.uv_torch, 1), set(at + 15s, study.uv_torch, 0)]
}

fn place_stars(study: Study, at: Duration) -> List<Cue> {
  List.filled_by(study.stars.size, n => set(at + 10s * n, study.stars[n], 1))
}

fn quick_team(study: Study) -> List<Cue> {
  open_globe(study, 5m)
    + shine_torch(study, 7m)
    + place_stars(study, 14m)
    + [set(17m, study.music_box, 1), set(26m, study.orrery, 9), set(33m, study.eyepiece, 1)]
}

// They only think of the torch late on, and there's no hint for the chart until they do.
fn slow_team(study: Study) -> List<Cue> {
  open_globe(study, 21m)
    + shine_torch(study, 39m)
    + place_stars(study, 46m)
    + [set(57m, study.eyepiece, 1)]
}

// A magnet's wire is cut, so the game master has to step in. Then the power fails.
fn unlucky_team(study: Study) -> List<Cue> {
  open_globe(study, 11m) + shine_torch(study, 18m) + place_stars(study, 23m) + [
    Cue { at: 2m, action: :fault(study.stars[1], :stuck(0)) },
    Cue { at: 24m, action: :ask_for_hint },
    Cue { at: 26m, action: :force(study.chart.state("complete")) },
    Cue { at: 31m, action: :power_loss },
  ]
}

fn show(study: Study, title: Str, script: [Cue]) {
  rehearsal = Rehearsal.play(study.room, script)
  Console.print("== {title}")
  for event in rehearsal.events { Console.print(study.room.event_text(event)) }
  Console.print("To reset the room:")
  for chore in rehearsal.checklist { Console.print("  [ ] {study.room.chore_text(chore)}") }
  Console.print("")
}

fn main() {
  study = Study.new()
  show(study, "A quick team", quick_team(study))
  show(study, "A slow team", slow_team(study))
  show(study, "An unlucky team", unlucky_team(study))
}
