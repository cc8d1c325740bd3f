fn story(script: [Cue], study: Study) -> List<Text> {
  Rehearsal.play(study.room, script).events.map(event => study.room.event_text(event))
}

test "the quick script gets the bonus, and no help" {
  study = Study.new()
  lines = story(quick_script(study), study)
  expect lines.has("05:30.000  bonus offered: the music box")
  expect not lines.any(line => line.contains("hint") or line.contains("shortcut"))
  expect lines.last() == "33:00.000  EXIT RELEASED: the team escaped"
}

test "the slow script gets a shortcut, and no hint for the chart until the writing shows" {
  study = Study.new()
  lines = story(slow_script(study), study)
  expect lines.first_where(line => line.contains("hint for the star chart"))
    == "39:30.000  hint for the star chart: Read the wall through the lens."
  expect lines.has("44:00.000  shortcut past: the orrery")
  expect lines.has("57:00.000  EXIT RELEASED: the team escaped")
}

test "the unlucky script's players are let out when the power fails" {
  study = Study.new()
  lines = story(unlucky_script(study), study)
  expect lines.has("26:00.000  solved: the star chart")
  expect lines.has("31:00.000  EXIT RELEASED: power loss")
}

fn team_story(team: Team, study: Study) -> List<Text> {
  Playthrough.play(study.room, team).rehearsal.events.map(event => study.room.event_text(event))
}

test "the quick team solves everything, with no help" {
  study = Study.new()
  lines = team_story(quick_team(study), study)
  expect lines.count(line => line.contains("solved")) == 5
  expect not lines.any(line => line.contains("hint") or line.contains("shortcut"))
  expect lines.last() == "25:22.000  EXIT RELEASED: the team escaped"
}

test "the slow team only gets out if hints help it" {
  study = Study.new()
  lines = team_story(slow_team(study), study)
  expect lines.has("44:00.000  shortcut past: the orrery")
  expect lines.last() == "56:00.000  EXIT RELEASED: the team escaped"
  expect team_story(Team { ..slow_team(study), saving: 0s }, study)
    .has("60:00.000  EXIT RELEASED: time is up")
}

test "a dead torch strands the quick team, but a shortcut gets it past a stuck orrery" {
  study = Study.new()
  survey = FaultSurvey.run(study.room, quick_team(study))
  lines = survey.findings.map(finding => study.room.finding_text(finding))
  expect lines.has(
    "the UV torch stuck at 0: time is up at 60:00.000, with the star chart and the telescope unsolved"
  )
  expect lines.has("the orrery's handle stuck at 0 to 8: the team escaped at 48:00.000")
}

test "the quick team loses no time to a stuck orrery that the game master skips" {
  study = Study.new()
  script = [
    Cue { at: 0s, action: :fault(study.orrery, :stuck(0)) },
    Cue { at: 21m + 22s, action: :skip(study.puzzles.orrery) },
  ]

  rehearsal = Playthrough.play(study.room, quick_team(study), script).rehearsal
  expect rehearsal.ending == :escaped and rehearsal.ended_at == 25m + 22s
}
