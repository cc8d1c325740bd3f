fn story(script: [Cue], study: Study) -> List<Text> {
  Rehearsal.play(study.room, script).events.map(event => study.room.event_text(event))
}

test "the quick team gets the bonus, and no help" {
  study = Study.new()
  lines = story(quick_team(study), study)
  expect lines.has("05:30.000  bonus offered: the music box")
  expect not lines.any(line => line.contains("hint") or line.contains("shortcut"))
  expect lines.last() == "33:00.000  EXIT RELEASED: the team escaped"
}

test "the slow team gets a shortcut, and no hint for the chart until the writing shows" {
  study = Study.new()
  lines = story(slow_team(study), study)
  expect lines.first_where(line => line.contains("hint for the star chart"))
    == "39:30.000  hint for the star chart: Read the wall through the lens."
  expect lines.has("44:00.000  shortcut past: the orrery")
  expect lines.has("57:00.000  EXIT RELEASED: the team escaped")
}

test "the unlucky team is let out when the power fails" {
  study = Study.new()
  lines = story(unlucky_team(study), study)
  expect lines.has("26:00.000  solved: the star chart")
  expect lines.has("31:00.000  EXIT RELEASED: power loss")
}
