// Draws a random room, a team for it, and cues to play beside that team.
import puzzleroom { Action, Condition, Cue, Design, Fault, Room, Sensor, Settings, Step, Team }
import random
import ./plain_director { Story }
import ./random_chain { Wires, add_random_chain }

pub const time_limit = 90
pub const level_count = 3

const settings = Settings {
  time_limit: 1s * time_limit,
  review_every: 4s,
  hint_gap: 5s,
  bonus_margin: 2s,
}

// A random room and team. The story and the wires are only read for the puzzles' plans.
pub data Trial { room: Room, sensors: List<Sensor>, story: Story, wires: List<Wires>, team: Team }

// Each puzzle is a box that opens some time after its own dial is turned to 1. Its clues are on
// any dial or box, so one group can show or hide another's.
pub fn Trial.new(edit rng: random.Rng) -> Trial {
  var design = Design.new(), conditions = List<Condition>(), wires = List<Wires>()
  sensors = List.filled_by(1 + rng.below(8), _ => design.sensor("dial", level_count))
  for dial in sensors {
    box = design.prop("box", ["shut", "opening", "open"])
    design.rule(box, "shut", if rng.chance(0.6) { "open" } else { "opening" }, [dial.at(1)])
    design.timeout(box, "opening", "open", after: 1s * (1 + rng.below(3)))
    design.timeout(box, "open", "shut", after: 1s * (1 + rng.below(9)))
    _ = design.latch("lid", box.is_in("open"))
    _ = design.lamp("lamp", dial.at(2))
    conditions += [dial.at(0), dial.at(2).negated(), box.is_in("open"), box.is_in("shut")]
    wires.push(Wires { solved_when: box.is_in("open"), clues: [], moves: [box.state("open")] })
  }

  for edit wire in wires {
    wire.clues = List.filled_by(rng.below(3), _ => conditions[rng.below(conditions.size)])
  }

  story = add_random_chain(edit rng, edit design, settings, wires)
  var team = Team {
    groups: 1 + rng.below(3),
    saving: 1s * rng.below(9),
    patience: if rng.chance(0.5) { 1s * (1 + rng.below(12)) } else { none },
  }

  // The team lists its puzzles backward, which mustn't matter.
  for at, task in reverse story.tasks {
    if rng.chance(0.05) { continue }
    var steps = List.filled_by(rng.below(5), _ => any_step(edit rng, sensors))
    if rng.chance(0.9) { steps.push(:set(sensors[at], 1)) }
    if rng.chance(0.3) { steps.push(any_step(edit rng, sensors)) }
    team.steps[task.puzzle] = steps
  }

  Trial { room: Room.compile(design, settings), sensors, story, wires, team }
}

fn any_step(edit rng: random.Rng, sensors: [Sensor]) -> Step {
  match rng.below(5) {
    0 | 1 => :think(1s * rng.below(15))
    2 => :wait(1s * rng.below(5))
    3 => :set(sensors[rng.below(sensors.size)], u8(rng.below(level_count)))
    else => :look
  }
}

pub fn any_cue(edit rng: random.Rng, sensors: [Sensor]) -> Cue {
  sensor = sensors[rng.below(sensors.size)]
  level = u8(rng.below(level_count))
  faults: List<Fault> = [:stuck(level), :frozen, :chatter(level, 1s * (1 + rng.below(3)))]
  action: Action = match rng.below(20) {
    0 => :emergency
    1 => :power_loss
    2..=5 => :ask_for_hint
    6..=10 => :fault(sensor, faults[rng.below(3)])
    11..=14 => :repair(sensor)
    else => :set(sensor, level)
  }

  Cue { at: any_time(edit rng), action }
}

// The game master names each puzzle that has a shortcut up to three times.
pub fn any_skips(edit rng: random.Rng, story: Story) -> List<Cue> {
  story.tasks.filter(task => task.kind is not :required).flat_map(task => {
    List.filled_by(rng.below(4), _ => Cue { at: any_time(edit rng), action: :skip(task.puzzle) })
  })
}

// A cue may be from before the start or after the end.
fn any_time(edit rng: random.Rng) -> Duration {
  1s * (rng.below(if rng.chance(0.5) { 20 } else { time_limit + 10 }) - 3)
}
