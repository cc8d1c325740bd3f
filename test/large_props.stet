// Times the compiling of props that have both many inputs and many rules, and checks what they do.
import puzzleroom { Condition, Cue, Design, Event, Game, Rehearsal, Room, Sensor }
import random

const switch_count = 19

fn compile_in_time(name: Str, design: Design) -> Room {
  start = Clock.monotonic()
  room = Room.compile(design)
  elapsed = Clock.monotonic() - start
  Console.print("{name}: compiled in {elapsed}")
  if elapsed >= 10s { panic("a prop compiles in under 10 seconds") }
  room
}

fn add_switches(edit design: Design) -> List<Sensor> {
  List.filled_by(switch_count, _ => design.sensor("switch"))
}

// The switches whose bits are set.
fn members(set: Int) -> List<Int> {
  List.filled_by(switch_count, n => n).filter(n => (set >> n) & 1 == 1)
}

fn set_all(at: Duration, switches: [Sensor], level: u8) -> List<Cue> {
  switches.map(switch => Cue { at, action: :set(switch, level) })
}

// Adds a prop that opens by any of these rules, and checks when a script opens it.
fn expect_opening(
  name: Str,
  take design: Design,
  rules: [List<Condition>],
  script: [Cue],
  at: Duration,
) {
  prop = design.prop(name, ["shut", "open"])
  for when in rules { design.rule(prop, "shut", "open", when) }
  lamp = design.lamp(name, prop.is_in("open"))
  room = compile_in_time("{name}, of {rules.size} rules", design)
  if Rehearsal.play(room, script).events[0] != (Event { at, what: :lamp_on(lamp) }) {
    panic("the prop opens just when its rules say")
  }
}

// It opens when any 10 candles are lit.
fn time_altar() {
  var design = Design.new(), rules = List<List<Condition>>()
  candles = add_switches(edit design)
  for set in 0..1 << switch_count {
    lit = members(set)
    if lit.size == 10 { rules.push(lit.map(n => candles[n].at(1))) }
  }

  script = set_all(1m, candles[..9], 1) + set_all(2m, candles[18..], 1)
  expect_opening("an altar", design, rules, script, at: 2m)
}

// It opens when the weights on it, of 1 to 19 units, total 95.
fn time_scale() {
  var design = Design.new(), rules = List<List<Condition>>()
  weights = add_switches(edit design)
  for set in 0..1 << switch_count {
    on = members(set)
    if on.sum(n => n + 1) != 95 { continue }
    rules.push(List.filled_by(switch_count, n => weights[n].at(if on.has(n) { 1 } else { 0 })))
  }

  script =
    set_all(1m, weights[..13], 1) + set_all(2m, [weights[13]], 1) + set_all(3m, [weights[9]], 0)
  expect_opening("a scale", design, rules, script, at: 3m)
}

// A rule of a drawn prop. It has a level for each dial, or none if that dial doesn't matter.
type Combination { levels: List<u8?>, to: Text }

// Draws a prop with 100,000 rules, which each name all but a few of these dials. They're sorted, as
// nested loops would add them. It's then compared with a plain reading of its rules.
fn time_drawn_prop(edit rng: random.Rng, level_counts: [Int], unnamed: Int) {
  var rules = List.filled_by(100_000, _ => {
    var levels = level_counts.map(count => some(u8(rng.below(count))))
    for _ in 0..unnamed { levels[rng.below(levels.size)] = none }
    Combination { levels, to: if rng.chance(0.5) { "open" } else { "alarm" } }
  })

  rules.sort_by(rule => rule.levels.map(level => Int(level else 0)))
  var design = Design.new()
  dials = level_counts.map(count => design.sensor("dial", count))
  safe = design.prop("safe", ["shut", "open", "alarm"])
  for rule in rules {
    when = List.filled_by(dials.size, n => n).filter_map(n => dials[n].at(try rule.levels[n]))
    design.rule(safe, "shut", rule.to, when)
  }

  var game = Game.new(compile_in_time("dials of {level_counts} levels", design))
  for _ in 0..200 {
    readings = level_counts.map(count => u8(rng.below(count)))
    for n, dial in dials { game.apply(:set(dial, readings[n])) }
    game.apply(:force(safe.state("shut")))
    expected = rules.first_where(rule => rule.fits(readings))?.to else "shut"
    if not game.sees(safe.is_in(expected)) { panic("the first rule that matches wins") }
  }
}

fn Combination.fits(self, readings: [u8]) -> Bool {
  for n, level in @levels {
    if level is some(wanted) and wanted != readings[n] { return false }
  }

  true
}

fn main() {
  // Each has about as many rows as the default limit allows for three states.
  var rng = random.new(1)
  time_drawn_prop(edit rng, [256, 256, 5], unnamed: 0)
  time_drawn_prop(edit rng, [70, 70, 70], unnamed: 1)
  time_drawn_prop(edit rng, List.filled(9, 4), unnamed: 3)
  time_drawn_prop(edit rng, List.filled(18, 2), unnamed: 1)
  time_drawn_prop(edit rng, List.filled(18, 2), unnamed: 12)
  time_scale()
  time_altar()
}
