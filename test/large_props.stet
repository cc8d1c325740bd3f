// Times the compiling of props that have both many inputs and many rules, and checks what they do.
import puzzleroom { Condition, Cue, Design, Event, Rehearsal, Room, Sensor }

const switch_count = 19

fn compile_in_time(name: Str, design: Design) -> Room {
  start = Clock.monotonic()
  room = Room.compile(design)
  elapsed = Clock.monotonic() - start
  Console.print("{name}: compiled in {elapsed}")
  if elapsed >= 10s { panic("a prop compiles in under 10 seconds") }
  room
}

fn add_switches(edit design: Design) -> List<Sensor> {
  List.filled_by(switch_count, _ => design.sensor("switch"))
}

// The switches whose bits are set.
fn members(set: Int) -> List<Int> {
  List.filled_by(switch_count, n => n).filter(n => (set >> n) & 1 == 1)
}

fn set_all(at: Duration, switches: [Sensor], level: u8) -> List<Cue> {
  switches.map(switch => Cue { at, action: :set(switch, level) })
}

// Adds a prop that opens by any of these rules, and checks when a script opens it.
fn expect_opening(
  name: Str,
  take design: Design,
  rules: [List<Condition>],
  script: [Cue],
  at: Duration,
) {
  prop = design.prop(name, ["shut", "open"])
  for when in rules { design.rule(prop, "shut", "open", when) }
  lamp = design.lamp(name, prop.is_in("open"))
  room = compile_in_time("{name}, of {rules.size} rules", design)
  if Rehearsal.play(room, script).events[0] != (Event { at, what: :lamp_on(lamp) }) {
    panic("the prop opens just when its rules say")
  }
}

// It opens when any 10 candles are lit.
fn time_altar() {
  var design = Design.new(), rules = List<List<Condition>>()
  candles = add_switches(edit design)
  for set in 0..1 << switch_count {
    lit = members(set)
    if lit.size == 10 { rules.push(lit.map(n => candles[n].at(1))) }
  }

  script = set_all(1m, candles[..9], 1) + set_all(2m, candles[18..], 1)
  expect_opening("an altar", design, rules, script, at: 2m)
}

// It opens when the weights on it, of 1 to 19 units, total 95.
fn time_scale() {
  var design = Design.new(), rules = List<List<Condition>>()
  weights = add_switches(edit design)
  for set in 0..1 << switch_count {
    on = members(set)
    if on.sum(n => n + 1) != 95 { continue }
    rules.push(List.filled_by(switch_count, n => weights[n].at(if on.has(n) { 1 } else { 0 })))
  }

  script =
    set_all(1m, weights[..13], 1) + set_all(2m, [weights[13]], 1) + set_all(3m, [weights[9]], 0)
  expect_opening("a scale", design, rules, script, at: 3m)
}

fn main() {
  time_scale()
  time_altar()
}
