// Compares the packed tables with a plain model, on random rooms. The model reads every rule of
// every prop in every scan, and goes through time a second at a time.
import puzzleroom { Condition, Design, Event, Fault, Game, Happening, Lamp, Latch, Prop, Room }
import puzzleroom { Sensor, Settings, Sound }
import random

const time_limit = 50
const max_scans = 6

type Check { part: Int, low: u8, high: u8, is_negated: Bool }
type Rule { from: u8, to: u8, when: List<Check> }
type Kind = sensor(Sensor) | prop(Prop)
type Device = lamp(Lamp) | sound(Sound) | latch(Latch)
type Output { device: Device, when: Check, is_on: Bool = false }

// A sensor or a prop. `since` is when it entered its state, or got its fault.
type Part {
  kind: Kind,
  size: Int,
  start: u8,
  value: u8,
  position: u8,
  since: Int = 0,
  fault: Fault? = none,
  rules: List<Rule> = [],
  timeouts: Map<u8, (Int, u8)> = Map(),
}

type Model {
  parts: List<Part> = [],
  outputs: List<Output> = [],
  now: Int = 0,
  is_over: Bool = false,
  events: List<Event> = [],
}

fn Model.holds(self, check: Check) -> Bool {
  value = @parts[check.part].value
  if check.is_negated {
    value < check.low or value > check.high
  } else {
    check.low <= value <= check.high
  }
}

fn Model.emit(edit self, what: Happening) { @events.push(Event { at: 1s * @now, what }) }

fn Model.drive_outputs(edit self) {
  for at in 0..@outputs.size {
    is_on = @holds(@outputs[at].when)
    if replace(edit @outputs[at].is_on, is_on) == is_on { continue }
    match @outputs[at].device {
      :lamp(lamp) => @emit(if is_on { :lamp_on(lamp) } else { :lamp_off(lamp) })
      :sound(sound) => if is_on { @emit(:sound(sound)) }
      :latch(latch) => @emit(if is_on { :latch_released(latch) } else { :latch_locked(latch) })
    }
  }
}

fn Model.set(edit self, at: Int, value: u8) {
  if @parts[at].value == value { return }
  @parts[at].value = value
  if @parts[at].kind is :prop(_) { @parts[at].since = @now }
  @drive_outputs()
}

fn Model.settle(edit self) {
  for scan in 0..=max_scans {
    var has_moved = false
    for at in 0..@parts.size {
      value = @parts[at].value
      :prop(prop) = @parts[at].kind else continue
      next = @parts[at].rules.first_where(
        rule => rule.from == value and rule.when.all(check => @holds(check))
      )?.to else value
      if next == value { continue }
      if scan == max_scans { return @end(:exit_released(:runaway(prop.state("{value}")))) }
      @set(at, next)
      has_moved = true
    }

    if not has_moved { return }
  }
}

fn Model.end(edit self, release: Happening) {
  @is_over = true
  @emit(release)
  for output in copy @outputs {
    if output.device is :latch(latch) and not output.is_on { @emit(:latch_released(latch)) }
  }
}

fn Model.read(edit self, at: Int) {
  if @is_over { return }
  part = @parts[at]
  reading = match part.fault {
    none => part.position
    some(:stuck(level)) => level
    some(:frozen) => part.value
    some(:chatter(level, period)) => if (@now - part.since) / period.seconds() % 2 == 0 {
      level
    } else {
      part.position
    }
  }

  @set(at, reading)
  @settle()
}

fn Model.tick(edit self) {
  @now += 1
  if @now == time_limit and not @is_over { @end(:exit_released(:time_up)) }
  for at in 0..@parts.size {
    if @is_over { return }
    part = @parts[at]
    if part.kind is :sensor(_) {
      @read(at)
    } else if part.timeouts.get(part.value) is some((after, to)) and @now - part.since == after {
      @set(at, to)
      @settle()
    }
  }
}

// The same random room, as a design and as a model.
type Pair { rng: random.Rng, design: Design = Design.new(), model: Model = Model {} }

fn Pair.any_value(edit self, part: Int) -> u8 { u8(@rng.below(@model.parts[part].size)) }

fn Pair.any_check(edit self) -> (Check, Condition) {
  part = @rng.below(@model.parts.size)
  low = @any_value(part)
  (high, condition) = match @model.parts[part].kind {
    :prop(prop) => (low, prop.is_in("{low}"))
    :sensor(sensor) => {
      top = max(low, @any_value(part))
      (top, sensor.between(low, top))
    }
  }

  is_negated = @rng.chance(0.3)
  (Check { part, low, high, is_negated }, if is_negated { condition.negated() } else { condition })
}

fn Pair.add_part(edit self) {
  size = 2 + @rng.below(3)
  is_sensor = @rng.chance(0.4)
  start = if is_sensor { u8(@rng.below(size)) } else { 0 }
  kind: Kind = if is_sensor {
    :sensor(@design.sensor("sensor", size, start))
  } else {
    :prop(@design.prop("prop", List.filled_by(size, n => "{n}")))
  }

  @model.parts.push(Part { kind, size, start, value: start, position: start })
}

fn Pair.add_behavior(edit self, at: Int) {
  :prop(prop) = copy @model.parts[at].kind else return
  for _ in 0..@rng.below(6) {
    from = @any_value(at)
    to = @any_value(at)
    checks = List.filled_by(1 + @rng.below(3), _ => @any_check())
    @design.rule(prop, "{from}", "{to}", checks.map(pair => pair.1))
    @model.parts[at].rules.push(Rule { from, to, when: checks.map(pair => pair.0) })
  }

  for from in 0..@model.parts[at].size {
    if @rng.chance(0.6) { continue }
    to = @any_value(at)
    after = 1 + @rng.below(5)
    @design.timeout(prop, "{from}", "{to}", 1s * after)
    @model.parts[at].timeouts[u8(from)] = (after, to)
  }
}

fn Pair.new(seed: Int) -> Pair {
  var pair = Pair { rng: random.new(seed) }
  for _ in 0..2 + pair.rng.below(8) { pair.add_part() }
  for at in 0..pair.model.parts.size { pair.add_behavior(at) }
  for n in 0..9 {
    (when, condition) = pair.any_check()
    device: Device = match n / 3 {
      0 => :lamp(pair.design.lamp("lamp", condition))
      1 => :sound(pair.design.sound("sound", condition))
      else => :latch(pair.design.latch("latch", condition))
    }

    pair.model.outputs.push(Output { device, when })
  }

  pair
}

fn Pair.act(edit self, edit game: Game) {
  at = @rng.below(@model.parts.size)
  value = @any_value(at)
  match @model.parts[at].kind {
    :prop(prop) => if @rng.chance(0.2) {
      game.apply(:force(prop.state("{value}")))
      if @model.is_over { return }
      @model.set(at, value)
      @model.settle()
    }
    :sensor(sensor) => {
      if @rng.chance(0.75) {
        game.apply(:set(sensor, value))
        @model.parts[at].position = value
      } else {
        faults: List<Fault> = [:stuck(value), :frozen, :chatter(value, 1s * (1 + @rng.below(3)))]
        fault = if @rng.chance(0.5) { @rng.choice(faults) } else { none }
        game.apply(if fault is some(kind) { :fault(sensor, kind) } else { :repair(sensor) })
        @model.parts[at].fault = fault
        @model.parts[at].since = @model.now
      }

      @model.read(at)
    }
  }
}

// Plays a game in both, and checks that they agree all the way.
fn Pair.play(edit self) -> Game {
  var game = Game.new(Room.compile(@design, Settings { time_limit: 1s * time_limit, max_scans }))
  @model.drive_outputs()
  @model.settle()

  // Outputs that are on at the start may be announced in any order.
  opening = game.take_events()
  expect opening.size == @model.events.size and opening.all(event => @model.events.has(event))
  @model.events.clear()

  while @model.now <= time_limit {
    for _ in 0..@rng.below(3) { @model.tick() }
    game.run_until(1s * @model.now)
    if @rng.chance(0.005) {
      game.apply(:emergency)
      if not @model.is_over { @model.end(:exit_released(:emergency)) }
    }

    @act(edit game)
    expect game.take_events() == replace(edit @model.events, [])
    for part in @model.parts {
      expect game.sees(match part.kind {
        :sensor(sensor) => sensor.at(part.value)
        :prop(prop) => prop.is_in("{part.value}")
      })
    }
  }

  game
}

test "packed props do just what their rules say" (seed: u32) {
  var pair = Pair.new(seed)
  _ = pair.play()
}

test "doing the chores leaves every sensor and prop as it started, and none is needless" (
  seed: u32,
) {
  var pair = Pair.new(seed)
  checklist = pair.play().checklist()
  for part in pair.model.parts {
    match part.kind {
      :sensor(sensor) => {
        expect checklist.has(:repair(sensor)) == (part.fault is not none)
        moves = checklist.filter(chore => chore is :move(moved, _) and moved == sensor)
        expect moves == if part.position == part.start { [] } else { [:move(sensor, part.start)] }
      }
      :prop(prop) => expect checklist.has(:reset(prop.state("0"))) == (part.value != 0)
    }
  }

  for output in pair.model.outputs {
    if output.device is :latch(latch) { expect checklist.has(:lock(latch)) }
  }
}
