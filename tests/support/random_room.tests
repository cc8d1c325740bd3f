// Draws a random room, as both a design and a plain model, and plays the same game in the two.
import puzzleroom { Design, Fault, Game, Room }
import random
import ./plain_room { Check, Device, Hookup, Model, Output, Part, Rule, settings, time_limit }
import ./random_chain { Wires, add_random_chain }

// The most that a random room may have of each thing.
pub data Shape { parts: Int, values: Int, puzzles: Int }

const small = Shape { parts: 9, values: 4, puzzles: 0 }

// The same random room, as a design and as a model.
pub data Pair { rng: random.Rng, design: Design = Design.new(), model: Model = Model {} }

// Among many values, a few are favored, or rules would seldom match.
fn Pair.any_value(edit self, part: Int) -> u8 {
  size = @model.parts[part].size
  favorites = [0, size / 2, size - 1]
  u8(if size > 4 and @rng.chance(0.8) { favorites[@rng.below(3)] } else { @rng.below(size) })
}

fn Pair.any_check(edit self) -> Check {
  part = @rng.below(@model.parts.size)
  low = @any_value(part)
  high = if @model.parts[part].kind is :prop(_) { low } else { max(low, @any_value(part)) }
  Check { part, low, high, is_negated: @rng.chance(0.3) }
}

pub fn Pair.add_sensor(edit self, size: Size = 2, start: u8 = 0) -> Int {
  sensor = @design.sensor("sensor", size, start)
  @model.parts.push(Part { kind: :sensor(sensor), size, start, value: start, position: start })
  @model.parts.size - 1
}

pub fn Pair.add_prop(edit self, size: Size = 2) -> Int {
  prop = @design.prop("prop", List.filled_by(size, n => "{n}"))
  @model.parts.push(Part { kind: :prop(prop), size, start: 0, value: 0, position: 0 })
  @model.parts.size - 1
}

pub fn Pair.add_rule(edit self, at: Int, from: u8, to: u8, when: List<Check>) {
  :prop(prop) = copy @model.parts[at].kind else panic("only a prop has rules")
  @design.rule(prop, "{from}", "{to}", when.map(check => @model.condition(check)))
  @model.parts[at].rules.push(Rule { from, to, when })
}

fn Pair.add_part(edit self, shape: Shape) {
  size = if @rng.chance(0.1) { shape.values } else { 2 + @rng.below(3) }
  _ = if @rng.chance(0.4) { @add_sensor(size, u8(@rng.below(size))) } else { @add_prop(size) }
}

fn Pair.add_behavior(edit self, at: Int) {
  :prop(prop) = copy @model.parts[at].kind else return
  for _ in 0..@rng.below(6) {
    from = @any_value(at)
    to = @any_value(at)
    checks = List.filled_by(1 + @rng.below(3), _ => @any_check())
    @add_rule(at, from, to, checks)
  }

  for from in 0..@model.parts[at].size {
    if @rng.chance(0.6) { continue }
    to = @any_value(at)
    after = 1 + @rng.below(5)
    @design.timeout(prop, "{from}", "{to}", 1s * after)
    @model.parts[at].timeouts[u8(from)] = (after, to)
  }
}

fn Pair.any_moves(edit self) -> List<(Int, u8)> {
  picks = List.filled_by(@rng.below(5), _ => @rng.below(@model.parts.size))
  picks.filter(at => @model.parts[at].kind is :prop(_)).map(at => (at, @any_value(at)))
}

fn Pair.add_puzzles(edit self, count: Size) {
  var wires = List<Wires>()
  for at in 0..count {
    // Most puzzles start unsolved, or few games would last.
    var when = @any_check()
    if @model.holds(when) and @rng.chance(0.9) { when.is_negated = not when.is_negated }
    clues = List.filled_by(@rng.below(3), _ => @any_check())
    hookup = Hookup { clues, moves: @any_moves(), opens: @any_moves() }
    wires.push(Wires {
      solved_when: @model.condition(when),
      clues: clues.map(clue => @model.condition(clue)),
      moves: hookup.moves.map(((prop, value)) => @model.state(prop, value)),
      opens: hookup.opens.map(((prop, value)) => @model.state(prop, value)),
    })

    @model.outputs.push(Output { device: :puzzle(at), when })
    @model.hookups.push(hookup)
  }

  @model.story = add_random_chain(edit @rng, edit @design, settings, wires)
}

pub fn Pair.new(seed: Int, shape: Shape = small) -> Pair {
  var pair = Pair { rng: random.new(seed) }
  for _ in 0..2 + pair.rng.below(shape.parts - 1) { pair.add_part(shape) }
  for at in 0..pair.model.parts.size { pair.add_behavior(at) }
  for n in 0..9 {
    when = pair.any_check()
    condition = pair.model.condition(when)
    device: Device = match n / 3 {
      0 => :lamp(pair.design.lamp("lamp", condition))
      1 => :sound(pair.design.sound("sound", condition))
      else => :latch(pair.design.latch("latch", condition))
    }

    pair.model.outputs.push(Output { device, when })
  }

  if shape.puzzles > 0 { pair.add_puzzles(1 + pair.rng.below(shape.puzzles)) }
  pair
}

pub fn Pair.move(edit self, edit game: Game, at: Int, level: u8) {
  :sensor(sensor) = copy @model.parts[at].kind else panic("only a sensor has levels")
  game.apply(:set(sensor, level))
  @model.parts[at].position = level
  @model.read(at)
}

fn Pair.act(edit self, edit game: Game) {
  at = @rng.below(@model.parts.size)
  value = @any_value(at)
  match @model.parts[at].kind {
    :prop(prop) => if @rng.chance(0.2) {
      game.apply(:force(prop.state("{value}")))
      @model.force([(at, value)])
    }
    :sensor(sensor) => {
      if @rng.chance(0.75) { return @move(edit game, at, value) }
      faults: List<Fault> = [:stuck(value), :frozen, :chatter(value, 1s * (1 + @rng.below(3)))]
      fault = if @rng.chance(0.5) { @rng.choice(faults) } else { none }
      game.apply(if fault is some(kind) { :fault(sensor, kind) } else { :repair(sensor) })
      @model.parts[at].fault = fault
      @model.parts[at].since = @model.now
      @model.read(at)
    }
  }
}

fn Pair.skip(edit self, edit game: Game) {
  at = @rng.below(@model.story.tasks.size)
  task = copy @model.story.tasks[at]
  if task.kind is :required {
    expect game.apply(:skip(task.puzzle)) fails :no_shortcut(_)
    return
  }

  game.apply(:skip(task.puzzle))
  if not @model.is_over { @model.carry_out(at, @model.story.skip(at)) }
}

pub fn Pair.start(edit self) -> Game {
  var game = Game.new(Room.compile(@design, settings))
  @model.drive_outputs()
  @model.settle()
  if not @model.is_over { @model.review() }

  // Outputs that are on at the start may be announced in any order.
  opening = game.take_events()
  expect opening.size == @model.events.size and opening.all(event => @model.events.has(event))
  @model.events.clear()
  game
}

// Plays a game in both, and checks that they agree all the way.
pub fn Pair.play(edit self, until: Int = time_limit, has_skips: Bool = false) -> Game {
  var game = @start()
  while @model.now <= until {
    for _ in 0..@rng.below(3) { @model.tick() }
    game.run_until(1s * @model.now)
    if @rng.chance(0.005) {
      game.apply(:emergency)
      @model.end(:exit_released(:emergency))
      @model.is_emergency_button_in = true
    }

    if @rng.chance(0.005) {
      game.apply(:power_loss)
      @model.lose_power()
    }

    if @rng.chance(0.1) {
      game.apply(:ask_for_hint)
      @model.hint(@model.story.all())
    }

    if has_skips and @rng.chance(0.5) { @skip(edit game) }
    @act(edit game)
    expect game.take_events() == replace(edit @model.events, [])
    for part in @model.parts {
      expect game.sees(match part.kind {
        :sensor(sensor) => sensor.at(part.value)
        :prop(prop) => prop.is_in("{part.value}")
      })
    }
  }

  game
}
