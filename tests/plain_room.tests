// Compares whole games with a plain model, on random rooms. The model reads every rule of every
// prop in every scan, and goes through time a second at a time. If the room has puzzles, the plain
// director follows its props, and moves them too.
import puzzleroom {
  Chore, Condition, Design, Event, Fault, Game, Happening, Lamp, Latch, Prop, Room,
}
import puzzleroom { Sensor, Settings, Sound }
import puzzleroom { State }
import random
import ./support/plain_director { Story }
import ./support/random_chain { Wires, add_random_chain }

const time_limit = 50
const max_scans = 6

const settings = Settings {
  time_limit: 1s * time_limit,
  review_every: 4s,
  hint_gap: 5s,
  bonus_margin: 2s,
  max_table_bytes: 256 << 15,  // A prop can have 256 states, and 15 conditions.
  max_scans,
}

// The most that a random room may have of each thing.
type Shape { parts: Int, values: Int, puzzles: Int }

const small = Shape { parts: 9, values: 4, puzzles: 0 }

type Check { part: Int, low: u8, high: u8, is_negated: Bool }
type Rule { from: u8, to: u8, when: List<Check> }
type Kind = sensor(Sensor) | prop(Prop)
type Device = lamp(Lamp) | sound(Sound) | latch(Latch) | puzzle(Int)
type Output { device: Device, when: Check, is_on: Bool = false }

// A sensor or a prop. `since` is when it entered its state, or got its fault.
type Part {
  kind: Kind,
  size: Int,
  start: u8,
  value: u8,
  position: u8,
  since: Int = 0,
  fault: Fault? = none,
  rules: List<Rule> = [],
  timeouts: Map<u8, (Int, u8)> = Map(),
}

// The model's side of a puzzle's wires. A move is a prop and the state to put it in.
type Hookup { clues: List<Check>, moves: List<(Int, u8)>, opens: List<(Int, u8)> }

type Model {
  parts: List<Part> = [],
  outputs: List<Output> = [],
  story: Story = Story { settings },
  hookups: List<Hookup> = [],
  // Puzzles whose conditions have begun to hold since the props last settled.
  solves: List<Int> = [],
  now: Int = 0,
  is_over: Bool = false,
  has_power: Bool = true,
  is_emergency_button_in: Bool = false,
  events: List<Event> = [],
}

fn Model.holds(self, check: Check) -> Bool {
  value = @parts[check.part].value
  if check.is_negated {
    value < check.low or value > check.high
  } else {
    check.low <= value <= check.high
  }
}

fn Model.condition(self, check: Check) -> Condition {
  condition = match @parts[check.part].kind {
    :prop(prop) => prop.is_in("{check.low}")
    :sensor(sensor) => sensor.between(check.low, check.high)
  }

  if check.is_negated { condition.negated() } else { condition }
}

fn Model.state(self, at: Int, value: u8) -> State {
  :prop(prop) = @parts[at].kind else panic("only a prop has states")
  prop.state("{value}")
}

fn Model.emit(edit self, what: Happening) { @events.push(Event { at: 1s * @now, what }) }

fn Model.drive_outputs(edit self) {
  for at in 0..@outputs.size {
    is_on = @holds(@outputs[at].when)
    if replace(edit @outputs[at].is_on, is_on) == is_on { continue }
    match @outputs[at].device {
      :lamp(lamp) => @emit(if is_on { :lamp_on(lamp) } else { :lamp_off(lamp) })
      :sound(sound) => if is_on { @emit(:sound(sound)) }
      :latch(latch) => @emit(if is_on { :latch_released(latch) } else { :latch_locked(latch) })
      :puzzle(puzzle) => {
        @story.tasks[puzzle].is_met = is_on
        if is_on { @solves.push(puzzle) }
      }
    }
  }
}

fn Model.set(edit self, at: Int, value: u8) {
  if @parts[at].value == value { return }
  @parts[at].value = value
  if @parts[at].kind is :prop(_) { @parts[at].since = @now }
  @drive_outputs()
}

fn Model.settle(edit self) {
  runaway = @scan()
  for puzzle in replace(edit @solves, []) {
    for what in @story.solve(puzzle) { @emit(what) }
  }

  if @story.is_won() { @end(:exit_released(:escaped)) }
  if runaway is some(state) { @end(:exit_released(:runaway(state))) }
}

fn Model.scan(edit self) -> State? {
  for scan in 0..=max_scans {
    var has_moved = false
    for at in 0..@parts.size {
      value = @parts[at].value
      next = @parts[at].rules.first_where(
        rule => rule.from == value and rule.when.all(check => @holds(check))
      )?.to else value
      if next == value { continue }
      if scan == max_scans { return @state(at, value) }
      @set(at, next)
      has_moved = true
    }

    if not has_moved { break }
  }

  none
}

// A prop can still be moved once the game is over, but nothing reacts.
fn Model.force(edit self, moves: [(Int, u8)]) {
  for (at, value) in moves {
    if @is_over { @parts[at].value = value } else { @set(at, value) }
  }

  if not @is_over { @settle() }
}

// Announces a puzzle's shortcut, if it was taken, and moves its props.
fn Model.carry_out(edit self, at: Int, decisions: [Happening]) {
  for what in decisions { @emit(what) }
  if not decisions.is_empty() { @force(@hookups[at].moves) }
}

fn Model.review(edit self) {
  while @story.next_shortcut() is some(at) {
    @carry_out(at, @story.skip(at))
    if @is_over { return }
  }

  if @story.offer_bonus() is some(at) {
    @emit(:offered(@story.tasks[at].puzzle))
    @force(@hookups[at].opens)
  }

  @hint(@story.due_for_hint())
}

fn Model.hint(edit self, candidates: [Int]) {
  if @is_over { return }
  for at in @story.all() {
    @story.tasks[at].is_clue_shown = @hookups[at].clues.all(clue => @holds(clue))
  }

  for what in @story.hint(candidates) { @emit(what) }
}

fn Model.end(edit self, release: Happening) {
  if @is_over { return }
  @emit(release)
  @stop()
}

fn Model.stop(edit self) {
  @is_over = true
  for at, output in copy @outputs {
    :latch(latch) = output.device else continue
    if not replace(edit @outputs[at].is_on, true) { @emit(:latch_released(latch)) }
  }
}

fn Model.lose_power(edit self) {
  @end(:exit_released(:power_loss))
  @has_power = false
  for at, output in copy @outputs {
    :lamp(lamp) = output.device else continue
    if replace(edit @outputs[at].is_on, false) { @emit(:lamp_off(lamp)) }
  }
}

fn Model.read(edit self, at: Int) {
  if @is_over { return }
  part = @parts[at]
  reading = match part.fault {
    none => part.position
    some(:stuck(level)) => level
    some(:frozen) => part.value
    some(:chatter(level, period)) => if (@now - part.since) / period.seconds() % 2 == 0 {
      level
    } else {
      part.position
    }
  }

  @set(at, reading)
  @settle()
}

fn Model.tick(edit self) {
  @now += 1
  @story.now += 1s
  if @now == time_limit { @end(:exit_released(:time_up)) }
  for at in 0..@parts.size {
    if @is_over { return }
    part = @parts[at]
    if part.kind is :sensor(_) {
      @read(at)
    } else if part.timeouts.get(part.value) is some((after, to)) and @now - part.since == after {
      @force([(at, to)])
    }
  }

  if not @is_over and @story.now % settings.review_every == 0s { @review() }
}

// Does a chore by hand. Until the game is over, the props react to it as they would to a player.
fn Model.do_chore(edit self, chore: Chore) {
  match chore {
    :stop_game => @stop()
    :restore_power => @has_power = true
    :reset_emergency_button => @is_emergency_button_in = false
    :repair(sensor) => {
      at = @place_of(sensor)
      @parts[at].fault = none
      @read(at)
    }
    :move(sensor, level) => {
      at = @place_of(sensor)
      @parts[at].position = level
      @read(at)
    }
    :reset(state) => {
      at = @parts.find_where(part => part.kind is :prop(prop) and prop.state("0") == state)
        else panic("a prop is reset to its first state")
      @force([(at, 0)])
    }
    :switch_off(lamp) => @turn_off(:lamp(lamp))
    :lock(latch) => @turn_off(:latch(latch))
    :put_back(_) | :check(_) | :lock_exit => {}
  }
}

fn Model.place_of(self, sensor: Sensor) -> Int {
  @parts.find_where(part => part.kind is :sensor(own) and own == sensor) else panic("it's listed")
}

fn Model.turn_off(edit self, device: Device) {
  for edit output in @outputs {
    if output.device == device { output.is_on = false }
  }
}

// Whether the room is as every new game takes it to be, and will stay so until one starts.
fn Model.is_reset(self) -> Bool {
  @is_over
    and @has_power
    and not @is_emergency_button_in
    and @parts.all(part => match part.kind {
      :sensor(_) => part.fault is none and part.position == part.start
      :prop(_) => part.value == part.start
    })
    and @outputs.all(output => output.device is :sound(_) | :puzzle(_) or not output.is_on)
}

// The same random room, as a design and as a model.
type Pair { rng: random.Rng, design: Design = Design.new(), model: Model = Model {} }

// Among many values, a few are favored, or rules would seldom match.
fn Pair.any_value(edit self, part: Int) -> u8 {
  size = @model.parts[part].size
  favorites = [0, size / 2, size - 1]
  u8(if size > 4 and @rng.chance(0.8) { favorites[@rng.below(3)] } else { @rng.below(size) })
}

fn Pair.any_check(edit self) -> Check {
  part = @rng.below(@model.parts.size)
  low = @any_value(part)
  high = if @model.parts[part].kind is :prop(_) { low } else { max(low, @any_value(part)) }
  Check { part, low, high, is_negated: @rng.chance(0.3) }
}

fn Pair.add_sensor(edit self, size: Size = 2, start: u8 = 0) -> Int {
  sensor = @design.sensor("sensor", size, start)
  @model.parts.push(Part { kind: :sensor(sensor), size, start, value: start, position: start })
  @model.parts.size - 1
}

fn Pair.add_prop(edit self, size: Size = 2) -> Int {
  prop = @design.prop("prop", List.filled_by(size, n => "{n}"))
  @model.parts.push(Part { kind: :prop(prop), size, start: 0, value: 0, position: 0 })
  @model.parts.size - 1
}

fn Pair.add_rule(edit self, at: Int, from: u8, to: u8, when: List<Check>) {
  :prop(prop) = copy @model.parts[at].kind else panic("only a prop has rules")
  @design.rule(prop, "{from}", "{to}", when.map(check => @model.condition(check)))
  @model.parts[at].rules.push(Rule { from, to, when })
}

fn Pair.add_part(edit self, shape: Shape) {
  size = if @rng.chance(0.1) { shape.values } else { 2 + @rng.below(3) }
  _ = if @rng.chance(0.4) { @add_sensor(size, u8(@rng.below(size))) } else { @add_prop(size) }
}

fn Pair.add_behavior(edit self, at: Int) {
  :prop(prop) = copy @model.parts[at].kind else return
  for _ in 0..@rng.below(6) {
    from = @any_value(at)
    to = @any_value(at)
    checks = List.filled_by(1 + @rng.below(3), _ => @any_check())
    @add_rule(at, from, to, checks)
  }

  for from in 0..@model.parts[at].size {
    if @rng.chance(0.6) { continue }
    to = @any_value(at)
    after = 1 + @rng.below(5)
    @design.timeout(prop, "{from}", "{to}", 1s * after)
    @model.parts[at].timeouts[u8(from)] = (after, to)
  }
}

fn Pair.any_moves(edit self) -> List<(Int, u8)> {
  picks = List.filled_by(@rng.below(5), _ => @rng.below(@model.parts.size))
  picks.filter(at => @model.parts[at].kind is :prop(_)).map(at => (at, @any_value(at)))
}

fn Pair.add_puzzles(edit self, count: Size) {
  var wires = List<Wires>()
  for at in 0..count {
    // Most puzzles start unsolved, or few games would last.
    var when = @any_check()
    if @model.holds(when) and @rng.chance(0.9) { when.is_negated = not when.is_negated }
    clues = List.filled_by(@rng.below(3), _ => @any_check())
    hookup = Hookup { clues, moves: @any_moves(), opens: @any_moves() }
    wires.push(Wires {
      solved_when: @model.condition(when),
      clues: clues.map(clue => @model.condition(clue)),
      moves: hookup.moves.map(((prop, value)) => @model.state(prop, value)),
      opens: hookup.opens.map(((prop, value)) => @model.state(prop, value)),
    })

    @model.outputs.push(Output { device: :puzzle(at), when })
    @model.hookups.push(hookup)
  }

  @model.story = add_random_chain(edit @rng, edit @design, settings, wires)
}

fn Pair.new(seed: Int, shape: Shape = small) -> Pair {
  var pair = Pair { rng: random.new(seed) }
  for _ in 0..2 + pair.rng.below(shape.parts - 1) { pair.add_part(shape) }
  for at in 0..pair.model.parts.size { pair.add_behavior(at) }
  for n in 0..9 {
    when = pair.any_check()
    condition = pair.model.condition(when)
    device: Device = match n / 3 {
      0 => :lamp(pair.design.lamp("lamp", condition))
      1 => :sound(pair.design.sound("sound", condition))
      else => :latch(pair.design.latch("latch", condition))
    }

    pair.model.outputs.push(Output { device, when })
  }

  if shape.puzzles > 0 { pair.add_puzzles(1 + pair.rng.below(shape.puzzles)) }
  pair
}

fn Pair.move(edit self, edit game: Game, at: Int, level: u8) {
  :sensor(sensor) = copy @model.parts[at].kind else panic("only a sensor has levels")
  game.apply(:set(sensor, level))
  @model.parts[at].position = level
  @model.read(at)
}

fn Pair.act(edit self, edit game: Game) {
  at = @rng.below(@model.parts.size)
  value = @any_value(at)
  match @model.parts[at].kind {
    :prop(prop) => if @rng.chance(0.2) {
      game.apply(:force(prop.state("{value}")))
      @model.force([(at, value)])
    }
    :sensor(sensor) => {
      if @rng.chance(0.75) { return @move(edit game, at, value) }
      faults: List<Fault> = [:stuck(value), :frozen, :chatter(value, 1s * (1 + @rng.below(3)))]
      fault = if @rng.chance(0.5) { @rng.choice(faults) } else { none }
      game.apply(if fault is some(kind) { :fault(sensor, kind) } else { :repair(sensor) })
      @model.parts[at].fault = fault
      @model.parts[at].since = @model.now
      @model.read(at)
    }
  }
}

fn Pair.skip(edit self, edit game: Game) {
  at = @rng.below(@model.story.tasks.size)
  task = copy @model.story.tasks[at]
  if task.kind is :required {
    expect game.apply(:skip(task.puzzle)) fails :no_shortcut(_)
    return
  }

  game.apply(:skip(task.puzzle))
  if not @model.is_over { @model.carry_out(at, @model.story.skip(at)) }
}

fn Pair.start(edit self) -> Game {
  var game = Game.new(Room.compile(@design, settings))
  @model.drive_outputs()
  @model.settle()
  if not @model.is_over { @model.review() }

  // Outputs that are on at the start may be announced in any order.
  opening = game.take_events()
  expect opening.size == @model.events.size and opening.all(event => @model.events.has(event))
  @model.events.clear()
  game
}

// Plays a game in both, and checks that they agree all the way.
fn Pair.play(edit self, until: Int = time_limit, has_skips: Bool = false) -> Game {
  var game = @start()
  while @model.now <= until {
    for _ in 0..@rng.below(3) { @model.tick() }
    game.run_until(1s * @model.now)
    if @rng.chance(0.005) {
      game.apply(:emergency)
      @model.end(:exit_released(:emergency))
      @model.is_emergency_button_in = true
    }

    if @rng.chance(0.005) {
      game.apply(:power_loss)
      @model.lose_power()
    }

    if @rng.chance(0.1) {
      game.apply(:ask_for_hint)
      @model.hint(@model.story.all())
    }

    if has_skips and @rng.chance(0.5) { @skip(edit game) }
    @act(edit game)
    expect game.take_events() == replace(edit @model.events, [])
    for part in @model.parts {
      expect game.sees(match part.kind {
        :sensor(sensor) => sensor.at(part.value)
        :prop(prop) => prop.is_in("{part.value}")
      })
    }
  }

  game
}

test "packed props do just what their rules say" (seed: u32) {
  var pair = Pair.new(seed)
  _ = pair.play()
}

test "so do many props, with up to 256 values each" (seed: u32) {
  var pair = Pair.new(seed, Shape { parts: 150, values: 256, puzzles: 0 })
  _ = pair.play()
}

test "the props and the director act on each other as the plain ones do" (seed: u32) {
  has_skips = each(false, true)
  for round in 0..10 {
    var pair = Pair.new(Int(seed) * 10 + round, Shape { parts: 20, values: 8, puzzles: 8 })
    checklist = pair.play(has_skips: has_skips).checklist()
    story = pair.model.story
    expect story.objects.all(object => checklist.has(story.chore_for(object)))
  }
}

test "doing the chores resets the room, whether or not its game has ended" (seed: u32) {
  var pair = Pair.new(seed)
  game = pair.play(until: pair.rng.below(2 * time_limit))
  for chore in game.checklist() { pair.model.do_chore(chore) }
  expect pair.model.is_reset()
}

fn is_at(part: Int, value: u8) -> Check {
  Check { part, low: value, high: value, is_negated: false }
}

// Moves each sensor to 1 in turn, and then does the chores while the game is still running.
fn Pair.reset_after_pulling(edit self, sensors: [Int]) {
  var game = @start()
  for at in sensors { @move(edit game, at, 1) }
  expect game.ending is none
  for chore in game.checklist() { @model.do_chore(chore) }
}

test "a door that was added before its lock doesn't open again during a reset" {
  var pair = Pair { rng: random.new(0) }
  door = pair.add_prop()
  lock = pair.add_prop()
  lever = pair.add_sensor()
  pair.add_rule(door, 0, 1, [is_at(lock, 1)])
  pair.add_rule(lock, 0, 1, [is_at(lever, 1)])
  pair.reset_after_pulling([lever])
  expect pair.model.is_reset()
}

test "a panel doesn't open as its switches are put back" {
  var pair = Pair { rng: random.new(0) }
  switches = [pair.add_sensor(), pair.add_sensor()]
  panel = pair.add_prop()
  pair.add_rule(panel, 0, 1, [is_at(switches[0], 0), is_at(switches[1], 1)])
  pair.reset_after_pulling(switches)
  expect pair.model.is_reset()
}

// No order of chores could reset these while they're live.
test "two props that hold each other open are reset" {
  var pair = Pair { rng: random.new(0) }
  lever = pair.add_sensor()
  relays = [pair.add_prop(), pair.add_prop()]
  pair.add_rule(relays[0], 0, 1, [is_at(lever, 1)])
  pair.add_rule(relays[0], 0, 1, [is_at(relays[1], 1)])
  pair.add_rule(relays[1], 0, 1, [is_at(relays[0], 1)])
  pair.reset_after_pulling([lever])
  expect pair.model.is_reset()
}

test "the checklist has a chore for each thing that is out of place, and for no other" (seed: u32) {
  var pair = Pair.new(seed)
  checklist = pair.play().checklist()
  for part in pair.model.parts {
    match part.kind {
      :sensor(sensor) => {
        expect checklist.has(:repair(sensor)) == (part.fault is not none)
        moves = checklist.filter(chore => chore is :move(moved, _) and moved == sensor)
        expect moves == if part.position == part.start { [] } else { [:move(sensor, part.start)] }
      }
      :prop(prop) => expect checklist.has(:reset(prop.state("0"))) == (part.value != 0)
    }
  }

  for output in pair.model.outputs {
    if output.device is :latch(latch) { expect checklist.has(:lock(latch)) }
    if output.device is :lamp(lamp) { expect checklist.has(:switch_off(lamp)) == output.is_on }
  }
}
