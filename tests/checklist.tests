import puzzleroom { Design, Game, PuzzlePlan, Room }
import random
import ./support/plain_room { Check, time_limit }
import ./support/random_room { Pair }
import ./support/shorthand { news }
import ./support/sketch { Sketch }

test "the checklist undoes a game, in an order that works" {
  var room = Sketch()
  crown = room.object("crown")
  key = room.object("key")
  dial = room.design.sensor("dial", 10, rest: 3)
  safe = room.design.prop("safe", ["shut", "open"])
  _ = room.design.prop("idle", ["off", "on"])
  room.design.rule(safe, "shut", "open", [dial.at(7)])
  _ = room.design.puzzle(PuzzlePlan {
    name: "safe",
    solved_when: safe.is_in("open"),
    takes: 9m,
    gives: [key],
  })

  vault = room.add(10m, gives: [crown])
  door = room.design.latch("inner door", room.levers[vault].at(1))
  lid = room.design.latch("safe door", safe.is_in("open"))

  var game = room.start()
  game.apply(:set(dial, 7))
  game.apply(:fault(dial, :stuck(3)))
  game.apply(:emergency)
  game.apply(:power_loss)
  expect game.checklist() == [
    :restore_power,
    :reset_emergency_button,
    :repair(dial),
    :put_back(key),
    :check(crown),
    :move(dial, 3),
    :reset(safe.state("shut")),
    :lock(lid),
    :lock(door),
    :lock_exit,
  ]
}

test "the checklist covers what happens after the game has ended" {
  var design = Design.new()
  lever = design.sensor("lever")
  lamp = design.lamp("lamp", lever.at(0))
  var game = Game.new(Room.compile(design))
  game.apply(:fault(lever, :frozen))
  game.run_until(2h)
  _ = game.take_events()
  game.apply(:repair(lever))
  game.apply(:set(lever, 1))
  game.apply(:power_loss)
  expect news(edit game) == [:lamp_off(lamp)] and game.ending == :time_up
  expect game.checklist() == [:restore_power, :move(lever, 0), :lock_exit]
}

test "the checklist covers a prop that the game master moves after the game has ended" {
  var design = Design.new()
  chest = design.prop("chest", ["shut", "open"])
  _ = design.lamp("treasure", chest.is_in("open"))
  var game = Game.new(Room.compile(design))
  game.run_until(61m)
  _ = game.take_events()
  game.apply(:force(chest.state("open")))
  expect news(edit game) == []
  expect game.checklist() == [:reset(chest.state("shut")), :lock_exit]
}

test "a game that's still running is stopped first, and its lit lamps are switched off" {
  var design = Design.new()
  torch = design.sensor("the torch")
  _ = design.lamp("the secret writing", torch.at(1))
  _ = design.lamp("the chandelier", torch.at(0))
  room = Room.compile(design)
  var game = Game.new(room)
  game.apply(:set(torch, 1))
  expect game.checklist().map(chore => room.chore_text(chore))
    == ["stop the game", "set the torch to 0", "switch off the secret writing", "lock the exit"]
}

// These do the chores by hand, on the plain model of a room.

test "doing the chores resets the room, whether or not its game has ended" (seed: u32) {
  var pair = Pair.new(seed)
  game = pair.play(until: pair.rng.below(2 * time_limit))
  for chore in game.checklist() { pair.model.do_chore(chore) }
  expect pair.model.is_reset()
}

fn is_at(part: Int, value: u8) -> Check {
  Check { part, low: value, high: value, is_negated: false }
}

// Moves each sensor to 1 in turn, and then does the chores while the game is still running.
fn reset_after_pulling(edit pair: Pair, sensors: [Int]) {
  var game = pair.start()
  for at in sensors { pair.move(edit game, at, 1) }
  expect game.ending is none
  for chore in game.checklist() { pair.model.do_chore(chore) }
}

test "a door that was added before its lock doesn't open again during a reset" {
  var pair = Pair { rng: random.new(0) }
  door = pair.add_prop()
  lock = pair.add_prop()
  lever = pair.add_sensor()
  pair.add_rule(door, 0, 1, [is_at(lock, 1)])
  pair.add_rule(lock, 0, 1, [is_at(lever, 1)])
  reset_after_pulling(edit pair, [lever])
  expect pair.model.is_reset()
}

test "a panel doesn't open as its switches are put back" {
  var pair = Pair { rng: random.new(0) }
  switches = [pair.add_sensor(), pair.add_sensor()]
  panel = pair.add_prop()
  pair.add_rule(panel, 0, 1, [is_at(switches[0], 0), is_at(switches[1], 1)])
  reset_after_pulling(edit pair, switches)
  expect pair.model.is_reset()
}

// No order of chores could reset these while they're live.
test "two props that hold each other open are reset" {
  var pair = Pair { rng: random.new(0) }
  lever = pair.add_sensor()
  relays = [pair.add_prop(), pair.add_prop()]
  pair.add_rule(relays[0], 0, 1, [is_at(lever, 1)])
  pair.add_rule(relays[0], 0, 1, [is_at(relays[1], 1)])
  pair.add_rule(relays[1], 0, 1, [is_at(relays[0], 1)])
  reset_after_pulling(edit pair, [lever])
  expect pair.model.is_reset()
}

test "the checklist has a chore for each thing that is out of place, and for no other" (seed: u32) {
  var pair = Pair.new(seed)
  checklist = pair.play().checklist()
  for part in pair.model.parts {
    match part.kind {
      :sensor(sensor) => {
        expect checklist.has(:repair(sensor)) == (part.fault is not none)
        moves = checklist.filter(chore => chore is :move(moved, _) and moved == sensor)
        expect moves == if part.position == part.start { [] } else { [:move(sensor, part.start)] }
      }
      :prop(prop) => expect checklist.has(:reset(prop.state("0"))) == (part.value != 0)
    }
  }

  for output in pair.model.outputs {
    if output.device is :latch(latch) { expect checklist.has(:lock(latch)) }
    if output.device is :lamp(lamp) { expect checklist.has(:switch_off(lamp)) == output.is_on }
  }
}
