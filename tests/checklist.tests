import puzzleroom { Design, Game, PuzzlePlan, Room }
import ./support/shorthand { news }
import ./support/sketch { Sketch }

test "the checklist undoes a game, in an order that works" {
  var room = Sketch()
  crown = room.object("crown")
  key = room.object("key")
  dial = room.design.sensor("dial", 10, rest: 3)
  safe = room.design.prop("safe", ["shut", "open"])
  _ = room.design.prop("idle", ["off", "on"])
  room.design.rule(safe, "shut", "open", [dial.at(7)])
  _ = room.design.puzzle(PuzzlePlan {
    name: "safe",
    solved_when: safe.is_in("open"),
    takes: 9m,
    gives: [key],
  })

  vault = room.add(10m, gives: [crown])
  door = room.design.latch("inner door", room.levers[vault].at(1))
  lid = room.design.latch("safe door", safe.is_in("open"))

  var game = room.start()
  game.apply(:set(dial, 7))
  game.apply(:fault(dial, :stuck(3)))
  game.apply(:emergency)
  game.apply(:power_loss)
  expect game.checklist() == [
    :restore_power,
    :reset_emergency_button,
    :repair(dial),
    :put_back(key),
    :check(crown),
    :move(dial, 3),
    :reset(safe.state("shut")),
    :lock(lid),
    :lock(door),
    :lock_exit,
  ]
}

test "it covers what happens after the game has ended" {
  var design = Design.new()
  lever = design.sensor("lever")
  lamp = design.lamp("lamp", lever.at(0))
  var game = Game.new(Room.compile(design))
  game.apply(:fault(lever, :frozen))
  game.run_until(2h)
  _ = game.take_events()
  game.apply(:repair(lever))
  game.apply(:set(lever, 1))
  game.apply(:power_loss)
  expect news(edit game) == [:lamp_off(lamp)] and game.ending == :time_up
  expect game.checklist() == [:restore_power, :move(lever, 0), :lock_exit]
}

test "it covers a prop that the game master moves after the game has ended" {
  var design = Design.new()
  chest = design.prop("chest", ["shut", "open"])
  _ = design.lamp("treasure", chest.is_in("open"))
  var game = Game.new(Room.compile(design))
  game.run_until(61m)
  _ = game.take_events()
  game.apply(:force(chest.state("open")))
  expect news(edit game) == []
  expect game.checklist() == [:reset(chest.state("shut")), :lock_exit]
}

test "a game that's still running is stopped first, and its lit lamps are switched off" {
  var design = Design.new()
  torch = design.sensor("the torch")
  _ = design.lamp("the secret writing", torch.at(1))
  _ = design.lamp("the chandelier", torch.at(0))
  room = Room.compile(design)
  var game = Game.new(room)
  game.apply(:set(torch, 1))
  expect game.checklist().map(chore => room.chore_text(chore))
    == ["stop the game", "set the torch to 0", "switch off the secret writing", "lock the exit"]
}
