import puzzleroom { Design, Event, Game, Room, Settings }

test "a dial has to rest on its number, and leaving it starts the wait again" {
  var design = Design.new()
  dial = design.sensor("dial", 40)
  safe = design.prop("safe", ["shut", "resting", "open"])
  design.rule(safe, "shut", "resting", [dial.at(17)])
  design.rule(safe, "resting", "shut", [dial.at(17).negated()])
  design.timeout(safe, "resting", "open", after: 2s)
  door = design.latch("safe door", safe.is_in("open"))

  var game = Game.new(Room.compile(design))
  game.apply(:set(dial, 17))
  game.run_until(1900ms)
  game.apply(:set(dial, 18))
  game.run_until(3s)
  game.apply(:set(dial, 17))
  game.run_until(1m)
  expect game.take_events() == [Event { at: 5s, what: :latch_released(door) }]
}

test "a timer runs from the start, and stops when the game ends" {
  var design = Design.new()
  beacon = design.prop("beacon", ["off", "on"])
  design.timeout(beacon, "off", "on", after: 3s)
  design.timeout(beacon, "on", "off", after: 1s)
  lamp = design.lamp("beacon", beacon.is_in("on"))

  var game = Game.new(Room.compile(design, Settings { time_limit: 8s }))
  game.run_until(1h)
  expect game.take_events() == [
    Event { at: 3s, what: :lamp_on(lamp) },
    Event { at: 4s, what: :lamp_off(lamp) },
    Event { at: 7s, what: :lamp_on(lamp) },
    Event { at: 8s, what: :exit_released(:time_up) },
  ]
}

test "a state has at most one timeout, which takes some time" {
  var design = Design.new()
  fuse = design.prop("fuse", ["lit", "spent"])
  expect design.timeout(fuse, "lit", "spent", each(0s, -1s)) fails :not_positive("a timeout")
  design.timeout(fuse, "lit", "spent", 1s)
  expect design.timeout(fuse, "lit", "spent", 2s) fails :second_timeout("lit")
}
