import puzzleroom { Action, Design, Ending, Event, Game, Room, Settings }
import ./support/shorthand { news }

test "an emergency or a power loss releases the exit first, and then the inner doors" {
  var design = Design.new()
  lever = design.sensor("lever")
  door = design.latch("inner door", lever.at(1))
  _ = design.latch("open drawer", lever.at(0))
  lamp = design.lamp("chandelier", lever.at(0))
  var game = Game.new(Room.compile(design))
  game.run_until(5m)
  _ = game.take_events()

  if each(true, false) {
    game.apply(:emergency)
    expect news(edit game) == [:exit_released(:emergency), :latch_released(door)]
  } else {
    game.apply(:power_loss)
    expect news(edit game) == [:exit_released(:power_loss), :latch_released(door), :lamp_off(lamp)]
  }

  // Nothing locks again, though these would have locked a latch in a running game.
  game.apply(:set(lever, 1))
  game.apply(:set(lever, 0))
  game.apply(:emergency)
  game.run_until(2h)
  expect news(edit game) == [] and game.ending is not none
}

test "the exit is released at the time limit, and not before" {
  var game = Game.new(Room.compile(Design.new(), Settings { time_limit: 45m }))
  game.run_until(45m - 1us)
  expect game.ending is none
  game.run_until(3h)
  expect game.take_events() == [Event { at: 45m, what: :exit_released(:time_up) }]
}

test "an emergency still counts if its time has already passed" {
  var game = Game.new(Room.compile(Design.new()))
  game.run_until(10m)
  game.run_until(-5m)
  game.apply(:emergency)
  expect game.take_events() == [Event { at: 10m, what: :exit_released(:emergency) }]
}

test "props that never settle can't keep the players in" {
  var design = Design.new()
  button = design.sensor("button")
  buzzer = design.prop("buzzer", ["off", "on"])
  design.rule(buzzer, "off", "on", [button.at(1)])
  design.rule(buzzer, "on", "off", [])
  var game = Game.new(Room.compile(design))
  game.apply(:set(button, 1))
  expect news(edit game) == [:exit_released(:runaway(buzzer.state("off")))]
}

test "times as long as a Duration can be don't keep the clock from running out" {
  forever = Duration.from_ms(Int.max_value())
  var design = Design.new()
  button = design.sensor("button")
  candle = design.prop("candle", ["lit", "out"])
  design.timeout(candle, "lit", "out", after: forever - 1s)
  design.timeout(candle, "out", "lit", after: forever)
  var game =
    Game.new(Room.compile(design, Settings { time_limit: forever, review_every: forever - 1us }))
  game.apply(:fault(button, :chatter(1, forever - 2s)))
  game.run_until(forever)
  expect game.take_events() == [Event { at: forever, what: :exit_released(:time_up) }]
  expect game.sees(candle.is_in("out")) and game.sees(button.at(0))
}
