test "a sensor's levels have to fit in a byte" {
  var design = Design.new()
  expect design.sensor("dial", each(-1, 0, 257)) fails :value_count("dial")
  expect design.sensor("dial", 10, rest: 10) fails :bad_levels("dial")
  expect design.signals.is_empty()
  expect design.sensor("dial", 256, rest: 255) succeeds
}

test "a prop's states have to be distinct, and fit in a byte" {
  var design = Design.new()
  expect design.prop("safe", []) fails :value_count("safe")
  expect design.prop("safe", List.filled_by(257, n => "{n}")) fails :value_count("safe")
  expect design.prop("safe", ["shut", "open", "shut"]) fails :repeated_state("shut")
  expect design.prop("safe", List.filled_by(256, n => "{n}")).state("255").value == 255
}

test "a rule that names something missing is refused" {
  var design = Design.new()
  dial = design.sensor("dial", 10)
  safe = design.prop("safe", ["shut", "open"])
  expect design.rule(safe, "shut", "ajar", []) fails :unknown_state("ajar")
  expect design.rule(safe, "shut", "open", [dial.at(10)]) fails :bad_levels("dial")
  expect design.rule(safe, "shut", "open", [dial.between(5, 4)]) fails :bad_levels("dial")
  expect design.signals[1].rules.is_empty()

  var other = Design.new()
  expect other.rule(safe, "shut", "open", []) fails :foreign_handle
  expect other.lamp("lamp", dial.at(1)) fails :foreign_handle
}

test "a negated condition accepts just what the original refuses" {
  var design = Design.new()
  middle = design.sensor("dial", 10).between(3, 5)
  level = u8(each(0..10))
  expect middle.accepts(level) == [u8(3), 4, 5].has(level)
  expect middle.negated().accepts(level) != middle.accepts(level)
}
