// Why the tables say what the rules do. A row's number has a digit for each input, which is that
// input's class. No rule can tell a class's values apart, so the rows that it matches are found
// digit by digit.
part of tables

// Each value has a class, and each class has a sample that belongs to it.
spec fn Input.is_sound(self) -> Bool {
  @class_of.size <= 256
    and (every class in @class_of { class < @samples.size })
    and every class, sample in @samples { sample < @class_of.size and @class_of[sample] == class }
}

// Whether a condition gives the same answer for all the values of each class.
spec fn Input.tells(self, condition: Condition) -> Bool {
  @class_of.size <= 256 and every value, class in @class_of {
    class < @samples.size and condition.accepts(@samples[class]) == condition.accepts(u8(value))
  }
}

spec fn Input.class_at(self, value: Int) -> Int {
  claim result >= 0

  @class_of.get(value) else 0
}

spec fn Input.class_in(self, values: [u8]) -> Int { @class_at(values.get(@signal) else 0) }

spec fn are_inputs(inputs: [Input], signals: [Signal]) -> Bool {
  (every input in inputs {
    input.signal < signals.size
      and input.class_of.size == signals[input.signal].value_count
      and input.is_sound()
  })
    and every later in 0..inputs.size {
      every at in 0..later { inputs[at].signal != inputs[later].signal }
    }
}

spec fn tell_apart(inputs: [Input], rules: [Rule]) -> Bool {
  every rule in rules {
    every condition in rule.when {
      any input in inputs { input.signal == condition.signal and input.tells(condition) }
    }
  }
}

// The next five are about the first `count` inputs. `unit` is the length of a row.

spec fn reads(inputs: [Input], count: Int, signal: Int) -> Bool {
  any at in 0..min(count, inputs.size) { inputs[at].signal == signal }
}

spec fn are_readable(inputs: [Input], count: Int, values: [u8]) -> Bool {
  every at in 0..min(count, inputs.size) {
    inputs[at].is_sound()
      and inputs[at].signal < values.size
      and values[inputs[at].signal] < inputs[at].class_of.size
  }
}

spec fn stride_of(inputs: [Input], count: Int, unit: Size) -> Int {
  claim result >= 0

  if not 0 < count <= inputs.size { return unit }
  stride_of(inputs, count - 1, unit) * inputs[count - 1].samples.size
}

spec fn offset_of(inputs: [Input], count: Int, unit: Size, values: [u8]) -> Int {
  claim result >= 0

  if not 0 < count <= inputs.size { return 0 }
  offset_of(inputs, count - 1, unit, values)
    + inputs[count - 1].class_in(values) * stride_of(inputs, count - 1, unit)
}

// The part of the offset that comes from one signal.
spec fn term_of(inputs: [Input], count: Int, unit: Size, signal: Int, value: Int) -> Int {
  claim result == 0 or reads(inputs, count, signal)

  if not 0 < count <= inputs.size { return 0 }
  rest = term_of(inputs, count - 1, unit, signal, value)
  if inputs[count - 1].signal != signal { return rest }
  rest + inputs[count - 1].class_at(value) * stride_of(inputs, count - 1, unit)
}

spec fn Layout.row(self, values: [u8]) -> Int {
  @base + offset_of(@inputs, @inputs.size, @state_count, values)
}

spec fn Layout.term(self, signal: Int, value: Int) -> Int {
  term_of(@inputs, @inputs.size, @state_count, signal, value)
}

spec fn has_row_for(table: [u8], rules: [Rule], unit: Size, inputs: [Input], values: [u8]) -> Bool {
  opaque
  start = offset_of(inputs, inputs.size, unit, values)
  unit <= 256 and start + unit <= table.size and every state in 0..unit {
    table[start + state] == next_by_rules(rules, u8(state), values)
  }
}

// Whether a row's cell is listed just when a rule is for its state, and has no condition on the
// first `count` inputs that fails.
spec fn are_cells_of(
  cells: [Int],
  rule: Rule,
  inputs: [Input],
  count: Int,
  unit: Size,
  values: [u8],
) -> Bool {
  every state in 0..unit {
    cells.has(offset_of(inputs, count, unit, values) + state)
      == (state == rule.from and every condition in rule.when {
        if reads(inputs, count, condition.signal) { condition.holds(values) }
      })
  }
}

spec fn is_widened(wider: [Int], cells: [Int], stride: Int, rule: Rule, input: Input) -> Bool {
  every class, sample in input.samples {
    every cell in 0..stride {
      wider.has(cell + class * stride) == (cells.has(cell) and allows(rule, input.signal, sample))
    }
  }
}

spec fn Layout.is_right(self, signals: [Signal], at: Int) -> Bool {
  opaque
  prop = signals.get(at) else return false
  @state_count == prop.states.size
    and (@inputs.is_empty() or prop.is_prop())
    and every values: List<u8> {
      if are_possible(values, signals) {
        has_row_for(@table, prop.rules, prop.states.size, @inputs, values)
      }
    }
}

spec fn has_terms(
  terms: [u32],
  edge: Edge,
  inputs: [Input],
  unit: Size,
  signal: Int,
  value_count: Int,
) -> Bool {
  edge.first_term + value_count <= terms.size and every value in 0..value_count {
    terms[edge.first_term + value] == term_of(inputs, inputs.size, unit, signal, value)
  }
}

spec fn has_new_edge(before: [Edge], edges: [Edge], reader: Int) -> Bool {
  edges.size == before.size + 1
    and before.is_prefix_of(edges)
    and edges[before.size].reader == reader
}

// There's one edge to each prop that reads the signal, in order, and it leads to the right terms.
spec fn are_edges_from(
  signal: Int,
  value_count: Int,
  edges: [Edge],
  layouts: [Layout],
  terms: [u32],
) -> Bool {
  opaque
  (every later in 0..edges.size {
    every at in 0..later { edges[at].reader < edges[later].reader }
  })
    and (every edge in edges {
      edge.reader < layouts.size
        and not layouts[edge.reader].inputs.is_empty()
        and has_terms(
          terms,
          edge,
          layouts[edge.reader].inputs,
          layouts[edge.reader].state_count,
          signal,
          value_count,
        )
    })
    and every prop, layout in layouts {
      if reads(layout.inputs, layout.inputs.size, signal) {
        any edge in edges { edge.reader == prop }
      }
    }
}

proof fn term_of_input(inputs: [Input], count: Int, unit: Size, at: Int, value: Int) {
  require 0 <= at < count <= inputs.size
  require every other, input in inputs { other == at or input.signal != inputs[at].signal }
  claim term_of(inputs, count, unit, inputs[at].signal, value)
    == inputs[at].class_at(value) * stride_of(inputs, at, unit)

  if at < count - 1 { term_of_input(inputs, count - 1, unit, at, value) }
}

proof fn offset_changes(
  inputs: [Input],
  count: Int,
  unit: Size,
  values: [u8],
  signal: Int,
  to: u8,
) {
  require 0 <= count <= inputs.size, 0 <= signal < values.size

  spec rest =
    offset_of(inputs, count, unit, values) - term_of(inputs, count, unit, signal, values[signal])
  claim rest >= 0
  claim offset_of(inputs, count, unit, values.with_item_at(signal, to))
    == rest + term_of(inputs, count, unit, signal, to)

  if count > 0 { offset_changes(inputs, count - 1, unit, values, signal, to) }
}

proof fn strides_scale(inputs: [Input], count: Int, unit: Size) {
  require 0 <= count <= inputs.size
  claim stride_of(inputs, count, unit) == stride_of(inputs, count, 1) * unit

  if count > 0 { strides_scale(inputs, count - 1, unit) }
}

proof fn offsets_scale(inputs: [Input], count: Int, unit: Size, values: [u8]) {
  require 0 <= count <= inputs.size
  claim offset_of(inputs, count, unit, values) == offset_of(inputs, count, 1, values) * unit

  if count > 0 {
    offsets_scale(inputs, count - 1, unit, values)
    strides_scale(inputs, count - 1, unit)
  }
}

proof fn offset_is_in_table(inputs: [Input], count: Int, unit: Size, values: [u8]) {
  require 0 <= count <= inputs.size, are_readable(inputs, count, values)
  claim offset_of(inputs, count, unit, values) + unit <= stride_of(inputs, count, unit)

  if count > 0 { offset_is_in_table(inputs, count - 1, unit, values) }
}

// One more input adds a digit to a row's number, and its conditions to those that have to hold.
proof fn cells_widen(
  cells: [Int],
  wider: [Int],
  rule: Rule,
  inputs: [Input],
  count: Int,
  unit: Size,
  signals: [Signal],
  values: [u8],
) {
  require 0 <= count < inputs.size, are_inputs(inputs, signals), are_possible(values, signals)
  require tell_apart(inputs, [rule]), are_cells_of(cells, rule, inputs, count, unit, values)
  require is_widened(wider, cells, stride_of(inputs, count, unit), rule, inputs[count])
  claim are_cells_of(wider, rule, inputs, count + 1, unit, values)

  spec input = inputs[count]
  spec class = input.class_in(values)
  spec is_allowed = allows(rule, input.signal, input.samples[class])
  offset_is_in_table(inputs, count, unit, values)
  prove is_allowed == every condition in rule.when {
    if condition.signal == input.signal { condition.holds(values) }
  }
}
