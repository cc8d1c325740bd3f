// Compiles the props' rules into tables, so that a step of any prop is one load.
//
// A prop's table has a byte for each state in each row, and a row for each combination of inputs
// that its rules can tell apart. A dial of 40 levels that only matters at 17 makes two rows,
// not 40.
//
// The number of a row is a sum, with a term for each input. So when an input changes, its readers'
// rows are adjusted by a difference, and none of their other inputs is looked at.
part proofs/tables

import ./design { Rule, Signal, are_possible, are_sound, next_by_rules }
import ./signals { Condition, DesignError }

// A part of a longer list.
internal data Span { start: u32, end: u32 }

// Says that a prop reads a signal. While the signal has the value v, it adds
// `terms[first_term + v]` to that prop's row.
internal data Edge { reader: u32, first_term: u32 }

internal data Tables {
  // A prop's next state is `next[row + state]`. Props with equal tables share one.
  next: List<u8> = [],
  // Each signal's row in a reset room. A sensor's isn't used.
  start_rows: List<u32> = [],
  // Each signal's part of `edges`.
  readers: List<Span> = [],
  edges: List<Edge> = [],
  terms: List<u32> = [],
  layouts: ProofOnly<List<Layout>> = proof_only([]),
}

// A signal's table, where in `next` it went, and the inputs that number its rows.
internal data Layout { table: List<u8>, base: u32, state_count: Size, inputs: List<Input> }

// A signal as one prop sees it. Values that none of the prop's conditions tell apart are in the
// same class, and `samples` has one value from each class.
internal data Input { signal: u32, class_of: List<u8>, samples: List<u8> }

internal fn Tables.compile(signals: [Signal], max_table_bytes: Int) -> Tables fails DesignError {
  proved require are_sound(signals)
  claim if succeeds { result.are_compiled_from(signals) }

  var tables = Tables {}, known_tables = Map<List<u8>, u32>(), known_terms = Map<List<u32>, u32>()
  var edges_from = List.filled(signals.size, List<Edge>())
  for reader, prop in signals {
    invariant tables.layouts.size == reader and tables.start_rows.size == reader
    invariant tables.next.size <= u32.max_value()

    // Each table so far is right, and stays where it was put, since the pool only grows.
    invariant every at, layout in tables.layouts {
      layout.is_right(signals, at) and appears_at(tables.next, layout.table, layout.base)
    }

    invariant every signal, edges in edges_from {
      are_edges_from(signal, signals[signal].value_count, edges, tables.layouts, tables.terms)
    }

    inputs = inputs_of(prop.rules, signals)
    room_left = Int(u32.max_value()) - tables.next.size
    if not fits(prop, inputs, min(max_table_bytes, room_left)) { fail :table_too_large(prop.name) }

    table = table_of(prop, inputs, proof_only(signals))
    base = share(table, edit tables.next, edit known_tables)
    spec layout = Layout { table, base, state_count: prop.states.size, inputs }
    prove layout.is_right(signals, reader)
    offset =
      connect(signals, u32(reader), inputs, edit edges_from, edit tables.terms, edit known_terms)

    tables.start_rows.push(base + offset)
    tables.layouts = proof_only(tables.layouts + [layout])
  }

  tables.readers = flatten(edges_from, edit tables.edges)

  tables
}

// Adds an edge to a prop from each of its inputs, and returns the sum of their terms in a reset
// room.
fn connect(
  signals: [Signal],
  reader: u32,
  inputs: [Input],
  edit edges_from: [List<Edge>],
  edit terms: List<u32>,
  edit known: Map<List<u32>, u32>,
) -> u32 {
  proved require are_sound(signals) and reader < signals.size and edges_from.size == signals.size
  proved require are_inputs(inputs, signals) and is_pooled(terms, known)
  spec state_count = signals[reader].states.size
  claim result == offset_of(inputs, inputs.size, state_count, starts(signals))
  claim is_pooled(terms, known) and (old terms).is_prefix_of(terms)
  claim every signal, edges in edges_from {
    if reads(inputs, inputs.size, signal) {
      has_new_edge((old edges_from)[signal], edges, reader)
        and has_terms(
          terms,
          edges[edges.size - 1],
          inputs,
          state_count,
          signal,
          signals[signal].value_count,
        )
    } else {
      edges == (old edges_from)[signal]
    }
  }

  var offset = u32(0), stride = u32(signals[reader].states.size)
  for done, input in inputs {
    invariant stride == stride_of(inputs, done, state_count)
    invariant offset == offset_of(inputs, done, state_count, starts(signals))
    invariant every signal, edges in edges_from {
      reads(inputs, done, signal) or edges == (old edges_from)[signal]
    }

    invariant every signal, edges in edges_from {
      if reads(inputs, done, signal) {
        has_new_edge((old edges_from)[signal], edges, reader)
          and has_terms(
            terms,
            edges[edges.size - 1],
            inputs,
            state_count,
            signal,
            signals[signal].value_count,
          )
      }
    }

    run = input.class_of.map(class => u32(class) * stride)
    prove every value, term in run {
      term == term_of(inputs, inputs.size, state_count, input.signal, value)
    } by {
      term_of_input(inputs, inputs.size, state_count, done, value)
    }

    first_term = share(run, edit terms, edit known)
    edges_from[input.signal].push(Edge { reader, first_term })
    offset += run[signals[input.signal].start]
    stride *= u32(input.samples.size)
  }

  offset
}

// Adds each group's items to one list, and returns where each group went.
internal fn flatten<T: Copy + Owned>(groups: [List<T>], edit items: List<T>) -> List<Span> {
  proved require items.is_empty()
  claim result.size == groups.size
  claim every at in 0..items.size {
    any span in result { span.start <= at < span.end }
  }

  claim every at, span in result {
    span.start <= span.end <= items.size and identical(items[span.start..span.end], groups[at])
  }

  var spans = List<Span>()
  for group in groups {
    spans.push(Span { start: u32(items.size), end: u32(items.size + group.size) })
    items.extend(group)
  }

  spans
}

// Returns where a run of items starts in a pool, and adds it only if it wasn't added before. Rooms
// repeat themselves, so this keeps much more of a large one in the cache.
internal fn share<T: Copy + Key + Owned>(
  run: [T],
  edit pool: List<T>,
  edit known: Map<List<T>, u32>,
) -> u32 {
  proved require is_pooled(pool, known)
  claim is_pooled(pool, known)
  claim result + run.size <= pool.size and every at, item in run { pool[result + at] == item }
  claim (old pool).is_prefix_of(pool) and pool.size <= old pool.size + run.size

  if known.get(run) is some(start) { return start }
  start = u32(pool.size)
  known.put(copy run, start)
  pool.extend(run)
  start
}

internal spec fn is_pooled<T: Copy + Key + Owned>(pool: [T], known: Map<List<T>, u32>) -> Bool {
  every run, start in known {
    start + run.size <= pool.size and every at, item in run { pool[start + at] == item }
  }
}

fn inputs_of(rules: [Rule], signals: [Signal]) -> List<Input> {
  proved require are_sound(signals)
  claim are_inputs(result, signals)
  claim tell_apart(result, rules)
  claim if rules.is_empty() { result.is_empty() }

  // Rules that a loop adds repeat the same few conditions, so each is only listed once.
  var tests = Map<u32, Set<Condition>>()
  for done, rule in rules {
    invariant every earlier in rules[..done] {
      every condition in earlier.when { is_listed(tests, condition) }
    }

    for at, condition in rule.when {
      invariant every earlier in rules[..done] {
        every other in earlier.when { is_listed(tests, other) }
      }

      invariant every other in rule.when[..at] { is_listed(tests, other) }

      tests.get_or_insert(condition.signal, Set()).add(condition)
    }
  }

  var inputs = List<Input>()
  for signal, conditions in tests {
    invariant are_inputs(inputs, signals)
    invariant every input in inputs { not _rest.has(input.signal) }
    invariant every key, listed in tests {
      _rest.has(key) or any input in inputs {
        input.signal == key and every condition in listed { input.tells(condition) }
      }
    }

    inputs.push(classify(signal, signals[signal].value_count, conditions))
  }

  inputs
}

spec fn is_listed(tests: Map<u32, Set<Condition>>, condition: Condition) -> Bool {
  tests.get(condition.signal) is some(listed) and listed.has(condition)
}

fn classify(signal: u32, value_count: Int, conditions: Set<Condition>) -> Input {
  proved require value_count >= 1
  claim result.signal == signal and result.class_of.size == value_count and result.is_sound()
  claim every condition in conditions { result.tells(condition) }

  var input = Input { signal, class_of: [], samples: [] }
  for n in 0..value_count {
    invariant input.signal == signal and input.class_of.size == n and input.is_sound()

    value = u8(n)
    class = input.samples.find_where(sample => {
      conditions.all(condition => condition.accepts(sample) == condition.accepts(value))
    })

    input.class_of.push(u8(class else input.samples.size))
    if class is none { input.samples.push(value) }
  }

  input
}

// The size can double with each input, so it's checked before anything is allocated.
fn fits(prop: Signal, inputs: [Input], limit: Int) -> Bool {
  claim if result { stride_of(inputs, inputs.size, prop.states.size) <= limit }

  var size = prop.states.size
  for input in inputs {
    if size > limit { return false }
    size *= input.samples.size
  }

  size <= limit
}

// Each rule is written into just the rows that it matches, so a rule that names most of the inputs
// costs little, however many rows there are.
fn table_of(prop: Signal, inputs: [Input], signals: ProofOnly<List<Signal>>) -> List<u8> {
  proved require are_inputs(inputs, signals)
  proved require tell_apart(inputs, prop.rules) and prop.is_sound(signals.size)
  claim result.size == stride_of(inputs, inputs.size, prop.states.size)
  claim every real: List<u8> {
    if are_possible(real, signals) {
      has_row_for(result, prop.rules, prop.states.size, inputs, real)
    }
  }

  var size = prop.states.size
  for done, input in inputs {
    invariant size == stride_of(inputs, done, prop.states.size)

    size *= input.samples.size
  }

  // A prop with no match stays put, and going backward lets an earlier rule overwrite a later one.
  var table = List.filled_by(size, cell => u8(cell % prop.states.size))
  prove every real: List<u8> {
    if are_possible(real, signals) { has_row_for(table, [], prop.states.size, inputs, real) }
  } by {
    offset_is_in_table(inputs, inputs.size, prop.states.size, real)
    offsets_scale(inputs, inputs.size, prop.states.size, real)
  }

  for at, rule in reverse prop.rules {
    invariant table.size == size

    // The table is right for the rules that have been written so far.
    invariant every real: List<u8> {
      if are_possible(real, signals) {
        has_row_for(table, prop.rules[at..], prop.states.size, inputs, real)
      }
    }

    spec before = table
    cells = cells_of(rule, inputs, prop.states.size, signals)
    for done, cell in cells {
      invariant every place, to in table {
        to == if cells[..done].has(place) { rule.to } else { before[place] }
      }

      table[cell] = rule.to
    }
  }

  table
}

// The places in a prop's table where a rule matches.
fn cells_of(
  rule: Rule,
  inputs: [Input],
  state_count: Size,
  signals: ProofOnly<List<Signal>>,
) -> List<Int> {
  proved require are_inputs(inputs, signals)
    and tell_apart(inputs, [rule])
    and rule.from < state_count
  claim every real: List<u8> {
    if are_possible(real, signals) {
      are_cells_of(result, rule, inputs, inputs.size, state_count, real)
    }
  }

  var cells: List<Int> = [Int(rule.from)], stride = state_count
  for done, input in inputs {
    invariant stride == stride_of(inputs, done, state_count)
    invariant every real: List<u8> {
      if are_possible(real, signals) { are_cells_of(cells, rule, inputs, done, state_count, real) }
    }

    spec narrow = cells
    cells = widen(cells, stride, rule, input)
    prove every real: List<u8> {
      if are_possible(real, signals) {
        are_cells_of(cells, rule, inputs, done + 1, state_count, real)
      }
    } by {
      cells_widen(narrow, cells, rule, inputs, done, state_count, signals, real)
    }

    stride *= input.samples.size
  }

  cells
}

// Repeats some cells of a table of `stride` bytes, for each class of an input that a rule allows.
fn widen(cells: [Int], stride: Size, rule: Rule, input: Input) -> List<Int> {
  proved require every cell in cells { 0 <= cell < stride }
  claim every cell in result { 0 <= cell < stride * input.samples.size }
  claim is_widened(result, cells, stride, rule, input)

  var wider = List<Int>()
  for class, sample in input.samples {
    if allows(rule, input.signal, sample) {
      for cell in cells { wider.push(cell + class * stride) }
    }
  }

  wider
}

fn allows(rule: Rule, signal: u32, value: u8) -> Bool {
  rule.when.all(condition => condition.signal != signal or condition.accepts(value))
}

// Where in `next` a prop's row is, while the signals have these values.
internal spec fn Tables.row(self, prop: Int, values: [u8]) -> Int {
  opaque
  layout = @layouts.get(prop) else return 0
  layout.row(values)
}

// What a prop's row gains from a signal, by way of an edge.
internal spec fn Tables.term(self, edge: Edge, value: u8) -> Int {
  @terms.get(edge.first_term + value) else 0
}

internal spec fn starts(signals: [Signal]) -> List<u8> { signals.map(signal => signal.start) }

// Other modules use this through the three lemmas below.
internal spec fn Tables.are_compiled_from(self, signals: [Signal]) -> Bool {
  opaque
  are_sound(signals)
    and @layouts.size == signals.size
    and @start_rows.size == signals.size
    and @readers.size == signals.size
    and @next.size <= u32.max_value()
    and (every at, layout in @layouts {
      layout.is_right(signals, at)
        and appears_at(@next, layout.table, layout.base)
        and @start_rows[at] == layout.row(starts(signals))
    })
    and every signal, span in @readers {
      span.start <= span.end <= @edges.size
        and are_edges_from(
          signal,
          signals[signal].value_count,
          @edges[span.start..span.end],
          @layouts,
          @terms,
        )
    }
}

internal proof fn start_rows_are_right(tables: Tables, signals: [Signal]) {
  require tables.are_compiled_from(signals)
  claim are_sound(signals) and tables.start_rows.size == signals.size
  claim every prop, row in tables.start_rows { row == tables.row(prop, starts(signals)) }
}

// A table gives the state that the rules do, whatever values the signals have.
internal proof fn lookup_follows_rules(
  tables: Tables,
  signals: [Signal],
  values: List<u8>,
  prop: Int,
) {
  require tables.are_compiled_from(signals), are_possible(values, signals)
  require 0 <= prop < signals.size, signals[prop].is_prop()

  spec at = tables.row(prop, values) + values[prop]
  claim 0 <= tables.row(prop, values) and at < tables.next.size <= u32.max_value()
  claim tables.next[at] == next_by_rules(signals[prop].rules, values[prop], values)
}

// When a signal changes, its edges say just how each prop's row does.
internal proof fn edges_track_rows(
  tables: Tables,
  signals: [Signal],
  values: [u8],
  signal: Int,
  to: u8,
) {
  require tables.are_compiled_from(signals), are_possible(values, signals)
  require 0 <= signal < signals.size, to < signals[signal].value_count
  claim signal < tables.readers.size
    and tables.readers[signal].start <= tables.readers[signal].end <= tables.edges.size

  spec edges = tables.edges[tables.readers[signal].start..tables.readers[signal].end]
  spec after = values.with_item_at(signal, to)
  claim every later in 0..edges.size {
    every at in 0..later { edges[at].reader < edges[later].reader }
  }

  claim every edge in edges {
    edge.reader < signals.size
      and signals[edge.reader].is_prop()
      and edge.first_term + signals[signal].value_count <= tables.terms.size
      and tables.row(edge.reader, values) >= tables.term(edge, values[signal])
      and tables.row(edge.reader, after)
        == tables.row(edge.reader, values)
          - tables.term(edge, values[signal])
          + tables.term(edge, to)
  }

  claim every prop in 0..signals.size {
    tables.row(prop, after) == tables.row(prop, values) or any edge in edges { edge.reader == prop }
  }

  prove every prop, layout in tables.layouts {
    tables.row(prop, values) >= layout.term(signal, values[signal])
      and tables.row(prop, after)
        == tables.row(prop, values) - layout.term(signal, values[signal]) + layout.term(signal, to)
  } by {
    offset_changes(layout.inputs, layout.inputs.size, layout.state_count, values, signal, to)
  }
}
