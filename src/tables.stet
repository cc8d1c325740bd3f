// Compiles the props' rules into tables, so that a step of any prop is one load.
//
// A prop's table has a byte for each state in each row, and a row for each combination of inputs
// that its rules can tell apart. A dial of 40 levels that only matters at 17 makes two rows,
// not 40.
//
// The number of a row is a sum, with a term for each input. So when an input changes, its readers'
// rows are adjusted by a difference, and none of their other inputs is looked at.
import ./design { Rule, Signal }
import ./signals { Condition, DesignError }

// A part of a longer list.
internal data Span { start: u32, end: u32 }

// Says that a prop reads a signal. While the signal has the value v, it adds
// `terms[first_term + v]` to that prop's row.
internal data Edge { reader: u32, first_term: u32 }

internal data Tables {
  // A prop's next state is `next[row + state]`. Props with equal tables share one.
  next: List<u8> = [],
  // Each signal's row in a reset room. A sensor's isn't used.
  start_rows: List<u32> = [],
  // Each signal's part of `edges`.
  readers: List<Span> = [],
  edges: List<Edge> = [],
  terms: List<u32> = [],
}

// A signal as one prop sees it. Values that none of the prop's conditions tell apart are in the
// same class, and `samples` has one value from each class.
type Input { signal: u32, class_of: List<u8>, samples: List<u8> }

internal fn Tables.compile(signals: [Signal], max_table_bytes: Int) -> Tables fails DesignError {
  var tables = Tables {}, known_tables = Map<List<u8>, u32>(), known_terms = Map<List<u32>, u32>()
  var edges_from = List.filled(signals.size, List<Edge>())
  var scratch = List.filled(signals.size, u8(0))
  for reader, prop in signals {
    inputs = inputs_of(prop.rules, signals)
    room_left = Int(u32.max_value()) - tables.next.size
    if not fits(prop, inputs, min(max_table_bytes, room_left)) { fail :table_too_large(prop.name) }

    var row = share(table_of(prop, inputs, edit scratch), edit tables.next, edit known_tables)
    var stride = u32(prop.states.size)
    for input in inputs {
      terms = input.class_of.map(class => u32(class) * stride)
      first_term = share(terms, edit tables.terms, edit known_terms)
      edges_from[input.signal].push(Edge { reader: u32(reader), first_term })
      row += tables.terms[first_term + signals[input.signal].start]
      stride *= u32(input.samples.size)
    }

    tables.start_rows.push(row)
  }

  tables.readers = flatten(edges_from, edit tables.edges)
  tables
}

// Adds each group's items to one list, and returns where each group went.
internal fn flatten<T: Copy + Owned>(groups: [List<T>], edit items: List<T>) -> List<Span> {
  var spans = List<Span>()
  for group in groups {
    spans.push(Span { start: u32(items.size), end: u32(items.size + group.size) })
    items.extend(group)
  }

  spans
}

// Returns where a run of items starts in a pool, and adds it only if it wasn't added before. Rooms
// repeat themselves, so this keeps much more of a large one in the cache.
internal fn share<T: Copy + Key + Owned>(
  run: [T],
  edit pool: List<T>,
  edit known: Map<List<T>, u32>,
) -> u32 {
  if known.get(run) is some(start) { return start }
  start = u32(pool.size)
  known.put(copy run, start)
  pool.extend(run)
  start
}

fn inputs_of(rules: [Rule], signals: [Signal]) -> List<Input> {
  var tests = Map<u32, List<Condition>>()
  for rule in rules {
    for condition in rule.when { tests.get_or_insert(condition.signal, []).push(condition) }
  }

  tests.map((signal, conditions) => classify(signal, signals[signal].value_count, conditions))
}

fn classify(signal: u32, value_count: Int, conditions: [Condition]) -> Input {
  var input = Input { signal, class_of: [], samples: [] }
  for n in 0..value_count {
    value = u8(n)
    class = input.samples.find_where(sample => {
      conditions.all(condition => condition.accepts(sample) == condition.accepts(value))
    })

    input.class_of.push(u8(class else input.samples.size))
    if class is none { input.samples.push(value) }
  }

  input
}

// The size can double with each input, so it's checked before anything is allocated.
fn fits(prop: Signal, inputs: [Input], limit: Int) -> Bool {
  var size = prop.states.size
  for input in inputs {
    if size > limit { return false }
    size *= input.samples.size
  }

  size <= limit
}

// `values` has a place for every signal, and is only scratch space.
fn table_of(prop: Signal, inputs: [Input], edit values: [u8]) -> List<u8> {
  var row_count = 1, table = List<u8>()
  for input in inputs { row_count *= input.samples.size }
  for row in 0..row_count {
    var digits = row
    for input in inputs {
      values[input.signal] = input.samples[digits % input.samples.size]
      digits /= input.samples.size
    }

    start = table.size
    for state in 0..prop.states.size { table.push(u8(state)) }

    // Going backward lets an earlier rule overwrite a later one.
    for rule in reverse prop.rules {
      if rule.when.all(condition => condition.accepts(values[condition.signal])) {
        table[start + rule.from] = rule.to
      }
    }
  }

  table
}
