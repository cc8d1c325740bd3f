// At most one deadline for each signal, in a binary heap that knows where each one is. Restarting
// or stopping a timer leaves nothing stale behind, so the heap never outgrows the room.

internal data Timer { due: Duration, signal: u32 }

const stopped = u32.max_value()

internal type Timers {
  heap: List<Timer>,
  places: List<u32>,
  // Each signal's deadline, if its timer is running.
  internal readonly deadlines: ProofOnly<List<Duration?>>,
}
  claim is_indexed(@heap, @places, @deadlines)
  claim is_heap(@heap)

internal fn Timers.new(signal_count: Size) -> Timers {
  proved require signal_count <= u32.max_value()
  claim result.deadlines.size == signal_count
  claim every deadline in result.deadlines { deadline is none }

  Timers {
    heap: [],
    places: List.filled(signal_count, stopped),
    deadlines: proof_only(range_list(0, signal_count).map(_ => no_deadline())),
  }
}

spec fn no_deadline() -> Duration? { none }

// Of timers that are due together, the one whose signal was added first goes first.
internal fn Timers.first(self) -> Timer? {
  claim if result is some(timer) {
    timer.signal < @deadlines.size and @deadlines[timer.signal] == some(timer.due)
  }

  claim every signal, deadline in @deadlines {
    if deadline is some(due) {
      result is some(timer) and (timer.due < due or (timer.due == due and timer.signal <= signal))
    }
  }

  prove every at in 0..@heap.size { not @heap[at].is_before(@heap[0]) }

  try @heap.first()
}

// Replaces the signal's deadline, if it has one.
internal fn Timers.start(edit self, signal: u32, due: Duration) {
  proved require signal < @deadlines.size
  claim @deadlines == (old @deadlines).with_item_at(signal, some(due))
  claim never panics
  claim terminates

  timer = Timer { due, signal }
  @deadlines = proof_only(@deadlines.with_item_at(signal, some(due)))
  var hole = Int(@places[signal])
  if hole == stopped {
    hole = @heap.size
    @heap.push(timer)
  }

  sift(edit @heap, edit @places, hole, timer, @deadlines)
}

internal fn Timers.stop(edit self, signal: u32) {
  proved require signal < @deadlines.size
  claim @deadlines == (old @deadlines).with_item_at(signal, none)
  claim never panics
  claim terminates

  @deadlines = proof_only(@deadlines.with_item_at(signal, none))
  place = replace(edit @places[signal], stopped)
  if place == stopped { return }
  last = @heap.pop() else panic("a running timer is in the heap")
  if place < @heap.size { sift(edit @heap, edit @places, place, last, @deadlines) }
}

fn Timer.is_before(self, other: Timer) -> Bool {
  @due < other.due or (@due == other.due and @signal < other.signal)
}

// Treats `start` as a hole, moves the hole up or down to where the timer belongs, and fills it.
fn sift(
  edit heap: [Timer],
  edit places: [u32],
  start: Int,
  timer: Timer,
  deadlines: ProofOnly<List<Duration?>>,
) {
  proved require is_indexed_but(heap, places, deadlines, start, timer)
  proved require is_heap_but(heap, start)
  claim is_indexed(heap, places, deadlines)
  claim is_heap(heap)
  claim never panics
  claim terminates

  var hole = start
  while hole > 0 and timer.is_before(heap[(hole - 1) / 2]) {
    invariant is_indexed_but(heap, places, deadlines, hole, timer)
    invariant is_heap_but(heap, hole)  // Only the hole can be out of order.

    parent = (hole - 1) / 2
    put(edit heap, edit places, hole, heap[parent])
    hole = parent
  }

  while 2 * hole + 1 < heap.size {
    invariant is_indexed_but(heap, places, deadlines, hole, timer)
    invariant is_heap_but(heap, hole)
    invariant hole == 0 or not timer.is_before(heap[(hole - 1) / 2])
    decreases heap.size - hole

    var child = 2 * hole + 1
    if child + 1 < heap.size { child += Int(heap[child + 1].is_before(heap[child])) }
    if not heap[child].is_before(timer) { break }
    put(edit heap, edit places, hole, heap[child])
    hole = child
  }

  put(edit heap, edit places, hole, timer)
}

fn put(edit heap: [Timer], edit places: [u32], place: Int, timer: Timer) {
  heap[place] = timer
  places[timer.signal] = u32(place)
}

// The heap has just the timers that are running, and `places` says where each one is.
spec fn is_indexed(heap: [Timer], places: [u32], deadlines: [Duration?]) -> Bool {
  places.size == deadlines.size
    and places.size <= u32.max_value()
    and heap.size == deadlines.count(deadline => deadline is not none)
    and (every at, timer in heap {
      timer.signal < places.size
        and places[timer.signal] == at
        and deadlines[timer.signal] == some(timer.due)
    })
    and every signal, place in places {
      if deadlines[signal] is none {
        place == stopped
      } else {
        place < heap.size and heap[place].signal == signal
      }
    }
}

// The same, but for one timer that has yet to be put in a hole.
spec fn is_indexed_but(
  heap: [Timer],
  places: [u32],
  deadlines: [Duration?],
  hole: Int,
  loose: Timer,
) -> Bool {
  places.size == deadlines.size
    and places.size <= u32.max_value()
    and heap.size == deadlines.count(deadline => deadline is not none)
    and 0 <= hole < heap.size
    and loose.signal < places.size
    and deadlines[loose.signal] == some(loose.due)
    and (every at, timer in heap {
      at == hole
        or (timer.signal < places.size
          and timer.signal != loose.signal
          and places[timer.signal] == at
          and deadlines[timer.signal] == some(timer.due))
    })
    and every signal, place in places {
      if deadlines[signal] is none {
        place == stopped
      } else {
        signal == loose.signal
          or (place < heap.size and place != hole and heap[place].signal == signal)
      }
    }
}

spec fn is_heap(heap: [Timer]) -> Bool {
  every at in 1..heap.size { not heap[at].is_before(heap[(at - 1) / 2]) }
}

// A child of the hole is compared with the hole's parent.
spec fn is_heap_but(heap: [Timer], hole: Int) -> Bool {
  every at in 1..heap.size {
    if (at - 1) / 2 == hole {
      hole == 0 or not heap[at].is_before(heap[(hole - 1) / 2])
    } else {
      at == hole or not heap[at].is_before(heap[(at - 1) / 2])
    }
  }
}
