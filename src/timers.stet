// At most one deadline for each signal, in a binary heap that knows where each one is. Restarting
// or stopping a timer leaves nothing stale behind, so the heap never outgrows the room.

internal data Timer { due: Duration, signal: u32 }

const stopped = u32.max_value()

internal type Timers { heap: List<Timer>, places: List<u32> }

internal fn Timers.new(signal_count: Size) -> Timers {
  Timers { heap: [], places: List.filled(signal_count, stopped) }
}

// Of timers that are due together, the one whose signal was added first goes first.
internal fn Timers.first(self) -> Timer? { try @heap.first() }

// Replaces the signal's deadline, if it has one.
internal fn Timers.start(edit self, signal: u32, due: Duration) {
  timer = Timer { due, signal }
  if @places[signal] == stopped {
    @heap.push(timer)
    @sift(@heap.size - 1, timer)
  } else {
    @sift(@places[signal], timer)
  }
}

internal fn Timers.stop(edit self, signal: u32) {
  place = replace(edit @places[signal], stopped)
  if place == stopped { return }
  last = @heap.pop() else panic("a running timer is in the heap")
  if place < @heap.size { @sift(place, last) }
}

fn Timer.is_before(self, other: Timer) -> Bool {
  @due < other.due or (@due == other.due and @signal < other.signal)
}

// Treats `start` as a hole, moves the hole up or down to where the timer belongs, and fills it.
fn Timers.sift(edit self, start: Int, timer: Timer) {
  var hole = start
  while hole > 0 and timer.is_before(@heap[(hole - 1) / 2]) {
    parent = (hole - 1) / 2
    @put(hole, @heap[parent])
    hole = parent
  }

  while 2 * hole + 1 < @heap.size {
    var child = 2 * hole + 1
    if child + 1 < @heap.size { child += Int(@heap[child + 1].is_before(@heap[child])) }
    if not @heap[child].is_before(timer) { break }
    @put(hole, @heap[child])
    hole = child
  }

  @put(hole, timer)
}

fn Timers.put(edit self, place: Int, timer: Timer) {
  @heap[place] = timer
  @places[timer.signal] = u32(place)
}
