import random

test "the timers agree with a plain list of deadlines" (seed: u32) {
  var rng = random.new(seed), timers = Timers.new(20), model = List<Timer>()
  for _ in 0..200 {
    signal = if rng.chance(0.2) and timers.first() is some(first) {
      first.signal
    } else {
      u32(rng.below(20))
    }

    model.retain(timer => timer.signal != signal)
    if rng.chance(0.6) {
      due = 1s * rng.below(12)
      timers.start(signal, due)
      model.push(Timer { due, signal })
    } else {
      timers.stop(signal)
    }

    expect timers.first() == model.min_by(timer => (timer.due, timer.signal))
    expect timers.heap.size == model.size
  }
}
