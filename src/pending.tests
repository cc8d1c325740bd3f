const size = 8192

// These are on both sides of each kind of boundary.
const spots: [u32] = [0, 1, 63, 64, 65, 4031, 4032, 4095, 4096, 4097, 8191]

type Step = add(u8) | take_from(u8) | take_from_end

test "the set of pending props agrees with a plain list" (steps: List<Step>) {
  var pending = Pending.new(size), model = List<u32>()
  for step in steps {
    match step {
      :add(pick) => {
        item = spots[Int(pick) % spots.size]
        pending.add(item)
        model.push_unique(item)
      }
      :take_from(pick) => {
        start = spots[Int(pick) % spots.size]
        least = model.filter(item => item >= start).min()
        expect pending.take_from(start) == least
        model.retain(item => item != least)
      }
      :take_from_end => expect pending.take_from(size) is none
    }

    expect pending.is_empty() == model.is_empty()
  }
}

test "a search may start just past the last item, whatever the size" {
  count = each(1, 63, 64, 4095, 4096)
  var pending = Pending.new(count)
  pending.add(u32(count - 1))
  expect pending.take_from(u32(count)) is none
  expect pending.take_from(0) == u32(count - 1)
}
