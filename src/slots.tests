import sim
import splitmix
import ./helpers { item_bytes }

// There are four groups. The keys have nothing to do with their slots, so the search for a moved
// array's owner starts anywhere.
type Step = write(first: u8, count: u8, stride: u8) | clear(slot: u8)

test "the slots hold the same entries as a plain list" (steps: List<Step>) {
  var slots = Slots.new<Int>(4, Seed.random()), model = List<Entry<Int>?>(), next = 0
  model.grow_to(256, none)
  for step in steps {
    match step {
      :write(first, count, stride) => for i in 0..Int(count) {
        (slot, entry) = ((first + i * stride) % 256, Entry { key: next, value: -next })
        if model[slot] is none { slots.fill(slot, entry) } else { slots.set(slot, entry) }
        model[slot] = entry
        next += 1
      }
      :clear(slot) => {
        index = Int(slot) / 64
        slots.clear_group(index)
        model[64 * index..64 * (index + 1)].fill(none)
      }
    }
  }

  for slot, entry in model { expect slots.run_from(slot).first() == entry }

  // The pools hold the groups' arrays, and nothing else.
  for i, each in slots.pools {
    blocks = slots.groups.filter(group => group.size() == i + 1).map(group => group.block)
    expect blocks.sorted() == List.filled_by(each.block_count, block => block)
  }
}

test "an empty slot costs two bits" {
  expect item_bytes(Group {}) == group_bytes
  slots = Slots.new<Int>(1024, Seed.random())
  expect slots.bytes_spent(16) * 8 == 2 * slots.count()
}

test "the bit tricks agree with counting one slot at a time" (noise: u64, holes: u64) {
  for filled in [noise, ~holes, noise | splitmix.mix(holes)] {
    slots = List.filled_by(64, slot => (filled >> slot) & 1 == 1)
    for slot in 0..64 {
      expect filled_below(filled, slot) == slots[..slot].count(is_filled => is_filled)
      expect filled_run(filled, slot) == (slots[slot..].find(false) else (64 - slot))
    }
  }
}

test "empty slots ask the heap for the bytes that they report, and 4 KB for the pools" {
  group_count = each(1, 1000, 65_536)
  seed = Seed.random()
  var reported = 0
  asked =
    sim.bytes_allocated(() => { reported = Slots.new<Int>(group_count, seed).bytes_spent(16) })
  expect reported <= asked <= reported + 4096
}
