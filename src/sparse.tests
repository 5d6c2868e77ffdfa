import ./helpers { key_list }

// A run of keys is long enough to make the table grow, and short runs often repeat a key.
type Step = add(key: Int, value: Int) | add_run(first: u8, count: u8, stride: u8) | bump(key: u8)

fn Table.get(edit self, key: Int) -> V? { @update(key, value => value) }

fn expect_same(edit table: Table<Int>, model: Map<Int, Int>) {
  expect table.size == model.size
  for key, value in model { expect table.get(key) == value }

  // The pages hold each entry once, and nothing else.
  stored = table.slots.into_pages().flatten().map(entry => (entry.key, entry.value))
  expect stored.sorted() == model.map((key, value) => (key, value)).sorted()
}

fn expect_drains(take table: Table<Int>, model: Map<Int, Int>) {
  keys = key_list(table.into_keys(value => value % 3 != 0))
  expect keys == model.keys().filter(key => model.get(key) is some(v) and v % 3 != 0).sorted()
}

fn add_to_both(edit table: Table<Int>, edit model: Map<Int, Int>, key: Int, value: Int) {
  expect table.add(key, value) == model.get(key)
  if not model.has(key) { model[key] = value }
}

test "the table agrees with a Map that keeps each key's first value" (steps: List<Step>) {
  var table = Table.new<Int>(), model = Map<Int, Int>()
  for step in steps {
    match step {
      :add(key, value) => add_to_both(edit table, edit model, key, value)
      :add_run(first, count, stride) => for i in 0..Int(count) {
        add_to_both(edit table, edit model, first + i * stride, i)
      }
      :bump(key) => {
        expect table.get(key) == model.get(key)
        _ = table.update(key, value => value +% 1)
        if edit model.get(key) is some(value) { value = value +% 1 }
      }
    }
  }

  expect_same(edit table, model)
  expect_drains(table, model)
}

test "keys that all want the last slots fill whole groups, and wrap around to the first" {
  var table = Table.new<Int>(), model = Map<Int, Int>()
  for key in 0..60_000 {
    if home_slot(table.slots.seed, key, 128) == 127 {
      add_to_both(edit table, edit model, key, -key)
    }
  }

  expect table.slots.group_entries(0).size == 64 and table.slots.group_entries(1).size == 64
  expect_same(edit table, model)
  for key in 0..10_000 { expect table.get(key) == model.get(key) }
}

test "no key is set aside to mark an empty slot" {
  key = each(0, -1, Int.min_value(), Int.max_value())
  var table = Table.new<Int>()
  expect table.get(key) is none
  expect table.add(key, 7) is none
  expect table.get(key) == 7
}

test "a table of many pages loses nothing, and spends little beyond its entries" {
  var table = Table.new<Int>(), model = Map<Int, Int>()
  for i in 0..100_000 { add_to_both(edit table, edit model, i << 32, i) }
  expect_same(edit table, model)
  expect table.slot_count() == 1 << 18
  expect 16 * table.size + table.slot_count() / 4 <= table.bytes_spent(16) <= 26 * table.size
  expect_drains(table, model)
}

// Any few that are side by side here are as close to colliding as the keys can be.
fn Table.keys_by_slot(self) -> List<Int> {
  List
    .filled_by(@slots.group_count(), i => @slots.group_entries(i).map(entry => entry.key))
    .flatten()
}

// A search can take a step for each slot in a run.
fn Table.longest_run(self) -> Int {
  var longest = 0, run = 0
  for slot in 0..@slot_count() {
    run = if @slots.run_from(slot).is_empty() { 0 } else { run + 1 }
    longest = max(longest, run)
  }

  longest
}

// Whoever makes a map can run the program too, and see where it puts any numbers that they like.
test "keys that crowd one table don't crowd the next" (
  first: Int,
  stride: u32,
  shift: u8,
  at: u16,
) {
  var studied = Table.new<Int>(), table = Table.new<Int>()
  step = (2 * Int(stride) + 1) <<% (Int(shift) % 52)
  for i in 0..4096 { _ = studied.add(first +% i *% step, 0) }
  for key in studied.keys_by_slot()[Int(at) % 3072..][..1024] { _ = table.add(key, 0) }

  // Half of the slots are filled, so a run this long comes by chance less than once in 10^15 tries.
  expect table.size == 1024 and table.longest_run() < 256
}
