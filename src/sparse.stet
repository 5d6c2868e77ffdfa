// A sparse hash table with Int keys and linear probing. An empty slot costs two bits.
import ./merge { SortedKeys }
import ./slots { Entry, Seed, Slots, cells_of, group_slots, home_slot }

// The table doubles when three quarters of its slots are filled.
const max_entries_per_group = 48

// Enough keys to keep the memory busy, and few enough that their arrays stay in the nearest cache.
pub const prefetch_batch = 32
const entries_per_cache_line = 4

// `contents` is the plain map that the table stands for.
pub type Table<V: Plain + Equal> {
  slots: Slots<V>,
  pub readonly size: Size,
  pub readonly contents: ProofOnly<SpecMap<Int, V>>,
  slot_of: ProofOnly<SpecMap<Int, Int>>,
}
  claim @slots.cells.size > 0 and @size == @contents.size()
  claim @size == slots.filled_count(@slots.cells)
  // Each key is in one slot, with its value, and the slots hold nothing else.
  claim every key: Int {
    if @contents.has(key) {
      @slot_of.get(key) is some(slot)
        and 0 <= slot < @slots.cells.size
        and @slots.cells[slot]?.key == key
    }
  }
  claim every slot, cell in @slots.cells {
    if cell is some(entry) {
      @contents.get(entry.key) == entry.value and @slot_of.get(entry.key) == slot
    }
  }
  // A search meets no empty slot on its way to a key.
  claim has_no_gaps(@slots.seed, @slots.cells)

spec fn has_no_gaps<V: Plain + Equal>(seed: Seed, cells: [Entry<V>?]) -> Bool {
  every slot, cell in cells {
    every other, passed in cells {
      if cell is some(entry) and is_between(slots.home(seed, entry.key, cells.size), other, slot) {
        passed is not none
      }
    }
  }
}

// Whether a search that starts at `from`, and may wrap around, passes `slot` before it gets to
// `to`.
spec fn is_between(from: Int, slot: Int, to: Int) -> Bool {
  if from <= to { from <= slot < to } else { from <= slot or slot < to }
}

type Probe<V> = found(slot: Size, value: V) | vacant(slot: Size)

// At most three quarters of the slots are filled, and once it has grown, over three eighths are.
pub spec fn Table.is_well_sized(self) -> Bool {
  4 * @size <= 3 * @slots.cells.size
    and (@slots.cells.size == 64 or 8 * @size > 3 * @slots.cells.size)
}

pub fn Table.new<V: Plain + Equal>() -> Table<V> {
  claim result.contents.is_empty() and result.is_well_sized()

  Table.with_groups<V>(1, Seed.random())
}

fn Table.with_groups<V: Plain + Equal>(count: Size, seed: Seed) -> Table<V> {
  require count > 0
  claim result.contents.is_empty() and result.slots.cells.size == count * group_slots

  Table {
    slots: Slots.new<V>(count, seed),
    size: 0,
    contents: proof_only(SpecMap()),
    slot_of: proof_only(SpecMap()),
  }
}

// Replaces a key's value with `change(value)`, and returns that, or none if the key is missing.
pub fn Table.update(edit self, key: Int, change: fn(V) -> V) -> V? {
  claim if (old @contents).get(key) is some(was) { result == change(was) } else { result is none }
  claim @contents.get(key) == result
    and @size == old @size
    and @slots.cells.size == old @slots.cells.size
  claim every other: Int {
    other == key or @contents.get(other) == (old @contents).get(other)
  }

  :found(slot, kept) = @probe(key) else return none
  value = change(kept)
  @slots.set(slot, Entry { key, value })
  @contents = proof_only(@contents.with_entry(key, value))
  value
}

// Adds the entry if its key is new. Otherwise it changes nothing, and returns the key's value.
pub fn Table.add(edit self, key: Int, value: V) -> V? {
  claim result == (old @contents).get(key)
  claim @contents.get(key) == (result else value)
  claim @size == old @size + Int(result is none)
  claim if (old self).is_well_sized() { @is_well_sized() }
  claim every other: Int {
    other == key or @contents.get(other) == (old @contents).get(other)
  }

  match @probe(key) {
    :found(_, kept) => return kept
    :vacant(slot) => @fill(slot, Entry { key, value })
  }

  if @size > @slots.group_count() * max_entries_per_group { @grow() }
  none
}

// A large table isn't in the cache, and each key needs two reads, of its group and then its array.
// This starts them for a batch of keys, so that the waits overlap. `add` copies the whole array.
pub fn Table.prefetch_for_add(self, keys: [Int]) {
  @slots.prefetch(keys, (entries, _) => {
    for at in 0..entries.size by entries_per_cache_line { entries.prefetch(at) }
  })
}

// `update` only reads the part of the array near the key's home.
pub fn Table.prefetch_for_update(self, keys: [Int]) {
  @slots.prefetch(keys, (entries, home) => {
    entries.prefetch(home)
    entries.prefetch(home + entries_per_cache_line - 1)
  })
}

// Returns each key whose value passes the test, once.
pub fn Table.into_keys(take self, test: fn(V) -> Bool) -> SortedKeys<V> {
  claim every key: Int {
    result.count_of(key) == Int(@contents.get(key) is some(value) and test(value))
  }

  spec contents = @contents
  pages = @into_pages()
  prove every key: Int {
    pages.sum(page => page.count(entry => entry.key == key and test(entry.value)))
      == Int(contents.get(key) is some(value) and test(value))
  } by {
    if contents.get(key) is some(value) and test(value) {
      prove every page in pages {
        page.count(entry => entry.key == key and test(entry.value))
          == page.count_of(Entry { key, value })
      }
    } else {
      prove every page in pages {
        page.count(entry => entry.key == key and test(entry.value)) == 0
      }
    }
  }

  SortedKeys.new(pages, test)
}

fn Table.into_pages(take self) -> List<List<Entry<V>>> {
  claim every entry: Entry<V> {
    result.sum(page => page.count_of(entry)) == Int(@contents.get(entry.key) == entry.value)
  }

  claim every page in result {
    every entry in page { @contents.get(entry.key) == entry.value }
  }

  (take @slots).into_pages()
}

pub fn Table.slot_count(self) -> Int { @slots.count() }

pub fn Table.bytes_spent(self, entry_bytes: Size) -> Int { @slots.bytes_spent(entry_bytes) }

inline fn Table.probe(self, key: Int) -> Probe<V> {
  claim match result {
    :found(slot, value) => @contents.get(key) == value and @slot_of.get(key) == slot
    :vacant(slot) => @is_place_for(key, slot)
  }

  var slot = home_slot(@slots.seed, key, @slot_count())
  loop {
    invariant every other, passed in @slots.cells {
      if is_between(slots.home(@slots.seed, key, @slots.cells.size), other, slot) {
        passed is some(entry) and entry.key != key
      }
    }

    run = @slots.run_from(slot)
    if run.is_empty() { return :vacant(slot) }
    for i, entry in run {
      invariant every j in 0..i { run[j].key != key }

      if entry.key == key { return :found(slot + i, entry.value) }
    }

    slot = if slot + run.size == @slot_count() { 0 } else { slot + run.size }
  }
}

// The key is new, and this is the first empty slot that a search for it meets.
spec fn Table.is_place_for(self, key: Int, slot: Int) -> Bool {
  not @contents.has(key)
    and 0 <= slot < @slots.cells.size
    and @slots.cells[slot] is none
    and every other, passed in @slots.cells {
      if is_between(slots.home(@slots.seed, key, @slots.cells.size), other, slot) {
        passed is not none
      }
    }
}

fn Table.fill(edit self, slot: Size, entry: Entry<V>) {
  proved require @is_place_for(entry.key, slot)
  claim identical(@contents, (old @contents).with_entry(entry.key, entry.value))
  claim @slots.cells.size == old @slots.cells.size

  @slots.fill(slot, entry)
  @size += 1
  @contents = proof_only(@contents.with_entry(entry.key, entry.value))
  @slot_of = proof_only(@slot_of.with_entry(entry.key, slot))
}

// The old arrays are given back as they're copied, so the entries are never held twice.
fn Table.grow(edit self) {
  claim every key: Int { @contents.get(key) == (old @contents).get(key) }
  claim @size == old @size and @slots.cells.size == 2 * old @slots.cells.size

  spec was = self
  larger = Table.with_groups<V>(2 * @slots.group_count(), @slots.seed)
  var smaller = replace(edit self, larger).slots
  for index in 0..smaller.group_count() {
    // The groups that have been copied hold nothing any longer.
    invariant smaller.cells.size == was.slots.cells.size and every i in 0..index {
      every cell in cells_of(smaller.cells, i) { cell is none }
    }

    invariant @slots.cells.size == 2 * was.slots.cells.size
    invariant every i in index..smaller.group_count() {
      cells_of(smaller.cells, i) == cells_of(was.slots.cells, i)
    }

    invariant every key: Int {
      not @contents.has(key) or @contents.get(key) == was.contents.get(key)
    }

    invariant every slot in 0..index * group_slots {
      if was.slots.cells[slot] is some(entry) { @contents.has(entry.key) }
    }

    proof slots.packed_has_entries(cells_of(was.slots.cells, index))
    @add_new(smaller.group_entries(index))
    smaller.clear_group(index)
  }

  prove @contents == was.contents
}

inline fn Table.add_new(edit self, entries: [Entry<V>]) {
  claim @slots.cells.size == old @slots.cells.size
  claim every entry in entries { @contents.has(entry.key) }
  claim every key: Int {
    @contents.get(key) == (old @contents).get(key)
      or any entry in entries { entry.key == key and @contents.get(key) == entry.value }
  }

  for entry in entries {
    :vacant(slot) = @probe(entry.key) else panic("a key was in the table twice")
    @fill(slot, entry)
  }
}
