// A sparse hash table with Int keys and linear probing. An empty slot costs two bits.
import ./slots { Entry, Slots, home_slot }

// The table doubles when three quarters of its slots are filled.
const max_entries_per_group = 48

// Enough keys to keep the memory busy, and few enough that their arrays stay in the nearest cache.
pub const prefetch_batch = 32
const entries_per_cache_line = 4

pub type Table<V: Plain + Equal> { slots: Slots<V>, pub readonly size: Size }

type Probe<V> = found(slot: Size, value: V) | vacant(slot: Size)

pub fn Table.new<V: Plain + Equal>() -> Table<V> { Table.with_groups<V>(1) }

fn Table.with_groups<V: Plain + Equal>(count: Size) -> Table<V> {
  Table { slots: Slots.new<V>(count), size: 0 }
}

// Replaces a key's value with `change(value)`, and returns that, or none if the key is missing.
pub fn Table.update(edit self, key: Int, change: fn(V) -> V) -> V? {
  :found(slot, kept) = @probe(key) else return none
  value = change(kept)
  @slots.set(slot, Entry { key, value })
  value
}

// Adds the entry if its key is new. Otherwise it changes nothing, and returns the key's value.
pub fn Table.add(edit self, key: Int, value: V) -> V? {
  match @probe(key) {
    :found(_, kept) => return kept
    :vacant(slot) => @fill(slot, Entry { key, value })
  }

  if @size > @slots.group_count() * max_entries_per_group { @grow() }
  none
}

// A large table isn't in the cache, and each key needs two reads, of its group and then its array.
// This starts them for a batch of keys, so that the waits overlap. `add` copies the whole array.
pub fn Table.prefetch_for_add(self, keys: [Int]) {
  @slots.prefetch(keys, (entries, _) => {
    for at in 0..entries.size by entries_per_cache_line { entries.prefetch(at) }
  })
}

// `get` only reads the part of the array near the key's home.
pub fn Table.prefetch_for_get(self, keys: [Int]) {
  @slots.prefetch(keys, (entries, home) => {
    entries.prefetch(home)
    entries.prefetch(home + entries_per_cache_line - 1)
  })
}

// Calls `visit` with each key whose value passes the test, in rising order. A list of the keys
// could take half as much memory again as the table, so this sorts each page where it is, and
// merges them.
pub fn Table.drain_sorted<V: Plain + Equal, E>(
  take self,
  test: fn(V) -> Bool,
  visit: fn(Int) fails E,
) {
  var pages = (take @slots).into_pages()

  // Each page is sorted backward, so that its least key is the one to pop.
  var heads = Heap<(Int, Size)>()
  for i, edit page in pages {
    page.retain(entry => test(entry.value))
    page.sort_by_int(entry => ~entry.key)
    if page.pop() is some(least) { heads.push((least.key, i), has_lower_key) }
  }

  while heads.peek() is some((key, i)) {
    visit(key)
    if pages[i].pop() is some(next) {
      heads.replace_first((next.key, i), has_lower_key)
    } else {
      heads.pop(has_lower_key)
    }
  }
}

fn has_lower_key(a: (Int, Size), b: (Int, Size)) -> Bool { a.0 < b.0 }

pub fn Table.slot_count(self) -> Int { @slots.count() }

pub fn Table.bytes_spent(self, entry_bytes: Size) -> Int { @slots.bytes_spent(entry_bytes) }

inline fn Table.probe(self, key: Int) -> Probe<V> {
  var slot = home_slot(key, @slot_count())
  loop {
    run = @slots.run_from(slot)
    if run.is_empty() { return :vacant(slot) }
    for i, entry in run {
      if entry.key == key { return :found(slot + i, entry.value) }
    }

    slot = if slot + run.size == @slot_count() { 0 } else { slot + run.size }
  }
}

fn Table.fill(edit self, slot: Size, entry: Entry<V>) {
  @slots.fill(slot, entry)
  @size += 1
}

// The old arrays are given back as they're copied, so the entries are never held twice.
fn Table.grow(edit self) {
  larger = Table.with_groups<V>(2 * @slots.group_count())
  var smaller = replace(edit self, larger).slots
  for index in 0..smaller.group_count() {
    for entry in smaller.group_entries(index) {
      :vacant(slot) = @probe(entry.key) else panic("a key was in the table twice")
      @fill(slot, entry)
    }

    smaller.clear_group(index)
  }
}
