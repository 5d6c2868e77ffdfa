// A sparse hash table with Int keys and linear probing.
//
// The slots are divided into groups of 64. A group has a bitmap of the slots that are filled, and a
// packed array of just those slots' entries, in order. So a slot's entry is found by counting the
// bits below it, and an empty slot costs only its share of a 16-byte Group, which is two bits.
import ./pool { Pool }

const group_slots = 64
const group_bytes = 16

// The table doubles when three quarters of its slots are filled.
const max_entries_per_group = 48

// Enough keys to keep the memory busy, and few enough that their arrays stay in the nearest cache.
pub const prefetch_batch = 32
const entries_per_cache_line = 4

pub data Entry<V> { key: Int, value: V }

// The packed array is block number `block` of the pool whose width is the number of filled slots.
// An empty group has no array.
type Group { filled: u64 = 0, block: Size = 0 }

// pools[n - 1] has the arrays that hold n entries.
pub type Table<V: Plain + Equal> {
  groups: List<Group>,
  pools: List<Pool<Entry<V>>>,
  pub readonly size: Size,
}

type Probe = found(group: Size, at: Size) | vacant(slot: Size)

pub fn Table.new<V: Plain + Equal>() -> Table<V> { Table.with_groups<V>(1) }

fn Table.with_groups<V: Plain + Equal>(count: Size) -> Table<V> {
  Table {
    groups: List.filled(count, Group {}),
    pools: List.filled_by(group_slots, i => Pool.new<Entry<V>>(i + 1)),
    size: 0,
  }
}

// Replaces a key's value with `change(value)`, and returns that, or none if the key is missing.
pub fn Table.update(edit self, key: Int, change: fn(V) -> V) -> V? {
  :found(index, at) = @probe(key) else return none
  group = @groups[index]
  value = change(@entries(group)[at].value)
  @pools[group.size() - 1].set(group.block, at, Entry { key, value })
  value
}

// Adds the entry if its key is new. Otherwise it changes nothing, and returns the key's value.
pub fn Table.add(edit self, key: Int, value: V) -> V? {
  match @probe(key) {
    :found(index, at) => return @entries(@groups[index])[at].value
    :vacant(slot) => @fill(slot, Entry { key, value })
  }

  if @size > @groups.size * max_entries_per_group { @grow() }
  none
}

// A large table isn't in the cache, and each key needs two reads, of its group and then its array.
// This starts them for a batch of keys, so that the waits overlap. `add` copies the whole array.
pub fn Table.prefetch_for_add(self, keys: [Int]) {
  @prefetch_arrays(keys, (entries, _) => {
    for at in 0..entries.size by entries_per_cache_line { entries.prefetch(at) }
  })
}

// `get` only reads the part of the array near the key's home.
pub fn Table.prefetch_for_get(self, keys: [Int]) {
  @prefetch_arrays(keys, (entries, home) => {
    entries.prefetch(home)
    entries.prefetch(home + entries_per_cache_line - 1)
  })
}

inline fn Table.prefetch_arrays(self, keys: [Int], fetch: fn([Entry<V>], Int)) {
  for key in keys { @groups.prefetch(@home_slot(key) / group_slots) }
  for key in keys {
    slot = @home_slot(key)
    group = @groups[slot / group_slots]
    if group.filled != 0 {
      fetch(@entries(group), filled_below(group.filled, slot % group_slots))
    }
  }
}

// Calls `visit` with each key whose value passes the test, in rising order. A list of the keys
// could take half as much memory again as the table, so this sorts each page where it is, and
// merges them.
pub fn Table.drain_sorted<V: Plain + Equal, E>(
  take self,
  test: fn(V) -> Bool,
  visit: fn(Int) fails E,
) {
  var pages = List<List<Entry<V>>>()
  for each in take @pools { pages.append(each.into_pages()) }

  // Each page is sorted backward, so that its least key is the one to pop.
  var heads = Heap<(Int, Size)>()
  for i, edit page in pages {
    page.retain(entry => test(entry.value))
    page.sort_by_int(entry => ~entry.key)
    if page.pop() is some(least) { heads.push((least.key, i), has_lower_key) }
  }

  while heads.peek() is some((key, i)) {
    visit(key)
    if pages[i].pop() is some(next) {
      heads.replace_first((next.key, i), has_lower_key)
    } else {
      heads.pop(has_lower_key)
    }
  }
}

fn has_lower_key(a: (Int, Size), b: (Int, Size)) -> Bool { a.0 < b.0 }

pub fn Table.slot_count(self) -> Int { @groups.size * group_slots }

// Returns the size of the groups and of the pools' pages, including the room that's left in them.
pub fn Table.bytes_spent(self, entry_bytes: Size) -> Int {
  @groups.size * group_bytes + @pools.sum(each => each.page_count()) * pool.page_items * entry_bytes
}

inline fn Table.probe(self, key: Int) -> Probe {
  var slot = @home_slot(key)
  loop {
    index = slot / group_slots
    group = @groups[index]
    first = slot % group_slots
    run = filled_run(group.filled, first)
    if run == 0 { return :vacant(slot) }

    // Slots that are filled side by side have their entries side by side too.
    start = filled_below(group.filled, first)
    for i, entry in @entries(group)[start..start + run] {
      if entry.key == key { return :found(index, start + i) }
    }

    slot = if slot + run == @slot_count() { 0 } else { slot + run }
  }
}

// Fills a vacant slot, which moves its group's array to the next wider pool.
fn Table.fill(edit self, slot: Size, entry: Entry<V>) {
  index = slot / group_slots
  group = @groups[index]
  width = group.size()
  at = filled_below(group.filled, slot % group_slots)
  block = if width == 0 {
    @pools[0].push([], at, entry)
  } else {
    @pools.edit_two(width - 1, width, (edit narrow, edit wide) => {
      wide.push(narrow.block(group.block), at, entry)
    })
  }

  @groups[index] = Group { filled: group.filled | (u64(1) << (slot % group_slots)), block }
  @size += 1
  if width > 0 { @release(width, group.block) }
}

// Gives back a block that no group has any longer.
fn Table.release(edit self, width: pool.Width, block: Size) {
  @pools[width - 1].swap_remove(block)
  moved = @pools[width - 1].block_count
  if moved == block { return }

  // Another group's array has moved into the hole. Storing each array's owner would take memory, so
  // it's found from one of its keys, which probing put in its home group or soon after.
  var owner = @home_slot(@pools[width - 1].block(block)[0].key) / group_slots
  while @groups[owner].block != moved or @groups[owner].size() != width {
    owner = (owner + 1) % @groups.size
  }

  @groups[owner].block = block
}

// The old arrays are given back as they're copied, so the entries are never held twice.
fn Table.grow(edit self) {
  larger = Table.with_groups<V>(2 * @groups.size)
  var smaller = replace(edit self, larger)
  for index in 0..smaller.groups.size {
    group = replace(edit smaller.groups[index], Group {})
    if group.filled == 0 { continue }
    for entry in smaller.entries(group) {
      :vacant(slot) = @probe(entry.key) else panic("a key was in the table twice")
      @fill(slot, entry)
    }

    smaller.release(group.size(), group.block)
  }
}

// The group can't be empty.
inline fn Table.entries(self, group: Group) -> [Entry<V>] {
  @pools[group.size() - 1].block(group.block)
}

// The hash's top bits choose the slot, so that `grow` goes through both tables in order.
inline fn Table.home_slot(self, key: Int) -> Size { Size(hash(key).mul_high(u64(@slot_count()))) }

inline fn Group.size(self) -> Int { @filled.count_ones() }

// Returns how many slots below this one are filled, which is its position in the packed array.
inline fn filled_below(filled: u64, slot: Int) -> Int {
  require 0 <= slot < group_slots

  (filled & ((u64(1) << slot) - 1)).count_ones()
}

// Returns how many slots in a row are filled, from this one to at most the end of the group.
inline fn filled_run(filled: u64, slot: Int) -> Int {
  require 0 <= slot < group_slots

  (~(filled >> slot)).trailing_zeros()
}

// SplitMix64's finalizer. Point numbers come in runs and strides, which this scatters evenly.
inline fn hash(key: Int) -> u64 {
  var bits = u64.wrap(key)
  bits = (bits ^ (bits >> 30)) *% 0xbf58_476d_1ce4_e5b9
  bits = (bits ^ (bits >> 27)) *% 0x94d0_49bb_1331_11eb
  bits ^ (bits >> 31)
}
