// The slots of a hash table, each of which is empty or holds an entry.
//
// The slots are divided into groups of 64. A group has a bitmap of the slots that are filled, and a
// packed array of just those slots' entries, in order. So a slot's entry is found by counting the
// bits below it, and an empty slot costs only its share of a 16-byte Group, which is two bits.
import ./pool { Pool }

pub const group_slots = 64
const group_bytes = 16

pub data Entry<V> { key: Int, value: V }

// The packed array is block number `block` of the pool whose width is the number of filled slots.
// An empty group has no array.
type Group { filled: u64 = 0, block: Size = 0 }

// pools[n - 1] has the arrays that hold n entries.
pub type Slots<V: Plain + Equal> { groups: List<Group>, pools: List<Pool<Entry<V>>> }

pub fn Slots.new<V: Plain + Equal>(group_count: Size) -> Slots<V> {
  Slots {
    groups: List.filled(group_count, Group {}),
    pools: List.filled_by(group_slots, i => Pool.new<Entry<V>>(i + 1)),
  }
}

pub inline fn Slots.group_count(self) -> Size { @groups.size }

pub inline fn Slots.count(self) -> Int { @groups.size * group_slots }

// The slot where the search for a key starts. The hash's top bits choose it, so that a table that
// grows goes through both its old slots and its new ones in order.
pub inline fn home_slot(key: Int, slot_count: Int) -> Size {
  Size(hash(key).mul_high(u64(slot_count)))
}

// Returns the entries of the slots that are filled in a row, from this one to at most the end of
// its group. Slots that are filled side by side have their entries side by side too.
pub inline fn Slots.run_from(self, slot: Size) -> [Entry<V>] {
  filled = @groups[slot / group_slots].filled
  run = filled_run(filled, slot % group_slots)
  if run == 0 { return [] }
  start = filled_below(filled, slot % group_slots)
  @group_entries(slot / group_slots)[start..start + run]
}

pub inline fn Slots.group_entries(self, index: Size) -> [Entry<V>] {
  group = @groups[index]
  if group.filled == 0 { return [] }
  @pools[group.size() - 1].block(group.block)
}

// Replaces the entry in a filled slot.
pub inline fn Slots.set(edit self, slot: Size, entry: Entry<V>) {
  group = @groups[slot / group_slots]
  at = filled_below(group.filled, slot % group_slots)
  @pools[group.size() - 1].set(group.block, at, entry)
}

// Fills an empty slot, which moves its group's array to the next wider pool.
pub fn Slots.fill(edit self, slot: Size, entry: Entry<V>) {
  index = slot / group_slots
  group = @groups[index]
  width = group.size()
  at = filled_below(group.filled, slot % group_slots)
  block = if width == 0 {
    @pools[0].push([], at, entry)
  } else {
    @pools.edit_two(width - 1, width, (edit narrow, edit wide) => {
      wide.push(narrow.block(group.block), at, entry)
    })
  }

  @groups[index] = Group { filled: group.filled | (u64(1) << (slot % group_slots)), block }
  if width > 0 { release(edit @groups, edit @pools[width - 1], group.block) }
}

// Empties a group's slots, and gives back its array.
pub fn Slots.clear_group(edit self, index: Size) {
  group = replace(edit @groups[index], Group {})
  if group.filled != 0 {
    release(edit @groups, edit @pools[group.size() - 1], group.block)
  }
}

// Starts the reads of each key's group, and then calls `fetch` with each one's array and the
// position of its home there.
pub inline fn Slots.prefetch(self, keys: [Int], fetch: fn([Entry<V>], Int)) {
  for key in keys { @groups.prefetch(home_slot(key, @count()) / group_slots) }
  for key in keys {
    slot = home_slot(key, @count())
    index = slot / group_slots
    fetch(@group_entries(index), filled_below(@groups[index].filled, slot % group_slots))
  }
}

// Every entry is in one of the pages, and they hold nothing else.
pub fn Slots.into_pages(take self) -> List<List<Entry<V>>> {
  var pages = List<List<Entry<V>>>()
  for each in take @pools { pages.append(each.into_pages()) }
  pages
}

// Returns the size of the groups and of the pools' pages, including the room that's left in them.
pub fn Slots.bytes_spent(self, entry_bytes: Size) -> Int {
  @groups.size * group_bytes + @pools.sum(each => each.page_count()) * pool.page_items * entry_bytes
}

// Gives back a block that no group has any longer.
fn release<V: Plain + Equal>(edit groups: List<Group>, edit arrays: Pool<Entry<V>>, block: Size) {
  arrays.swap_remove(block)
  moved = arrays.block_count
  if moved == block { return }

  // Another group's array has moved into the hole. Storing each array's owner would take memory, so
  // it's found from one of its keys, which probing put in its home group or soon after.
  var owner = home_slot(arrays.block(block)[0].key, groups.size * group_slots) / group_slots
  while groups[owner].block != moved or groups[owner].size() != arrays.width {
    owner = (owner + 1) % groups.size
  }

  groups[owner].block = block
}

inline fn Group.size(self) -> Int { @filled.count_ones() }

// Returns how many slots below this one are filled, which is its position in the packed array.
inline fn filled_below(filled: u64, slot: Int) -> Int {
  require 0 <= slot < group_slots

  (filled & ((u64(1) << slot) - 1)).count_ones()
}

// Returns how many slots in a row are filled, from this one to at most the end of the group.
inline fn filled_run(filled: u64, slot: Int) -> Int {
  require 0 <= slot < group_slots

  (~(filled >> slot)).trailing_zeros()
}

// SplitMix64's finalizer. Point numbers come in runs and strides, which this scatters evenly.
inline fn hash(key: Int) -> u64 {
  var bits = u64.wrap(key)
  bits = (bits ^ (bits >> 30)) *% 0xbf58_476d_1ce4_e5b9
  bits = (bits ^ (bits >> 27)) *% 0x94d0_49bb_1331_11eb
  bits ^ (bits >> 31)
}
