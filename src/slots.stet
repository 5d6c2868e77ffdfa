// The slots of a hash table, each of which is empty or holds an entry.
//
// The slots are divided into groups of 64. A group has a bitmap of the slots that are filled, and a
// packed array of just those slots' entries, in order. So a slot's entry is found by counting the
// bits below it, and an empty slot costs only its share of a 16-byte Group, which is two bits.
import siphash
import ./pool { Pool }

part proofs/slots

pub const group_slots = 64
const group_bytes = 16

pub data Entry<V> { key: Int, value: V }

// It decides which keys collide. Someone who knew it could pick numbers that all do, and then each
// search would pass all of them.
pub type Seed { bytes: [u8; 16] }

// The packed array is block number `block` of the pool whose width is the number of filled slots.
// An empty group has no array.
type Group { filled: u64 = 0, block: Size = 0 }

// pools[n - 1] has the arrays that hold n entries. `cells` is the plain list that the slots stand
// for, with an item for each.
pub type Slots<V: Plain + Equal> {
  pub readonly seed: Seed,
  groups: List<Group>,
  pools: List<Pool<Entry<V>>>,
  pub readonly cells: ProofOnly<List<Entry<V>?>>,
}
  claim @cells.size == @groups.size * group_slots and @pools.size == group_slots
  claim every i, each in @pools { each.width == i + 1 }
  // Each group has the bitmap and the packed array of its own cells.
  claim every i, group in @groups { is_bitmap_of(group.filled, cells_of(@cells, i)) }
  claim every i, group in @groups { has_array(@pools, group, packed(cells_of(@cells, i))) }
  claim share_no_block(@groups)
  // No copy of an entry is left behind when its array moves.
  claim every entry: Entry<V> { copies(@pools, entry) == @cells.count_of(some(entry)) }
  claim stored_count(@pools) == filled_count(@cells)

pub fn Seed.random() -> Seed {
  var bytes = [u8(0); 16]
  bytes.copy_from(Random.bytes(16))
  Seed { bytes }
}

pub fn Slots.new<V: Plain + Equal>(group_count: Size, seed: Seed) -> Slots<V> {
  claim result.cells.size == group_count * group_slots
  claim every cell in result.cells { cell is none }

  spec cells = no_entries<V>(group_count * group_slots)
  prove every i in 0..group_count {
    is_bitmap_of(0, cells_of(cells, i)) and packed(cells_of(cells, i)) == []
  } by {
    empty_group(cells_of(cells, i))
  }

  Slots {
    seed,
    groups: List.filled(group_count, Group {}),
    pools: List.filled_by(group_slots, i => Pool.new<Entry<V>>(i + 1)),
    cells: proof_only(cells),
  }
}

pub inline fn Slots.group_count(self) -> Size { @groups.size }

pub inline fn Slots.count(self) -> Int { @groups.size * group_slots }

// The slot where the search for a key starts. The hash's top bits choose it, so that a table that
// grows goes through both its old slots and its new ones in order.
pub inline fn home_slot(seed: Seed, key: Int, slot_count: Int) -> Size {
  claim result == home(seed, key, slot_count) and (result < slot_count or slot_count == 0)

  Size(hash(seed, key).mul_high(u64(slot_count)))
}

pub spec fn home(seed: Seed, key: Int, slot_count: Int) -> Int {
  opaque
  Int(hash(seed, key)) * slot_count / (1 << 64)
}

// Returns the entries of the slots that are filled in a row, from this one to at most the end of
// its group. Slots that are filled side by side have their entries side by side too.
pub inline fn Slots.run_from(self, slot: Size) -> [Entry<V>] {
  claim result.is_empty() == (@cells[slot] is none)
  claim slot + result.size <= @cells.size
  claim every i in slot..slot + result.size { @cells[i] == result[i - slot] }

  filled = @groups[slot / group_slots].filled
  run = filled_run(filled, slot % group_slots)
  spec cells = cells_of(@cells, slot / group_slots)
  proof run_in_array(filled, cells, slot % group_slots, run)
  if run == 0 { return [] }
  start = filled_below(filled, slot % group_slots)
  @group_entries(slot / group_slots)[start..start + run]
}

pub inline fn Slots.group_entries(self, index: Size) -> [Entry<V>] {
  claim result == packed(cells_of(@cells, index))

  group = @groups[index]
  if group.filled == 0 { return [] }
  @pools[group.size() - 1].block(group.block)
}

// Replaces the entry in a filled slot.
pub inline fn Slots.set(edit self, slot: Size, entry: Entry<V>) {
  proved require slot < @cells.size and @cells[slot] is not none
  claim @cells == (old @cells).with_item_at(slot, some(entry))

  group = @groups[slot / group_slots]
  at = filled_below(group.filled, slot % group_slots)
  @pools[group.size() - 1].set(group.block, at, entry)
  proof bits_find_entry(group.filled, cells_of(@cells, slot / group_slots), slot % group_slots)
  prove (old @pools)[group.size() - 1].blocks[group.block][at] == @cells[slot]
  prove every other: Entry<V> {
    copies(@pools, other)
      == copies(old @pools, other) + Int(other == entry) - Int(@cells[slot] == other)
  }

  proof write_to_array(
    group.filled,
    cells_of(@cells, slot / group_slots),
    slot % group_slots,
    entry,
  )
  proof write_to_group(@cells, slot, entry)
  @cells = proof_only(@cells.with_item_at(slot, some(entry)))
}

// Fills an empty slot, which moves its group's array to the next wider pool.
pub fn Slots.fill(edit self, slot: Size, entry: Entry<V>) {
  proved require slot < @cells.size and @cells[slot] is none
  claim @cells == (old @cells).with_item_at(slot, some(entry))

  index = slot / group_slots
  group = @groups[index]
  width = group.size()
  at = filled_below(group.filled, slot % group_slots)
  proof write_to_array(group.filled, cells_of(@cells, index), slot % group_slots, entry)
  proof write_to_group(@cells, slot, entry)
  block = if width == 0 {
    @pools[0].push([], at, entry)
  } else {
    @pools.edit_two(width - 1, width, (edit narrow, edit wide) => {
      wide.push(narrow.block(group.block), at, entry)
    })
  }

  // For now, both pools have the group's old entries.
  spec array = packed(cells_of(@cells, index))
  prove stored_count(@pools) == stored_count(old @pools) + width + 1
  prove every other: Entry<V> {
    copies(@pools, other) == copies(old @pools, other) + array.count_of(other) + Int(other == entry)
  }

  @groups[index] = Group { filled: with_slot(group.filled, slot % group_slots), block }
  @cells = proof_only(@cells.with_item_at(slot, some(entry)))
  prove filled_count(@cells) == filled_count(old @cells) + 1
  prove every i, each in @groups { has_array(@pools, each, packed(cells_of(@cells, i))) }
  if width == 0 { return }

  spec with_both = @pools
  prove @pools[width - 1].blocks[group.block] == array
  release(@seed, edit @groups, edit @pools[width - 1], group.block)
  prove stored_count(@pools) == stored_count(with_both) - width
  prove every other: Entry<V> {
    copies(@pools, other) == copies(with_both, other) - array.count_of(other)
  }

  prove every other: Entry<V> {
    copies(@pools, other) == copies(old @pools, other) + Int(other == entry)
  }
}

// Empties a group's slots, and gives back its array.
pub fn Slots.clear_group(edit self, index: Size) {
  claim @cells.size == old @cells.size
  claim every cell in cells_of(@cells, index) { cell is none }
  claim every i in 0..@cells.size / group_slots {
    i == index or cells_of(@cells, i) == cells_of(old @cells, i)
  }

  group = replace(edit @groups[index], Group {})
  prove every other in @groups { not other.owns(group.size(), group.block) }
  spec cleared = cells_of(@cells, index)
  proof size_after_clearing(@cells, index)
  @cells = proof_only(without_group(@cells, index))
  prove every i in 0..@groups.size { i == index or cells_of(@cells, i) == cells_of(old @cells, i) }
  proof empty_group(cells_of(@cells, index))
  prove every entry: Entry<V> {
    @cells.count_of(some(entry))
      == (old @cells).count_of(some(entry)) - packed(cleared).count_of(entry)
  } by {
    count_after_clearing(old @cells, index, entry)
  }

  if group.filled != 0 {
    release(@seed, edit @groups, edit @pools[group.size() - 1], group.block)
  }
}

// Starts the reads of each key's group, and then calls `fetch` with each one's array and the
// position of its home there.
pub inline fn Slots.prefetch(self, keys: [Int], fetch: fn([Entry<V>], Int)) {
  for key in keys {
    @groups.prefetch(home_slot(@seed, key, @count()) / group_slots)
  }

  for key in keys {
    slot = home_slot(@seed, key, @count())
    index = slot / group_slots
    fetch(@group_entries(index), filled_below(@groups[index].filled, slot % group_slots))
  }
}

// Every entry is in one of the pages, and they hold nothing else.
pub fn Slots.into_pages(take self) -> List<List<Entry<V>>> {
  claim every entry: Entry<V> {
    result.sum(page => page.count_of(entry)) == @cells.count_of(some(entry))
  }

  spec pools = @pools
  var pages = List<List<Entry<V>>>()
  for i, arrays in take @pools {
    invariant every entry: Entry<V> {
      pages.sum(page => page.count_of(entry)) == copies(pools[..i], entry)
    }

    pages.append(arrays.into_pages())
  }

  pages
}

// Returns the size of the groups and of the pools' pages, including the room that's left in them.
pub fn Slots.bytes_spent(self, entry_bytes: Size) -> Int {
  @groups.size * group_bytes + @page_count() * pool.page_items * entry_bytes
}

fn Slots.page_count(self) -> Int {
  // Each pool has at most one page that isn't full.
  claim (result - group_slots) * pool.least_in_full_page
    <= filled_count(@cells)
    <= result * pool.page_items

  var pages = 0
  for i, arrays in @pools {
    invariant (pages - i) * pool.least_in_full_page
      <= stored_count(@pools[..i])
      <= pages * pool.page_items

    pages += arrays.page_count()
  }

  pages
}

pub spec fn cells_of<V: Plain + Equal>(cells: [Entry<V>?], group: Int) -> [Entry<V>?] {
  require 0 <= group < cells.size / group_slots

  cells[group * group_slots..(group + 1) * group_slots]
}

pub spec fn filled_count<V: Plain + Equal>(cells: [Entry<V>?]) -> Int {
  cells.count(cell => cell is not none)
}

// The entries of the filled slots, in order.
pub spec fn packed<V: Plain + Equal>(cells: [Entry<V>?]) -> [Entry<V>] {
  opaque
  cells.filter_map(cell => cell)
}

// Gives back a block that no group has any longer.
fn release<V: Plain + Equal>(
  seed: Seed,
  edit groups: List<Group>,
  edit arrays: Pool<Entry<V>>,
  block: Size,
) {
  proved require share_no_block(groups)
  proved require every group in groups { not group.owns(arrays.width, block) }
  proved require every group in groups {
    group.size() != arrays.width or group.block < arrays.block_count
  }

  // Every group still has the array that it had.
  claim groups.size == old groups.size and share_no_block(groups)
  claim arrays.width == old arrays.width
    and arrays.item_count() == (old arrays).item_count() - arrays.width
  claim every entry: Entry<V> {
    arrays.count_of(entry)
      == (old arrays).count_of(entry) - (old arrays.blocks)[block].count_of(entry)
  }

  claim every i, group in groups {
    spec was = (old groups)[i]
    if was.size() == arrays.width {
      group.filled == was.filled
        and group.block < arrays.block_count
        and arrays.blocks[group.block] == (old arrays.blocks)[was.block]
    } else {
      group == was
    }
  }

  arrays.swap_remove(block)
  moved = arrays.block_count
  if moved == block { return }

  // Another group's array has moved into the hole. Storing each array's owner would take memory, so
  // it's found from one of its keys, which probing put in its home group or soon after.
  var owner = home_slot(seed, arrays.block(block)[0].key, groups.size * group_slots) / group_slots
  while groups[owner].block != moved or groups[owner].size() != arrays.width {
    owner = (owner + 1) % groups.size
  }

  groups[owner].block = block
}

inline fn Group.size(self) -> Int { @filled.count_ones() }

inline fn with_slot(filled: u64, slot: Int) -> u64 {
  require 0 <= slot < group_slots
  claim every bit in 0..group_slots {
    has_bit(result, bit) == (has_bit(filled, bit) or bit == slot)
  }

  filled | (u64(1) << slot)
}

// Returns how many slots below this one are filled, which is its position in the packed array.
inline fn filled_below(filled: u64, slot: Int) -> Int {
  require 0 <= slot < group_slots
  claim result == bits_below(filled, slot)

  (filled & ((u64(1) << slot) - 1)).count_ones()
}

// Returns how many slots in a row are filled, from this one to at most the end of the group.
inline fn filled_run(filled: u64, slot: Int) -> Int {
  require 0 <= slot < group_slots
  claim 0 <= result <= group_slots - slot and not has_bit(filled, slot + result)
  claim every bit in 0..64 {
    if slot <= bit < slot + result { has_bit(filled, bit) }
  }

  (~(filled >> slot)).trailing_zeros()
}

fn hash(seed: Seed, key: Int) -> u64 { siphash.siphash13(seed.bytes, u64.wrap(key), []) }
