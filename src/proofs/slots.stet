// Terms and lemmas about bitmaps and packed arrays.
part of slots

spec fn no_entries<V: Plain + Equal>(count: Int) -> [Entry<V>?] {
  range_list(0, count).map(_ => none)
}

spec fn without_group<V: Plain + Equal>(cells: [Entry<V>?], group: Int) -> [Entry<V>?] {
  require 0 <= group < cells.size / group_slots

  cells[..group * group_slots] + no_entries<V>(group_slots) + cells[(group + 1) * group_slots..]
}

spec fn copies<V: Plain + Equal>(pools: [Pool<Entry<V>>], entry: Entry<V>) -> Int {
  pools.sum(each => each.count_of(entry))
}

spec fn stored_count<V: Plain + Equal>(pools: [Pool<Entry<V>>]) -> Int {
  pools.sum(each => each.item_count())
}

spec fn has_array<V: Plain + Equal>(
  pools: [Pool<Entry<V>>],
  group: Group,
  array: [Entry<V>],
) -> Bool {
  array.size == group.size()
    and (array.size == 0
      or (array.size <= pools.size
        and group.block < pools[array.size - 1].block_count
        and pools[array.size - 1].blocks[group.block] == array))
}

spec fn Group.owns(self, width: Int, block: Int) -> Bool {
  width > 0 and @size() == width and @block == block
}

spec fn share_no_block(groups: [Group]) -> Bool {
  every i, group in groups {
    every j, other in groups { i == j or not other.owns(group.size(), group.block) }
  }
}

spec fn is_bitmap_of<V: Plain + Equal>(filled: u64, cells: [Entry<V>?]) -> Bool {
  opaque
  cells.size == group_slots
    and every slot, cell in cells { has_bit(filled, slot) == (cell is not none) }
}

spec fn bits_below(filled: u64, slot: Int) -> Int {
  if 0 <= slot < group_slots {
    (filled & u64((1 << slot) - 1)).count_ones()
  } else {
    filled.count_ones()
  }
}

proof fn one_more_bit(filled: u64, slot: Int) {
  require 0 <= slot < group_slots
  claim bits_below(filled, slot + 1) == bits_below(filled, slot) + Int(has_bit(filled, slot))
}

// Counting the bits below a slot counts the entries before it.
proof fn bits_count_entries<V: Plain + Equal>(filled: u64, cells: [Entry<V>?], slot: Int) {
  require is_bitmap_of(filled, cells), 0 <= slot <= group_slots
  claim bits_below(filled, slot) == packed(cells[..slot]).size

  if slot > 0 {
    bits_count_entries(filled, cells, slot - 1)
    one_more_bit(filled, slot - 1)
  }
}

proof fn packed_around<V: Plain + Equal>(cells: [Entry<V>?], slot: Int) {
  require 0 <= slot < cells.size
  claim if cells[slot] is some(entry) {
    packed(cells) == packed(cells[..slot]) + [entry] + packed(cells[slot + 1..])
  } else {
    packed(cells) == packed(cells[..slot]) + packed(cells[slot + 1..])
  }
}

// A filled slot's entry is found by counting the bits below it.
proof fn bits_find_entry<V: Plain + Equal>(filled: u64, cells: [Entry<V>?], slot: Int) {
  require is_bitmap_of(filled, cells), has_bit(filled, slot)
  claim packed(cells).get(bits_below(filled, slot)) == cells[slot]

  bits_count_entries(filled, cells, slot)
  packed_around(cells, slot)
}

// Writing to a slot inserts or replaces one entry of the packed array.
proof fn write_to_array<V: Plain + Equal>(
  filled: u64,
  cells: [Entry<V>?],
  slot: Int,
  entry: Entry<V>,
) {
  require is_bitmap_of(filled, cells), 0 <= slot < group_slots

  spec at = bits_below(filled, slot)
  spec array = packed(cells)
  spec written = packed(cells.with_item_at(slot, some(entry)))
  claim if cells[slot] is none {
    0 <= at <= array.size
      and written == array[..at] + [entry] + array[at..]
      and is_bitmap_of(with_slot(filled, slot), cells.with_item_at(slot, some(entry)))
      and with_slot(filled, slot).count_ones() == written.size
  } else {
    0 <= at < array.size
      and written == array.with_item_at(at, entry)
      and is_bitmap_of(filled, cells.with_item_at(slot, some(entry)))
  }

  bits_count_entries(filled, cells, slot)
  packed_around(cells, slot)
  packed_around(cells.with_item_at(slot, some(entry)), slot)
  prove cells.with_item_at(slot, some(entry))[..slot] == cells[..slot]
  prove cells.with_item_at(slot, some(entry))[slot + 1..] == cells[slot + 1..]
  bits_count_entries(with_slot(filled, slot), cells.with_item_at(slot, some(entry)), group_slots)
}

proof fn run_in_array<V: Plain + Equal>(filled: u64, cells: [Entry<V>?], slot: Int, run: Int) {
  require is_bitmap_of(filled, cells), 0 <= slot < group_slots, 0 <= run <= group_slots - slot
  require every bit in slot..slot + run { has_bit(filled, bit) }

  spec start = bits_below(filled, slot)
  claim has_bit(filled, slot) == (cells[slot] is not none)
  claim bits_below(filled, slot + run) == start + run and 0 <= start <= packed(cells).size - run
  claim every i in slot..slot + run { cells[i] == packed(cells)[start + i - slot] }

  if run > 0 {
    run_in_array(filled, cells, slot, run - 1)
    one_more_bit(filled, slot + run - 1)
    bits_find_entry(filled, cells, slot + run - 1)
  } else {
    bits_count_entries(filled, cells, slot)
  }
}

proof fn empty_group<V: Plain + Equal>(cells: [Entry<V>?]) {
  require cells.size == group_slots, every cell in cells { cell is none }
  claim is_bitmap_of(0, cells) and packed(cells) == []
}

// Writing to a slot changes only its own group.
proof fn write_to_group<V: Plain + Equal>(cells: [Entry<V>?], slot: Int, entry: Entry<V>) {
  require 0 <= slot < cells.size, cells.size % group_slots == 0

  spec written = cells.with_item_at(slot, some(entry))
  spec index = slot / group_slots
  claim cells_of(written, index)
    == cells_of(cells, index).with_item_at(slot % group_slots, some(entry))
  claim every i in 0..cells.size / group_slots {
    i == index or cells_of(written, i) == cells_of(cells, i)
  }
}

pub proof fn packed_has_entries<V: Plain + Equal>(cells: [Entry<V>?]) {
  claim every entry in packed(cells) { cells.has(some(entry)) }
  claim every cell in cells {
    if cell is some(entry) { packed(cells).has(entry) }
  }
}

proof fn count_in_array<V: Plain + Equal>(cells: [Entry<V>?], entry: Entry<V>) {
  claim packed(cells).count_of(entry) == cells.count_of(some(entry))

  if cells.size > 0 { count_in_array(cells[..cells.size - 1], entry) }
}

proof fn count_after_clearing<V: Plain + Equal>(cells: [Entry<V>?], group: Int, entry: Entry<V>) {
  require 0 <= group < cells.size / group_slots
  claim without_group(cells, group).count_of(some(entry))
    == cells.count_of(some(entry)) - packed(cells_of(cells, group)).count_of(entry)

  count_in_array(cells_of(cells, group), entry)
  prove no_entries<V>(group_slots).count_of(some(entry)) == 0
}

proof fn size_after_clearing<V: Plain + Equal>(cells: [Entry<V>?], group: Int) {
  require 0 <= group < cells.size / group_slots
  claim filled_count(without_group(cells, group))
    == filled_count(cells) - packed(cells_of(cells, group)).size

  prove packed(cells_of(cells, group)).size == filled_count(cells_of(cells, group)) by {
    size_of_array(cells_of(cells, group))
  }
}

proof fn size_of_array<V: Plain + Equal>(cells: [Entry<V>?]) {
  claim packed(cells).size == filled_count(cells)

  if cells.size > 0 { size_of_array(cells[..cells.size - 1]) }
}
