// Storage for many short arrays of one width, with no gaps between them.
//
// A sparse table's arrays all grow at about the same pace. If each had its own allocation, the
// sizes that they've outgrown would be left behind as holes, which measured 4 to 13 bytes a point.
// A pool fills each hole at once with its last block. It only allocates whole pages, which are the
// same size in every pool, so a page that one pool frees suits the next one that grows.

part proofs/pool

pub const page_items = 1024

// What's left over at the end of a full page is less than the widest block.
pub const least_in_full_page = page_items - 63

pub type Width = Int where 1 <= it <= 64

// The blocks are numbered from 0, and fill the pages in order. A block never spans two pages.
// `blocks` is the plain list of lists that the pool stands for.
pub type Pool<T: Plain + Equal> {
  pub readonly width: Width,
  blocks_per_page: Int,
  pub readonly block_count: Size,
  pages: List<List<T>>,
  pub readonly blocks: ProofOnly<List<List<T>>>,
} where 1 <= blocks_per_page <= page_items
  claim @blocks_per_page == page_items / @width and @blocks.size == @block_count
  claim every block in @blocks { block.size == @width }
  // Every page is full but the last.
  claim (@pages.size - 1) * @blocks_per_page <= @block_count <= @pages.size * @blocks_per_page
  claim every i, page in @pages {
    page.size
      == (if i < @block_count / @blocks_per_page {
        @blocks_per_page
      } else {
        @block_count % @blocks_per_page
      }) * @width
  }
  // The pages hold the blocks.
  claim every i, block in @blocks {
    is_at(@pages, i / @blocks_per_page, i % @blocks_per_page * @width, block)
  }

spec fn is_at<T: Plain + Equal>(pages: [List<T>], page: Int, start: Int, block: [T]) -> Bool {
  0 <= page < pages.size
    and 0 <= start <= pages[page].size - block.size
    and pages[page][start..start + block.size] == block
}

pub fn Pool.new<T: Plain + Equal>(width: Width) -> Pool<T> {
  claim result.width == width and result.blocks == []

  Pool {
    width,
    blocks_per_page: page_items / width,
    block_count: 0,
    pages: [],
    blocks: proof_only([]),
  }
}

pub inline fn Pool.block(self, block: Size) -> [T] {
  require block < @block_count
  claim result == @blocks[block]

  start = block % @blocks_per_page * @width
  @pages[block / @blocks_per_page][start..start + @width]
}

pub inline fn Pool.set(edit self, block: Size, at: Size, item: T) {
  require block < @block_count, at < @width
  claim @blocks == (old @blocks).with_item_at(block, (old @blocks)[block].with_item_at(at, item))
  claim every other: T {
    @count_of(other)
      == (old self).count_of(other) + Int(other == item) - Int(other == (old @blocks)[block][at])
  }

  @pages[block / @blocks_per_page][block % @blocks_per_page * @width + at] = item
  @blocks = proof_only(@blocks.with_item_at(block, @blocks[block].with_item_at(at, item)))
}

// Adds a block that holds `others` with `item` inserted at `at`, and returns its number.
pub fn Pool.push(edit self, others: [T], at: Size, item: T) -> Size {
  require others.size + 1 == @width, at <= others.size
  claim @blocks == old @blocks + [others[..at] + [item] + others[at..]]
  claim result == old @block_count and @item_count() == (old self).item_count() + @width
  claim every other: T {
    @count_of(other) == (old self).count_of(other) + others.count_of(other) + Int(other == item)
  }

  page_number = @block_count / @blocks_per_page
  if page_number == @pages.size {
    var fresh = List<T>()
    fresh.reserve_exact(page_items)
    @pages.push(fresh)
  }

  edit page = @pages[page_number]
  page.extend(others[..at])
  page.push(item)
  page.extend(others[at..])
  @block_count += 1
  @blocks = proof_only(@blocks + [others[..at] + [item] + others[at..]])
  @block_count - 1
}

// Removes a block. Unless it was the last one, the last one moves into its place and takes its
// number.
pub fn Pool.swap_remove(edit self, block: Size) {
  require block < @block_count
  claim @blocks
    == (old @blocks).with_item_at(block, (old @blocks)[old @block_count - 1])[..old @block_count
      - 1]
  claim every item: T {
    @count_of(item) == (old self).count_of(item) - (old @blocks)[block].count_of(item)
  }

  last = @block_count - 1
  (from_page, from) = (last / @blocks_per_page, last % @blocks_per_page * @width)
  (to_page, to) = (block / @blocks_per_page, block % @blocks_per_page * @width)
  if to_page != from_page {
    @pages.edit_two(to_page, from_page, (edit target, edit source) => {
      target[to..to + @width].copy_from(source[from..])
    })
  } else if to != from {
    @pages[to_page].copy_items(from, to, @width)
  }

  @pages[from_page].truncate(from)
  @block_count = last
  @blocks = proof_only(@blocks.with_item_at(block, @blocks[last])[..last])

  // The page that the block left is kept even if it's empty, since the next push will need it.
  @pages.truncate(from_page + 1)
}

// Every item of every block is in one of the pages, and they hold nothing else.
pub fn Pool.into_pages(take self) -> List<List<T>> {
  claim every item: T { result.sum(page => page.count_of(item)) == @count_of(item) }

  prove every item: T { @pages.sum(page => page.count_of(item)) == @count_of(item) } by {
    count_in_pages(self, @pages.size, item)
  }

  take @pages
}

pub spec fn Pool.count_of(self, item: T) -> Int {
  opaque
  @blocks.sum(block => block.count_of(item))
}

pub fn Pool.page_count(self) -> Size {
  claim (result - 1) * least_in_full_page <= @item_count() <= result * page_items

  prove least_in_full_page <= @blocks_per_page * @width <= page_items
  @pages.size
}

pub spec fn Pool.item_count(self) -> Int { @block_count * @width }
