// Lemmas that count an item in a pool's pages.
part of pool

// A page's first `count` blocks.
proof fn count_in_page<T: Plain + Equal>(pool: Pool<T>, page: Int, count: Int, item: T) {
  spec first = page * pool.blocks_per_page

  require 0 <= page < pool.pages.size,
    0 <= count <= pool.blocks_per_page,
    first + count <= pool.block_count

  claim count * pool.width <= pool.pages[page].size
  claim pool.pages[page][..count * pool.width].count_of(item)
    == pool.blocks[first..first + count].sum(block => block.count_of(item))

  if count > 0 {
    count_in_page(pool, page, count - 1, item)
    last = first + count - 1
    prove pool.pages[page][..count * pool.width]
      == pool.pages[page][..(count - 1) * pool.width] + pool.blocks[last]
  }
}

// The pool's first `count` pages.
proof fn count_in_pages<T: Plain + Equal>(pool: Pool<T>, count: Int, item: T) {
  require 0 <= count <= pool.pages.size
  claim pool.pages[..count].sum(page => page.count_of(item))
    == pool.blocks[..min(count * pool.blocks_per_page, pool.block_count)].sum(
      block => block.count_of(item)
    )

  if count > 0 {
    count_in_pages(pool, count - 1, item)
    on_last = min(pool.blocks_per_page, pool.block_count - (count - 1) * pool.blocks_per_page)
    count_in_page(pool, count - 1, on_last, item)
  }
}
