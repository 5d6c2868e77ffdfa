import sim

type Step = push(at: u8, copies: u8) | remove(block: u16, times: u8) | set(block: u16, at: u8)

test "a pool holds the same blocks as a list of lists" (width: Width, steps: List<Step>) {
  var pool = Pool.new<Int>(width), model = List<List<Int>>(), next = 0
  for step in steps {
    match step {
      :push(at, copies) => for _ in 0..copies {
        var items = List.filled_by(width - 1, i => next + i)
        expect pool.push(items, Int(at) % width, -next) == model.size
        items.insert(Int(at) % width, -next)
        model.push(items)
        next += width
      }
      :remove(block, times) => for _ in 0..min(Int(times), model.size) {
        pool.swap_remove(Int(block) % model.size)
        model.swap_remove(Int(block) % model.size)
      }
      :set(block, at) => if model.size > 0 {
        pool.set(Int(block) % model.size, Int(at) % width, next)
        model[Int(block) % model.size][Int(at) % width] = next
        next += 1
      }
    }

    expect pool.block_count == model.size
    expect pool.page_count() <= model.size / (page_items / width) + 1
  }

  for block, items in model { expect pool.block(block) == items }
  expect pool.pages.flatten() == model.flatten()
  expect pool.pages.all(page => page.size <= page_items)
}

test "a pool that's emptied gives back all of its pages but one" {
  var pool = Pool.new<Int>(2)
  for i in 0..5000 { _ = pool.push([i], 0, i) }
  expect pool.page_count() == 10
  for _ in 0..5000 { pool.swap_remove(0) }
  expect pool.page_count() == 1
}

test "a pool asks the heap for the pages that it counts, and for little else" {
  width: Width = each(1, 3, 24, 41, 64)
  others = List.filled(width - 1, 0)
  var pool = Pool.new<Int>(width)
  asked = sim.bytes_allocated(() => for _ in 0..50_000 / width { _ = pool.push(others, 0, 0) })

  // The rest is the list of pages, at 24 bytes each, in every size that it has doubled through.
  uncounted = asked - pool.page_count() * page_items * 8
  expect 0 <= uncounted <= 4 * 24 * pool.page_count()
}
