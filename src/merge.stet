// Hands out the keys in a table's pages, in rising order. A list of the keys could take half as
// much memory again as the table, so this sorts each page where it is, and merges them.
import ./slots { Entry }

// Each page is sorted backward, so that its least key is the one to pop. A head is the key that was
// last popped from a page, and that page's index.
pub type SortedKeys<V: Plain + Equal> { pages: List<List<Entry<V>>>, heads: Heap<(Int, Size)> }
  claim every i, page in @pages {
    page.is_empty() or @heads.items().count(head => head.1 == i) > 0
  }

// Takes just the keys whose values pass the test.
pub fn SortedKeys.new<V: Plain + Equal>(
  take pages: List<List<Entry<V>>>,
  test: fn(V) -> Bool,
) -> SortedKeys<V> {
  claim every key: Int {
    result.count_of(key)
      == pages.sum(page => page.count(entry => entry.key == key and test(entry.value)))
  }

  var heads = Heap<(Int, Size)>()
  for i in 0..pages.size {
    invariant every key: Int {
      copies(key, pages[..i], heads.items())
        == (old pages)[..i].sum(page => page.count(entry => entry.key == key and test(entry.value)))
    }

    if sort_and_pop(edit pages[i], test) is some(least) { heads.push((least, i), has_lower_key) }
  }

  SortedKeys { pages, heads }
}

pub fn SortedKeys.next(edit self) -> Int? {
  claim every key: Int {
    @count_of(key) == (old self).count_of(key) - Int(result == key)
  }

  claim if result is none {
    every key: Int { @count_of(key) == 0 }
  }

  (key, i) = try @heads.peek()
  if @pages[i].pop() is some(next) {
    @heads.replace_first((next.key, i), has_lower_key)
  } else {
    @heads.pop(has_lower_key)
  }

  key
}

// How many more times `next` will return this key.
pub spec fn SortedKeys.count_of(self, key: Int) -> Int {
  claim result >= 0

  copies(key, @pages, @heads.items())
}

spec fn copies<V: Plain + Equal>(key: Int, pages: [List<Entry<V>>], heads: [(Int, Size)]) -> Int {
  heads.count(head => head.0 == key) + pages.sum(page => page.count(entry => entry.key == key))
}

// Keeps the entries that pass the test, sorts them, and takes out the least key.
fn sort_and_pop<V: Plain + Equal>(edit page: List<Entry<V>>, test: fn(V) -> Bool) -> Int? {
  claim every key: Int {
    page.count(entry => entry.key == key) + Int(result == key)
      == (old page).count(entry => entry.key == key and test(entry.value))
  }

  claim result is not none or page.is_empty()

  page.retain(entry => test(entry.value))
  page.sort_by_int(entry => ~entry.key)
  page.pop()?.key
}

fn has_lower_key(a: (Int, Size), b: (Int, Size)) -> Bool { a.0 < b.0 }
