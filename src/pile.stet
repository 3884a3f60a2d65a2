// A list that grows a page at a time. Nothing is ever copied, so it has no peak as it grows.

// Every pile's pages take the same number of bytes, so one that's freed can be reused by any other.
// Pages of mixed sizes leave gaps in the heap, which the memory limit wouldn't count.
const page_bytes = 8192

pub type Pile<T: Plain, item_bytes> { pages: List<List<T>> = [], pub readonly size: Size = 0 }
  claim @pages.size == (@size + page_bytes / item_bytes - 1) / (page_bytes / item_bytes)
  claim every page in 0..@pages.size {
    @pages[page].size == min(@size - page * (page_bytes / item_bytes), page_bytes / item_bytes)
  }

pub spec fn Pile.item(self, index: Int) -> T {
  require 0 <= index < @size

  page_size = page_bytes / item_bytes
  @pages[index / page_size][index % page_size]
}

pub fn Pile.new() -> Pile<T, item_bytes> {
  claim result.size == 0

  Pile {}
}

// The most that it takes with one more item. A fifth is added for the list of pages and the
// allocator's own use.
pub inline fn Pile.peak_bytes(self) -> Int { (@size + 1) * (item_bytes + item_bytes / 5) }

pub inline fn Pile.at(self, index: Size) -> edit T {
  page_size = page_bytes / item_bytes
  @pages[index / page_size][index % page_size]
}

// Replaces an item, or adds one just past the end.
pub inline fn Pile.put(edit self, index: Size, item: T) {
  require index <= @size
  claim @size == max(old @size, index + 1) and identical(@item(index), item)
  claim every other in 0..old @size {
    other == index or identical(@item(other), (old self).item(other))
  }

  page_size = page_bytes / item_bytes
  if index < @size {
    @pages[index / page_size][index % page_size] = item
    return
  }

  if index % page_size == 0 { add_page(edit @pages, page_size) }
  @pages[index / page_size].push(item)
  @size += 1
}

fn add_page<T: Plain>(edit pages: List<List<T>>, page_size: Size) {
  var page = List<T>()
  page.reserve(page_size)
  pages.push(page)
}
