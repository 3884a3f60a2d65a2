// A list that grows a page at a time. Nothing is ever copied, so it has no peak as it grows.

const page_size = 256

pub type Pile<T: Plain> { pages: List<List<T>> = [], pub readonly size: Size = 0 }
  claim @pages.size == (@size + page_size - 1) / page_size
  claim every page in 0..@pages.size {
    @pages[page].size == min(@size - page * page_size, page_size)
  }

pub spec fn Pile.item(self, index: Int) -> T {
  require 0 <= index < @size

  @pages[index / page_size][index % page_size]
}

pub fn Pile.new() -> Pile<T> {
  claim result.size == 0

  Pile {}
}

// The most that it takes with one more item. The allocator's own use of a page was measured at a
// seventh, and a fifth covers the list of pages too.
pub inline fn Pile.peak_bytes(self, item_bytes: Size) -> Int {
  (@size + 1) * (item_bytes + item_bytes / 5)
}

pub inline fn Pile.at(self, index: Size) -> edit T { @pages[index / page_size][index % page_size] }

// Replaces an item, or adds one just past the end.
pub inline fn Pile.put(edit self, index: Size, item: T) {
  require index <= @size
  claim @size == max(old @size, index + 1) and identical(@item(index), item)
  claim every other in 0..old @size {
    other == index or identical(@item(other), (old self).item(other))
  }

  if index < @size {
    @pages[index / page_size][index % page_size] = item
    return
  }

  if index % page_size == 0 { add_page(edit @pages) }
  @pages[index / page_size].push(item)
  @size += 1
}

fn add_page<T: Plain>(edit pages: List<List<T>>) {
  var page = List<T>()
  page.reserve(page_size)
  pages.push(page)
}
