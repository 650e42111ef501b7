// A list of numbers that's nearly all gaps, and only has memory for the pages that hold any.
import ./pool

const page_size = 128

// Marks a page or an item that isn't there.
const missing: u32 = 0xffff_ffff

pub type Item = u32 where it < missing

pub type SparseList {
  // Where each page is in `items`, counted in pages. This ends at the last page that's there.
  pages: List<u32> = [],
  items: List<u32> = [],
}
  claim @items.size % page_size == 0
  claim every page in @pages { page == missing or page < @items.size / page_size }
  claim every number, page in @pages {
    page == missing or every other in 0..number { @pages[other] != page }
  }

pub fn SparseList.new() -> SparseList {
  claim every key: Int { result.at(key) is none }

  SparseList {}
}

pub inline fn SparseList.get(self, key: Size) -> u32? {
  claim result == @at(key)

  item = @items[try @item_index(key)]
  if item == missing { none } else { item }
}

// Where a key's item is in `items`, if its page is there.
inline fn SparseList.item_index(self, key: Size) -> Int? {
  page = try @pages.get(key / page_size)
  if page == missing { none } else { Int(page) * page_size + key % page_size }
}

pub fn SparseList.set(edit self, key: Size, item: Item) {
  claim @at(key) == item and every other: Int { other == key or @at(other) == (old self).at(other) }

  number = key / page_size
  @pages.grow_to(number + 1, missing)
  if @pages[number] == missing {
    @pages[number] = Item.of(@items.size / page_size) else pool.is_full()
    @items.grow_by(page_size, missing)
  }

  @items[Int(@pages[number]) * page_size + key % page_size] = item
}

// The first key in from..to that has an item, or `to` if there's none.
pub fn SparseList.next_key(self, from: Size, to: Size) -> Size {
  proved require from <= to
  claim from <= result <= to and (result == to or @at(result) is not none)
  claim every key in from..result { @at(key) is none }

  end = min(to, @pages.size * page_size)
  var key = from
  while key < end {
    if @item_index(key) is some(at) {
      if @items[at] != missing { return key }
      key += 1
    } else {
      key += page_size - key % page_size
    }
  }

  to
}

pub fn SparseList.byte_size(self) -> Size { (@pages.size + @items.size) * 4 }

// Claims are written in terms of these definitions, which are never compiled.

pub spec fn SparseList.at(self, key: Int) -> u32? {
  opaque

  if key < 0 { return none }
  page = @pages.get(key / page_size) else missing
  item = @items.get(page * page_size + key % page_size) else missing
  if page == missing or item == missing { none } else { item }
}
