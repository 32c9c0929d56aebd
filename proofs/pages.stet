// Why a walk that skips the pages which aren't listed in pages.stet misses no call.
part of links

spec fn page_of(key: (Int, Int)) -> (Int, Int) { (key.0, key.1 / page_size) }

spec fn Links.share_page(self, a: (Int, Int), b: (Int, Int)) -> Bool {
  @is_placed(a) and @is_placed(b) and page_of(a) == page_of(b)
}

// Each call that a block was placed with is in its first page, or in one that's listed.
spec fn lists_pages(pages: SortedMap<(Int, Int), ()>, placed: Rows<2>, calls: LiveCalls) -> Bool {
  opaque

  claim not result or pages.is_valid()

  pages.is_valid() and every key, _ in calls {
    if page_size <= key.1 < placed.at(key.0, length) { pages.has(page_of(key)) }
  }
}

// Adding or removing a call only changes whether its own page is listed.
proof fn pages_call(before: Links, after: Links, key: (Int, Int)) {
  require is_key(key), lists_pages(before.pages, before.placed, before.calls)
  require identical(after.placed, before.placed), after.pages.is_valid()
  require every other: (Int, Int) {
    other == key or after.calls.has(other) == before.calls.has(other)
  }

  require every page: (Int, Int) {
    page == page_of(key) or after.pages.has(page) == before.pages.has(page)
  }

  require if after.calls.has(key) {
    (not before.pages.has(page_of(key)) or after.pages.has(page_of(key)))
      and if key.1 >= page_size and before.is_placed(key) {
        after.pages.has(page_of(key))
          or (key.1 % page_size > 0 and before.calls.has((key.0, key.1 - 1)))
      }
  } else {
    after.pages.has(page_of(key)) == before.pages.has(page_of(key))
      or (before.is_placed(key)
        and every other, _ in before.calls { other == key or not before.share_page(other, key) })
  }

  claim lists_pages(after.pages, after.placed, after.calls)
}
