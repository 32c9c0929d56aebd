// Lets a walk over a block's calls skip the long stretches of its run whose calls have gone.
part of links

// A run is split into pages of this many cells. `pages` lists each that still has a call, apart
// from a run's first, which is always walked. So a block with few calls never has one listed.
const page_size = 64

// Sees that the page of a new call is listed, if it has to be.
inline fn Links.list_page(edit self, row: Size, number: Int, cell: Int) {
  if not @is_in_later_page(row, number) { return }

  // If the cell before it is in the same page and has a call, the page is listed already. A new
  // block's calls are added in order, so this saves searching the map for all but one in each page.
  is_listed = number % page_size != 0 and not @is_vacant(cell - 1)
  if not is_listed { _ = @pages.put((row, number / page_size), ()) }
}

// Takes a call's page off the list, if that's the last call in it.
inline fn Links.unlist_page(edit self, link: Link) {
  proved require @is_valid() and @has(link)

  if @is_in_later_page(link.caller_row, link.number) and @is_alone_in_page(link) {
    _ = @pages.remove((link.caller_row, link.number / page_size))
  }
}

inline fn Links.is_in_later_page(self, row: Size, number: Int) -> Bool {
  page_size <= number < @placed.get(row, length)
}

// Goes on from the start of a page to that of the first with a call, or else to the run's end.
fn Links.skip_vacant_pages(self, row: Size, start: Int) -> Int {
  proved require @is_valid() and 0 < start <= @placed.at(row, length) and start % page_size == 0
  claim result >= start
  claim every key, _ in @calls {
    not (key.0 == row and @is_placed(key) and start <= key.1 < result)
  }

  page = (row, start / page_size)
  next = @pages.iter().at_least(page).first()
  prove every key: (Int, Int) {
    if @pages.has(key) and key >= page { next is some(entry) and entry.key <= key }
  }

  if next is some(entry) and entry.key.0 == row {
    entry.key.1 * page_size
  } else {
    @placed.get(row, length)
  }
}

// It looks from the page's end, since a block's calls are mostly removed from the start.
fn Links.is_alone_in_page(self, link: Link) -> Bool {
  proved require @is_valid() and @has(link) and @is_placed(link.key())
  claim if result {
    every key, _ in @calls { key == link.key() or not @share_page(key, link.key()) }
  }

  (first, start) = (link.cell - link.number, link.number - link.number % page_size)
  for number in reverse start..min(start + page_size, @placed.get(link.caller_row, length)) {
    if number != link.number and not @is_vacant(first + number) { return false }
  }

  true
}
