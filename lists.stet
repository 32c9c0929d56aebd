// Many doubly linked lists, which share two tables. Lists are numbered from 0 and items from 1. An
// item is on at most one list, and joins or leaves it in constant time.
import ./proofs/terms { are_distinct }
import ./rows { Rows }

// The columns of an item's row. Item 0 stands for none, and what's written to its row is ignored.
const next = 0
const previous = 1

pub type Lists {
  firsts: Rows<1> = Rows.new(),
  items: Rows<2> = Rows.new(),
  places: ProofOnly<List<Place>> = proof_only([]),
}
  claim @place(0) == Place {}, @has_true_firsts(), @has_true_links(), @skips_no_item()

// An item's list, or -1 if it has none. Ranks go down along a list, and may have gaps.
spec data Place { list: Int = -1, rank: Int = 0 }

// The list that an item is on, or -1.
pub spec fn Lists.list_of(self, item: Int) -> Int { @place(item).list }

pub fn Lists.new() -> Lists {
  claim every item: Int { result.list_of(item) == -1 }

  Lists {}
}

pub inline fn Lists.prefetch_list(self, list: Int) { @firsts.prefetch(list) }

// Starts loading the item that adding to a list would change.
pub inline fn Lists.prefetch_first(self, list: Size) {
  if list < @firsts.count() { @items.prefetch(@firsts.get(list, 0)) }
}

// Starts loading the items that removing this one would change.
pub inline fn Lists.prefetch_neighbors(self, item: Size) {
  @items.prefetch(@items.get(item, previous))
  @items.prefetch(@items.get(item, next))
}

pub inline fn Lists.add(edit self, list: Size, item: Int) {
  proved require item > 0 and @list_of(item) == -1
  claim every other: Int {
    @list_of(other) == if other == item { list } else { (old self).list_of(other) }
  }

  @firsts.grow_to(list + 1)
  @items.grow_to(item + 1)
  first = @firsts.get(list, 0)
  prove first != item and every other: Size { (old @firsts).at(other, 0) != item }
  @items.set(item, next, first)
  @items.set(item, previous, 0)
  @items.set(first, previous, item)
  @firsts.set(list, 0, item)
  @places =
    proof_only(with_place(@places, item, Place { list, rank: (old self).place(first).rank + 1 }))
}

pub inline fn Lists.remove(edit self, list: Size, item: Int) {
  proved require @list_of(item) == list
  claim every other: Int {
    @list_of(other) == if other == item { -1 } else { (old self).list_of(other) }
  }

  (before, after) = (@items.get(item, previous), @items.get(item, next))
  if before == 0 { @firsts.set(list, 0, after) } else { @items.set(before, next, after) }
  @items.set(after, previous, before)
  @places = proof_only(with_place(@places, item, Place {}))
}

// Returns a list's items, with the latest to join it first.
pub fn Lists.items_of(self, list: Size) -> List<Int> {
  claim every item: Int { result.has(item) == (@list_of(item) == list) }
  claim are_distinct(result)

  var found = List<Int>()
  var item = if list < @firsts.count() { @firsts.get(list, 0) } else { 0 }
  while item != 0 {
    invariant item == 0 or @list_of(item) == list
    invariant every other: Int {
      found.has(other) == (@list_of(other) == list and @place(other).rank > @place(item).rank)
    }

    found.push(item)
    item = @items.get(item, next)
  }

  found
}

spec fn Lists.place(self, item: Int) -> Place { place_in(@places, item) }

spec fn place_in(places: [Place], item: Int) -> Place {
  opaque
  places.get(item) else Place {}
}

spec fn with_place(places: [Place], item: Int, place: Place) -> [Place] {
  opaque

  require item >= 0
  claim every other: Int {
    place_in(result, other) == if other == item { place } else { place_in(places, other) }
  }

  range_list(0, max(places.size, item + 1))
    .map(at => if at == item { place } else { place_in(places, at) })
}

// Each list starts with the item that has its highest rank.
spec fn Lists.has_true_firsts(self) -> Bool {
  (every list: Size {
    first = @firsts.at(list, 0)
    first == 0 or (@list_of(first) == list and @items.at(first, previous) == 0)
  })
    and every item: Int {
      Place { list, rank } = @place(item)
      list == -1 or (0 <= list <= 1 << 56 and 0 < rank <= @place(@firsts.at(list, 0)).rank)
    }
}

// An item's neighbors are on its list, and link back to it.
spec fn Lists.has_true_links(self) -> Bool {
  (every item: Int {
    after = @items.at(item, next)
    if @list_of(item) >= 0 and after != 0 {
      @list_of(after) == @list_of(item)
        and @items.at(after, previous) == item
        and @place(after).rank < @place(item).rank
    }
  })
    and every item: Int {
      before = @items.at(item, previous)
      @list_of(item) < 0
        or if before == 0 {
          @firsts.at(@list_of(item), 0) == item
        } else {
          @list_of(before) == @list_of(item) and @items.at(before, next) == item
        }
    }
}

// No item of a list ranks between another and its next.
spec fn Lists.skips_no_item(self) -> Bool {
  every item: Int, other: Int {
    if @list_of(item) == @list_of(other) >= 0 and other != item {
      @place(other).rank > @place(item).rank
        or @place(other).rank <= @place(@items.at(item, next)).rank
    }
  }
}
