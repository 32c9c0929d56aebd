import ./machine { Machine, Reach }

test "however large the region, a search that's always rejected soon ends, at its far end" {
  bits = each(10, 30, 56)
  layout = Layout.new(Machine {
    region_size: 1 << bits,
    short_reach: Reach { back: 0, forward: 0 },
    stub_size: 4,
    island_spacing: 0,
    stubs_per_island: 0,
    alignment: 4,
  })

  var holes = Holes.new()
  holes.release(0, 1 << bits)
  unreachable = Partner { window: Span { low: -9, high: -1 }, weight: 1 }
  var search = Search.new(layout, Wish { size: 4, anchor: 0, partners: [unreachable] })
  var offered = List<Int>()
  while search.best(holes) is some(address) {
    offered.push(address)
    search.reject(layout, Span { low: address, high: address })
  }

  expect offered.size <= 2 * bits and offered.is_sorted() and offered.all(at => at % 4 == 0)
  expect offered[..3] == [0, 4, 8] and offered.last() == (1 << bits) - 4
}
