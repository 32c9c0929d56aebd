import random

// Returns the holes below a node in order, and checks each link and summary on the way.
fn Holes.checked_holes(self, id: u32) -> List<(Int, Int)> {
  var found = List<(Int, Int)>()
  for index in 0..@nodes.count(id) {
    position = Position { node: id, index }
    entry = @nodes.entry(position)
    child = @nodes.child(position) else {
      found.push((entry.start, entry.size))
      continue
    }

    below = @checked_holes(child)
    expect @nodes.position_in_parent(child) == position
    expect entry.start == below[0].0 and below.map(hole => hole.1).max() == entry.size
    found.append(below)
  }

  found
}

fn Holes.list(self) -> List<(Int, Int)> { @checked_holes(@root) }

fn Holes.height(self) -> Int {
  var id = @root, height = 1
  while @nodes.child(Position { node: id, index: 0 }) is some(child) {
    (id, height) = (child, height + 1)
  }

  height
}

// The plain version has a flag for each byte.
fn plain_holes(is_free: [Bool]) -> List<(Int, Int)> {
  var found = List<(Int, Int)>()
  for address in 0..is_free.size {
    if not is_free[address] { continue }
    if address == 0 or not is_free[address - 1] { found.push((address, 0)) }
    found[found.size - 1].1 += 1
  }

  found
}

fn plain_fits(is_free: [Bool], span: Span, size: Int) -> List<Int> {
  var fits = List<Int>()
  for address in max(span.low, 0)..=min(span.high, is_free.size - size) {
    if is_free[address..address + size].all(flag => flag) { fits.push(address) }
  }

  fits
}

test "a fit may start anywhere in the span, and end outside it" {
  var holes = Holes.new()
  holes.release(10, 10)
  expect holes.first_fit(Span { low: 16, high: 16 }, 4) == 16
  expect holes.first_fit(Span { low: 17, high: 99 }, 4) is none
  expect holes.last_fit(Span { low: -9, high: 10 }, 10) == 10
  expect holes.last_fit(Span { low: -9, high: 9 }, 1) is none
  expect holes.first_fit(Span { low: 13, high: 12 }, 1) is none
}

test "holes that touch are joined" {
  var holes = Holes.new()
  for start in each([0, 4, 8], [8, 4, 0], [0, 8, 4]) { holes.release(start, 4) }
  expect holes.list() == [(0, 12)]
}

test "the tree agrees with a flag for each byte, as it grows and shrinks" {
  var rng = random.new(each(0..4)), holes = Holes.new(), is_free = List.filled(2000, false)
  var tallest = 0
  for percent_free in [50, 0, 60, 100, 40] {
    for step in 0..4000 {
      start = rng.below(is_free.size)
      end = min(start + 1 + rng.below(3), is_free.size)
      should_free = rng.below(100) < percent_free
      if is_free[start..end].all(flag => flag != should_free) {
        if should_free {
          holes.release(start, end - start)
        } else {
          holes.occupy(start, end - start)
        }

        is_free[start..end].fill(should_free)
      }

      if step % 40 != 0 { continue }
      span = Span { low: start - rng.below(300), high: start + rng.below(300) - 20 }
      size = 1 + rng.below(12)
      fits = plain_fits(is_free, span, size)
      expect holes.first_fit(span, size) == fits.first()
      expect holes.last_fit(span, size) == fits.last()
      expect holes.list() == plain_holes(is_free)
      tallest = max(tallest, holes.height())
    }
  }

  expect tallest >= 3
}

test "the tree stays shallow, and reuses the nodes that it empties" {
  var holes = Holes.new(), node_counts = List<Int>()
  for _ in 0..3 {
    for number in 0..5000 { holes.release(2 * number, 1) }
    expect holes.height() == 4
    for number in 0..5000 { holes.occupy(2 * number, 1) }
    expect holes.list().is_empty()
    node_counts.push(holes.nodes.total())
  }

  expect node_counts[2] == node_counts[0]
}
