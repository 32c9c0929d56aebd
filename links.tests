import random

test "endless linking and unlinking leaves the tables no larger" {
  var links = Links.new(), live = Deque<(Int, Int)>()
  for row in 0..3 { links.open(row, 0) }
  for step in 0..3000 {
    // The first call stays for good, and the others come and go behind it.
    (row, target) = (step % 3, Id<Block>.from_number(0))
    number = links.take_number(row)
    links.add(Id<Block>.from_number(u64(row)), number, target, none, 0, Route { target: 0 })
    if step > 0 { live.push_back((row, number)) }
    if live.size == 10 and live.pop_front() is some((old_row, old_number)) {
      links.remove(links.get(old_row, old_number) else panic("the call is live"), 0)
    }
  }

  expect links.linked.size == 10 and links.numbers.size == 10 and links.next_numbers.size == 3
  expect links.leading_to(0).size == 10 and links.leading_to(0).all(link => link.cell <= 11)
}

test "only a block with many calls is indexed, and its marks go with its calls" {
  var links = Links.new()
  id = Id<Block>.from_number(0)
  links.open(0, 0)
  for number in 0..100 {
    links.add(id, links.take_number(0), id, 2 * number, 0, Route { target: 0 })
    expect links.outer_marks(0) is some((least, greatest))
      and (least.offset, greatest.offset) == (0, 2 * number)
    expect links.marks.size == if number < most_calls_walked { 0 } else { number + 1 }
  }

  while links.first_from(0, 0) is some(link) { links.remove(link, 0) }
  expect links.outer_marks(0) is none and links.marks.is_empty()
  links.close(0)
  expect links.indexed.is_empty()
}

test "a walk finds a block's calls in order, and only pages with a call are listed" (seed: u32) {
  var rng = random.new(seed), links = Links.new(), live = Set<(Int, Int)>()
  counts = List.filled_by(2, _ => rng.below(6) * page_size + rng.below(3) + rng.below(2) * 62)
  for row, count in counts { links.open(row, count) }
  for _ in 0..300 {
    row = rng.below(2)
    if counts[row] == 0 { continue }
    if rng.chance(0.6) and rng.choice(live.keys()) is some(key) {
      links.remove(links.get(key.0, key.1) else panic("the call is live"), 0)
      live.swap_remove(key)
    } else {
      start = rng.below(counts[row])
      for number in start..min(start + rng.below(3), counts[row]) {
        if live.has((row, number)) { continue }
        id = Id<Block>.from_number(u64(row))
        links.add(id, number, Id<Block>.from_number(0), none, 0, Route { target: 0 })
        live.add((row, number))
      }
    }

    lowest = rng.below(counts[row])
    expect links.first_from(row, lowest).map(link => (row, link.number))
      == live.keys().filter(key => key.0 == row and key.1 >= lowest).min()
    pages = live.keys().map(key => (key.0, key.1 / page_size)).filter(page => page.1 > 0)
    expect Set.of(links.pages.keys()) == Set.of(pages)
  }
}
