test "endless linking and unlinking leaves the tables no larger" {
  var links = Links.new(), live = Deque<(Int, Int)>()
  for row in 0..3 { links.open(row, 0) }
  for step in 0..3000 {
    // The first call stays for good, and the others come and go behind it.
    (row, target) = (step % 3, Id<Block>.from_number(0))
    number = links.take_number(row)
    links.add(Id<Block>.from_number(u64(row)), number, target, none, 0, Route { target: 0 })
    if step > 0 { live.push_back((row, number)) }
    if live.size == 10 and live.pop_front() is some((old_row, old_number)) {
      links.remove(links.get(old_row, old_number) else panic("the call is live"), 0)
    }
  }

  expect links.linked.size == 10 and links.numbers.size == 10 and links.next_numbers.size == 3
  expect links.leading_to(0).size == 10 and links.leading_to(0).all(link => link.cell <= 11)
}

test "only a block with many calls is indexed, and its marks go with its calls" {
  var links = Links.new()
  id = Id<Block>.from_number(0)
  links.open(0, 0)
  for number in 0..100 {
    links.add(id, links.take_number(0), id, 2 * number, 0, Route { target: 0 })
    expect links.outer_marks(0) is some((least, greatest))
      and (least.position, greatest.position) == (0, 2 * number)
    expect links.marks.size == if number < few_calls { 0 } else { number + 1 }
  }

  while links.first_from(0, 0) is some(link) { links.remove(link, 0) }
  expect links.outer_marks(0) is none and links.marks.is_empty()
  links.close(0)
  expect links.indexed.is_empty()
}
