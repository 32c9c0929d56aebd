test "a row is retired when its generations run out, so that no id comes back" {
  var blocks = Blocks.new()
  first = blocks.add(0, 4)
  blocks.remove(0)
  blocks.rows.set(0, stamp, 2 * id_half)
  last = blocks.add(0, 4)
  expect blocks.has(last) and row_of(last) == 0
  blocks.remove(0)
  expect row_of(blocks.add(0, 4)) == 1
  expect not blocks.has(first) and not blocks.has(last)
}

test "a count of calls goes past 32 bits, and back" {
  var blocks = Blocks.new()
  id = blocks.add(0, 4)
  blocks.add_call(0)
  blocks.set_extra_calls(0, (1 << 32) - 1)
  blocks.add_call(0)
  expect blocks.incoming_calls(0) == (1 << 32) + 1 and blocks.has(id)
  blocks.remove_call(0)
  expect blocks.incoming_calls(0) == 1 << 32
}

test "stamps and counts stay exact when they outgrow a brief" {
  var blocks = Blocks.new(), ids = List<Id<Block>>()
  for _ in 0..40 {
    id = blocks.add(0, 4)
    for count in 1..20 {
      blocks.add_call(0)
      expect blocks.incoming_calls(0) == count and blocks.has(id)
    }

    for count in reverse 0..19 {
      blocks.remove_call(0)
      expect blocks.incoming_calls(0) == count
    }

    expect blocks.is_uncalled(0) and ids.all(earlier => not blocks.has(earlier))
    blocks.remove(0)
    ids.push(id)
  }
}
