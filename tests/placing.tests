// Which of several good addresses a block takes.
import reach { Allocator, Call, Jump }
import ./four_blocks { machine }
import ./helpers { place_at }

test "a call of weight 0 breaks a tie" {
  var code = Allocator.new(machine)
  (a, b, c) = (place_at(edit code, 1032), place_at(edit code, 3080), place_at(edit code, 3120))
  calls = [
    Call { target: a, offset: 0 },
    Call { target: b, offset: 4 },
    Call { target: c, offset: 8, weight: 0 },
  ]

  placed = code.allocate(12, calls, near: 0)
  expect placed.address == 2988 and placed.new_stubs == [Jump { from: 3072, to: 1032 }]
  expect placed.routes.map(route => route.first_hop()) == [3072, 3080, 3120]
}
