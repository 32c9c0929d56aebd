test "each cell keeps its last number, however wide" (writes: List<(u8, Bool, Cell)>) {
  var rows = Rows<2>.new(), plain = List<[Int; 2]>()
  for (pick, is_second, number) in writes {
    row = Int(pick) % (plain.size + 1)
    if row == plain.size {
      expect rows.add() == row
      plain.push([0, 0])
    }

    rows.set(row, Int(is_second), number)
    plain[row][Int(is_second)] = number
    for index, cells in plain {
      expect rows.get(index, 0) == cells[0] and rows.get(index, 1) == cells[1]
    }
  }
}

test "upper halves take no memory until a number needs one" {
  var rows = Rows<1>.new()
  rows.set(rows.add(), 0, (1 << 32) - 1)
  expect rows.high.is_empty()
  rows.set(rows.add(), 0, 1 << 32)
  expect rows.get(0, 0) == (1 << 32) - 1 and rows.get(1, 0) == 1 << 32
}
