test "each cell keeps its last number, however wide" (writes: List<(u8, Bool, Cell)>) {
  var rows = Rows<2>.new(), plain = List<[Int; 2]>()
  for (pick, is_second, number) in writes {
    row = Int(pick) % (plain.size + 1)
    if row == plain.size {
      expect rows.add() == row
      plain.push([0, 0])
    }

    rows.set(row, Int(is_second), number)
    plain[row][Int(is_second)] = number
    for index, cells in plain {
      expect rows.get(index, 0) == cells[0] and rows.get(index, 1) == cells[1]
    }
  }
}

test "upper halves take no memory until a number needs one" {
  var rows = Rows<1>.new()
  rows.set(rows.add(), 0, (1 << 32) - 1)
  expect rows.high.is_empty()
  rows.set(rows.add(), 0, 1 << 32)
  expect rows.get(0, 0) == (1 << 32) - 1 and rows.get(1, 0) == 1 << 32
}

test "a whole row is compared and moved as a list is" (cells: [Cell; 4], limit: Int, pick: u8) {
  shift = each(0, 24)
  numbers = cells.map(number => Int(number) >> shift)
  var rows = Rows<4>.new()
  row = rows.add()
  for column, number in numbers { rows.set(row, column, number) }
  expect rows.largest(row) == numbers.max()
  for bound in [limit, numbers[0], numbers[1] - 1] {
    mask = rows.at_most(row, bound)
    for column, number in numbers { expect ((mask >> column) & 1 == 1) == (number <= bound) }
  }

  column = Int(pick % 4)
  rows.open_column(row, column)
  rows.set(row, column, 1 << 40)
  opened = numbers[..column] + [1 << 40] + numbers[column..3]
  expect List.filled_by(4, at => Int(rows.get(row, at))) == opened
  rows.close_column(row, column)
  expect List.filled_by(4, at => Int(rows.get(row, at))) == numbers[..3] + [0]
}
