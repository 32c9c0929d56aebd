fn Runs.take_list(edit self, run: Int) -> List<Int> {
  var numbers = List<Int>()
  length = @each(run, number => numbers.push(number))
  expect List.filled_by(length, index => @get(run, index)) == numbers
  @remove(run, length)
  numbers
}

test "each run keeps its own numbers, as others come and go" (steps: List<(u8, u32)>) {
  var runs = Runs.new(), plain = List<(Int, List<Int>)>()
  for (pick, first) in steps {
    if pick % 3 == 0 and not plain.is_empty() {
      (run, numbers) = plain.swap_remove(first % plain.size)
      expect runs.take_list(run) == numbers
    } else {
      numbers = List.filled_by(pick % 40, index => Int(first) + index)
      plain.push((runs.add(numbers), numbers))
    }
  }

  for (run, numbers) in plain { expect runs.take_list(run) == numbers }
}

test "runs of ever greater length reuse each other's cells" {
  var runs = Runs.new()
  for length in 0..=512 {
    expect runs.take_list(runs.add(List.filled_by(length, index => index))).size == length
  }

  expect runs.cells.count() < 1200
}
