fn Runs.add_list(edit self, numbers: [Int]) -> Int {
  run = @add(numbers.size)
  for index, number in numbers { @set(run + index, 0, number) }
  run
}

fn Runs.take_list(edit self, run: Int, length: Size) -> List<Int> {
  numbers = List.filled_by(length, index => Int(@get(run + index, 0)))
  @remove(run, length)
  numbers
}

test "each run keeps its own numbers, as others come and go" (steps: List<(u8, u32)>) {
  var runs = Runs<1>.new(), plain = List<(Int, List<Int>)>()
  for (pick, first) in steps {
    if pick % 3 == 0 and not plain.is_empty() {
      (run, numbers) = plain.swap_remove(first % plain.size)
      expect runs.take_list(run, numbers.size) == numbers
    } else {
      numbers = List.filled_by(pick % 40, index => Int(first) + index)
      plain.push((runs.add_list(numbers), numbers))
    }
  }

  for (run, numbers) in plain { expect runs.take_list(run, numbers.size) == numbers }
}

test "runs of ever greater length reuse each other's cells" {
  var runs = Runs<1>.new()
  for length in 0..=512 {
    numbers = List.filled_by(length, index => index)
    expect runs.take_list(runs.add_list(numbers), length) == numbers
  }

  expect runs.cells.count() < 1200
}
