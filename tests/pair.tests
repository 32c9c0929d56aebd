// The package's allocator beside the plain one, to give both a request and compare their answers.
import reach { Allocator, BlockId, Call, FreeRefusal, Machine, Placement, Refusal }
import ./plain/allocator as plain

type Answer = placed(Placement) | refused(Refusal) | freed(List<Size>) | kept(FreeRefusal)

pub data Pair {
  fast: Allocator,
  plain: plain.Allocator,
  live: List<BlockId> = [],
  gone: List<BlockId> = [],
}

pub fn Pair.new(machine: Machine) -> Pair {
  Pair { fast: Allocator.new(machine), plain: plain.Allocator.new(machine) }
}

pub fn Pair.allocate(edit self, size: Int, calls: [Call], near: Int? = none) {
  answer = Answer.placed(@fast.allocate(size, calls, near)) catch refusal { :refused(refusal) }
  expected = Answer.placed(@plain.allocate(size, calls, near)) catch refusal { :refused(refusal) }
  expect answer == expected and @fast.stub_count() == @plain.stub_count()
  if answer is :placed(placed) { @live.push(placed.block) }
}

// Returns true if the block was freed.
pub fn Pair.free(edit self, id: BlockId) -> Bool {
  expect @fast.address_of(id) == @plain.address_of(id)
  expect @fast.incoming_calls(id) == @plain.incoming_calls(id)
  answer = Answer.freed(@fast.free(id)) catch refusal { :kept(refusal) }
  expected = Answer.freed(@plain.free(id)) catch refusal { :kept(refusal) }
  expect answer == expected and @fast.stub_count() == @plain.stub_count()
  answer is :freed(_)
}

// Returns an operation's answer or its refusal, in a form that can be compared.
pub fn outcome<T: Shown, E: Equal + Owned>(operation: fn() -> T fails E) -> (Text, E?) {
  ("{operation()}", none) catch refusal { ("", refusal) }
}
