import tasks

test "the block that was freed last is handed out first" {
  var heap = Heap.new(4)
  expect [heap.allocate(), heap.allocate(), heap.allocate()] == [0, 1, 2]
  heap.free(0)
  heap.free(2)
  expect heap.next_free(9) == [2, 0, 3] and heap.next_free(2) == [2, 0]
  expect [heap.allocate(), heap.allocate(), heap.allocate()] == [2, 0, 3]
  expect heap.allocate() fails Full {}
}

test "a heap with no blocks is full" {
  var heap = Heap.new(0)
  expect heap.allocate() fails Full {}
}

test "a block isn't taken back until every word is cleared" {
  var heap = Heap.new(1), contents = cleared
  address = heap.allocate()
  contents[each(0..3)] = 1
  heap.write(address, contents)
  expect heap.free(address) fails :not_cleared
  heap.write(address, cleared)
  heap.free(address)
}

test "a block can't be freed twice, or from outside the heap" {
  var heap = Heap.new(2)
  heap.free(heap.allocate())
  expect heap.free(each(0, 1, 2, null)) fails :not_in_use
}

test "the bytes hold the free list and every block" {
  var heap = Heap.new(3)
  heap.write(heap.allocate(), [7, 8, 0x0102_0304])
  bytes = heap.bytes()
  expect bytes.size == header_size + 3 * block_size
  expect bytes.chunks(4).map(word => word.load_le32(0))
    == [1, in_use, 7, 8, 0x0102_0304, 2, 0, 0, 0, null, 0, 0, 0]
}

// This takes under a second. Calls that searched the blocks or the free list would take minutes.
test "allocating and freeing are as quick in a large heap as in a small one" {
  blocks = 1 << 20
  tasks.isolated(limits: tasks.Limits { cpu: :total(5s) }, () => {
    var heap = Heap.new(blocks)
    for _ in 0..blocks { _ = heap.allocate() }

    // An odd stride reaches every block, and scatters the free list.
    for i in 0..blocks { heap.free(u32(i * 40_503 % blocks)) }
    for i in reverse 0..blocks { expect heap.allocate() == i * 40_503 % blocks }
  })
}

type Call = allocate | free(u8)

test "any calls are undone by their inverses, in the opposite order" (calls: List<Call>) {
  var heap = Heap.new(5), stack: List<Address> = [4, 3, 2, 1, 0], held = List<Address>()
  var done = List<(Call, Address)>()
  start = heap.bytes()
  for call in calls {
    match call {
      :allocate => if stack.pop() is some(address) {
        expect heap.allocate() == address
        held.push(address)
        done.push((call, address))
      } else {
        expect heap.allocate() fails Full {}
      }
      :free(pick) => if not held.is_empty() {
        address = held.remove(Int(pick) % held.size)
        heap.free(address)
        stack.push(address)
        done.push((call, address))
      }
    }

    expect heap.next_free(5) == stack.reversed()
  }

  for (call, address) in reverse done {
    if call is :allocate { heap.free(address) } else { expect heap.allocate() == address }
  }

  expect heap.bytes() == start
}
