// A reversible allocator of equal-sized blocks.
//
// The free list is a stack that's threaded through the free blocks. `allocate` pops it and `free`
// pushes it, and a block is all zeros both when it's handed out and when it's taken back. Neither
// call destroys any information, so each is the other's exact inverse.

// A block's position in the heap.
pub type Address = u32

// The part of a block that belongs to its user.
pub type Contents = [u32; 3]
pub const cleared: Contents = [0, 0, 0]

// No block has this address, so it ends the free list.
pub const null: Address = 0xffff_ffff

// The link of a block that has been handed out.
const in_use: u32 = 0xffff_fffe

pub type Capacity = Int where 0 <= it <= in_use

pub const header_size = 4
pub const block_size = 16

// A free block's link is the address of the one below it on the stack.
type Block { link: u32, contents: Contents }

pub data Full {}
pub type Refusal = not_in_use | not_cleared

// `stack` is the free list written out from bottom to top, for the proofs. It isn't compiled.
pub type Heap { top: Address, blocks: List<Block>, stack: ProofOnly<List<Address>> }
  claim @blocks.size <= in_use
  // The stack has only blocks that are free and cleared, and has none twice.
  claim every address in @stack {
    address < @blocks.size
      and @blocks[address].link != in_use
      and @blocks[address].contents == cleared
  }
  claim every j in 0..@stack.size {
    every i in 0..j { @stack[i] != @stack[j] }
  }
  // No free block is lost from it.
  claim every address in 0..@blocks.size {
    @blocks[address].link == in_use or @stack.has(u32(address))
  }
  // The links spell it out.
  claim @top == below(@stack, @stack.size)
  claim every i in 0..@stack.size {
    @blocks.get(@stack[i]) is some(block) and block.link == below(@stack, i)
  }

spec fn below(stack: [Address], height: Int) -> Address {
  if 1 <= height <= stack.size { stack[height - 1] } else { null }
}

// Makes a heap whose blocks are all free, with block 0 on top of the stack.
pub fn Heap.new(capacity: Capacity) -> Heap {
  claim result.capacity() == capacity
  claim every address: Address { not result.is_in_use(address) }

  blocks = List.filled_by(capacity, address => Block {
    link: if address + 1 < capacity { u32(address + 1) } else { null },
    contents: cleared,
  })

  spec stack = range_list(0, capacity).map(i => u32.wrap(capacity - 1 - i))
  prove every address in 0..capacity { stack[capacity - 1 - address] == address }
  Heap { top: if capacity > 0 { 0 } else { null }, blocks, stack: proof_only(stack) }
}

// Makes a heap with just these blocks free, from the top of the stack down. The others are in use,
// and cleared.
pub fn Heap.with_free_list(capacity: Capacity, free: [Address]) -> Heap {
  proved require every j, address in free {
    address < capacity and every i in 0..j { free[i] != address }
  }

  claim result.capacity() == capacity and result.free_list() == free.reversed()
  claim every address: Address {
    result.is_in_use(address) == (address < capacity and not free.has(address))
  }

  claim never panics

  blocks = List.filled(capacity, Block { link: in_use, contents: cleared })
  var heap = Heap { top: null, blocks, stack: proof_only([]) }
  for at, address in reverse free {
    invariant heap.capacity() == capacity and heap.free_list() == free[at..].reversed()

    heap.free(address) catch _ { panic("a free block is named twice, or isn't in the heap") }
  }

  heap
}

pub fn Heap.capacity(self) -> Size { @blocks.size }

pub fn Heap.is_in_use(self, address: Address) -> Bool {
  address < @blocks.size and @blocks[address].link == in_use
}

// What a block holds, or none if it isn't in use.
pub spec fn Heap.block(self, address: Address) -> Contents? {
  if @is_in_use(address) { @read(address) } else { none }
}

// The free list, from bottom to top.
pub spec fn Heap.free_list(self) -> [Address] {
  claim not result.has(null)

  @stack
}

// There's nothing to a heap but its free list and the contents of the blocks in use.
pub proof fn is_only_its_blocks(a: Heap, b: Heap) {
  require a.capacity() == b.capacity(), a.free_list() == b.free_list()
  require every address: Address { a.block(address) == b.block(address) }
  claim identical(a, b)
}

// Pops a cleared block off the free list.
pub fn Heap.allocate(edit self) -> Address fails Full {
  claim fails == every address in 0..@capacity() { (old self).is_in_use(u32(address)) }
  claim if fails { identical(self, old self) }
  claim if succeeds { not (old self).is_in_use(result) and @is_in_use(result) }
  claim if succeeds {
    @read(result) == cleared and @differs_only_at(result, old self)
  }

  claim fails == (old self).free_list().is_empty()
  claim if succeeds { (old self).free_list() == @free_list() + [result] }

  claim never panics
  claim never allocates
  claim terminates

  address = @top
  if address == null { fail Full {} }
  @top = replace(edit @blocks[address].link, in_use)
  @stack = proof_only(@stack[..@stack.size - 1])
  address
}

// Pushes a block onto the free list. Wiping it here would destroy information, so its user has to
// have moved the contents elsewhere and cleared it.
pub fn Heap.free(edit self, address: Address) fails Refusal {
  claim succeeds == ((old self).is_in_use(address) and (old self).read(address) == cleared)
  claim if fails { identical(self, old self) }
  claim if succeeds {
    not @is_in_use(address) and @differs_only_at(address, old self)
  }

  claim if succeeds { @free_list() == (old self).free_list() + [address] }

  claim never panics
  claim never allocates
  claim terminates

  if not @is_in_use(address) { fail Refusal.not_in_use }
  if @blocks[address].contents != cleared { fail Refusal.not_cleared }
  @blocks[address].link = replace(edit @top, address)
  @stack = proof_only(@stack + [address])
}

pub fn Heap.read(self, address: Address) -> Contents {
  require @is_in_use(address)

  @blocks[address].contents
}

pub fn Heap.write(edit self, address: Address, contents: Contents) {
  require @is_in_use(address)
  claim @is_in_use(address) and @read(address) == contents
  claim @differs_only_at(address, old self) and @free_list() == (old self).free_list()

  @blocks[address].contents = contents
}

pub spec fn Heap.differs_only_at(self, address: Address, other: Heap) -> Bool {
  @blocks.size == other.blocks.size
    and every i in 0..@blocks.size { i == address or @blocks[i] == other.blocks[i] }
}

// Returns the first addresses on the free list, from the top down.
pub fn Heap.next_free(self, count: Size) -> List<Address> {
  var addresses = List<Address>(), address = @top
  while address != null and addresses.size < count {
    addresses.push(address)
    address = @blocks[address].link
  }

  addresses
}

// Returns all of the heap's memory: the top of the free list, and then each block with its link.
pub fn Heap.bytes(self) -> List<u8> {
  claim result.size == header_size + block_size * @blocks.size and result.le32(0) == @top
  claim every address, block in @blocks { holds_block(result, address, block) }

  var bytes = List<u8>()
  bytes.reserve(header_size + block_size * @blocks.size)
  bytes.put_le32(@top)
  for address, block in @blocks {
    invariant bytes.size == header_size + block_size * address and bytes.le32(0) == @top
    invariant every done in 0..address { holds_block(bytes, done, @blocks[done]) }

    bytes.put_le32(block.link)
    bytes.put_le32(block.contents[0])
    bytes.put_le32(block.contents[1])
    bytes.put_le32(block.contents[2])
  }

  bytes
}

// The bytes are all that there is to a heap.
pub proof fn bytes_are_everything(a: Heap, b: Heap) {
  require a.bytes() == b.bytes()
  claim identical(a, b)

  links_spell_one_stack(a, b, a.stack.size, b.stack.size)
}

proof fn links_spell_one_stack(a: Heap, b: Heap, height_a: Int, height_b: Int) {
  require 0 <= height_a <= a.stack.size, 0 <= height_b <= b.stack.size
  require a.blocks == b.blocks, below(a.stack, height_a) == below(b.stack, height_b)
  decreases height_a
  claim a.stack[..height_a] == b.stack[..height_b]

  if height_a > 0 and height_b > 0 { links_spell_one_stack(a, b, height_a - 1, height_b - 1) }
}

spec fn holds_block(bytes: [u8], address: Int, block: Block) -> Bool {
  at = header_size + block_size * address
  holds_word(bytes, at, block.link)
    and holds_word(bytes, at + 4, block.contents[0])
    and holds_word(bytes, at + 8, block.contents[1])
    and holds_word(bytes, at + 12, block.contents[2])
}

spec fn holds_word(bytes: [u8], at: Int, word: u32) -> Bool {
  0 <= at <= bytes.size - 4 and little_endian(bytes[at..at + 4]) == word
}

// A claim can't make calls that edit, so these two functions state the laws. Nothing calls them.

pub fn free_undoes_allocate(edit heap: Heap) {
  claim identical(heap, old heap)
  claim never panics

  address = heap.allocate() catch _ { return }
  heap.free(address) catch _ { panic("a fresh block was refused") }
}

pub fn allocate_undoes_free(edit heap: Heap, address: Address) {
  claim identical(heap, old heap)
  claim never panics

  heap.free(address) catch _ { return }
  again = heap.allocate() catch _ { panic("a freed block was lost") }
  if again != address { panic("another block was handed out") }
}
