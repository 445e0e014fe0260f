import forkheap { Block, page_size }
import ./start { start }

test "a block begins as zeros, and keeps what's written to it" {
  var (heap, worker, _) = start<0>([])
  block = heap.allocate(worker, 5, :busy)
  heap.write(worker, block, 1, "abc")
  expect heap.read(worker, block) == [0, 'a', 'b', 'c', 0]

  var buffer = [u8(0); 2]
  heap.read_into(worker, block, 2, edit buffer)
  expect buffer == ['b', 'c']
}

test "neighboring holes join, and are cleared when they're reused" {
  var (heap, worker, _) = start<0>([])
  blocks = List.filled_by(4, _ => heap.allocate(worker, 32, :busy))
  heap.write(worker, blocks[2], 0, "secret")
  heap.free(worker, blocks[1])
  heap.free(worker, blocks[2])
  joined = heap.allocate(worker, 64, :busy)
  expect joined.address == blocks[1].address
  expect heap.read(worker, joined) == List.filled(64, u8(0))
}

test "read-mostly and busy blocks get separate pages" {
  var (heap, worker, _) = start<0>([])
  for index in 0..20 {
    expect heap.allocate(worker, 100, :read_mostly).address == index * 112
    expect heap.allocate(worker, 100, :busy).address == page_size + index * 112
  }
}

test "a large block crosses pages, and in a full heap others can use the rest of its last one" {
  var (heap, worker, _) = start<0>([], pages: 3)
  large = heap.allocate(worker, 2 * page_size + 10, :busy)
  small = heap.allocate(worker, 16, :busy)
  expect small.address == 2 * page_size + 16 and heap.pages_in_use() == 3

  bytes = List.filled_by(large.size, index => u8(index % 251))
  heap.write(worker, large, 0, bytes)
  expect heap.read(worker, large) == bytes and heap.read(worker, small).all(byte => byte == 0)

  heap.free(worker, large)
  expect heap.pages_in_use() == 1
  heap.free(worker, small)
  expect heap.pages_in_use() == 0
}

test "empty blocks have different addresses" {
  var (heap, worker, _) = start<0>([])
  first = heap.allocate(worker, 0, :busy)
  expect heap.allocate(worker, 0, :busy) != first and heap.read(worker, first) == []
  expect heap.free(worker, first) succeeds
}

test "a block that doesn't fit is refused" {
  var (heap, worker, _) = start<0>([], pages: 2)
  expect heap.allocate(worker, each(2 * page_size + 1, 1 << 56), :busy) fails :out_of_room
  expect heap.allocate(worker, 2 * page_size, :busy) succeeds
  expect heap.allocate(worker, 0, :busy) fails :out_of_room
}

test "a block that was freed or made up is refused" {
  // This puts the freed block right behind the large one.
  var (heap, worker, _) = start<0>([], pages: 2)
  _ = heap.allocate(worker, page_size + 32, :busy)
  freed = heap.allocate(worker, 16, :busy)
  heap.free(worker, freed)
  wrong = each(
    freed,
    Block { address: 0, size: page_size },
    Block { address: 0, size: 1 << 56 },
    Block { address: 1, size: page_size + 32 },
    Block { address: 16, size: page_size + 16 },
    Block { address: page_size, size: 32 },
    Block { address: 1 << 56, size: 16 },
  )

  expect heap.free(worker, wrong) fails :no_such_block
  expect heap.read(worker, wrong) fails :no_such_block
  expect heap.write(worker, wrong, 0, "x") fails :no_such_block
}

test "reads and writes stop at the end of the block" {
  var (heap, worker, _) = start<0>([])
  block = heap.allocate(worker, 3, :busy)
  var buffer = [u8(0); 2]
  offset = each(2, 4, 1 << 56)
  expect heap.write(worker, block, offset, "ab") fails :out_of_bounds
  expect heap.read_into(worker, block, offset, edit buffer) fails :out_of_bounds
  expect heap.read(worker, block) == [0, 0, 0]
}
