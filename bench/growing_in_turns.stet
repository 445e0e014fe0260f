// Grows 50 blocks to 10 MB each, in turns, by 1,000 bytes at a time. It compares resizing at each
// step with two ways of keeping room to spare.

import forkheap { Heap }

const final_size = 10_000_000
const step = 1000

// `room_for` returns the size to give a block that's too small for this many bytes.
fn grow_in_turns(title: Str, room_for: fn(Size) -> Size) {
  start = Clock.monotonic()
  var heap = Heap.new(1 << 20), moved = 0
  parent = heap.first_worker()
  var blocks = List.filled_by(50, _ => heap.allocate(parent, room_for(step), :read_mostly))
  for length in 0..final_size by step {
    for edit block in blocks {
      if length + step > block.size {
        larger = heap.resize(parent, block, room_for(length + step))
        if larger.address != block.address { moved += block.size }
        block = larger
      }

      heap.write(parent, block, length, [u8(7); step])
    }
  }

  elapsed = Clock.monotonic() - start
  Console.print(
    "{title}: {elapsed}, {(moved / 1_000_000).with_commas()} MB moved, {heap.pages_in_use()} pages"
  )
}

fn main() {
  grow_in_turns("allocate the final size", _ => final_size)
  grow_in_turns("double the size", needed => 2 * needed)
  grow_in_turns("resize at each step", needed => needed)
}
