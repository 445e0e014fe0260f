// Runs the heap beside its plain version, and compares all that every worker can see.

import forkheap { Block, Heap, PageCopy, Usage, Worker }
import random
import ./plain { PlainBlock, PlainHeap, PlainHole, PlainWorker, padded }
import ./start { start }

// A Pick chooses a worker, a block or a position, modulo the number that there are.
type Pick = u32
type BlockSize = Int where 0 <= it <= 3 * 4096
type Capacity = Int where 0 <= it <= 12

type Change = Int where -300 <= it <= 300
type WholePages = Int where 0 <= it <= 3
type NewSize = exactly(BlockSize) | changed_by(Change) | pages(WholePages)

type Action =
  | allocate(BlockSize, Usage)
  | free(Pick)
  | write(Pick, Pick, Pick)
  | resize(Pick, NewSize, Pick)
  | misuse(Pick)
  | take_copies
  | fork
  | exit

// `seen` has every block that any worker has been given, including those that it has freed.
type Pair {
  heap: Heap,
  plain: PlainHeap,
  workers: List<Worker>,
  seen: List<Block> = [],
  steps: Int = 0,
}

fn Pair.new(capacity: Size) -> Pair {
  (heap, parent, _) = start<0>([], pages: capacity)
  Pair { heap, plain: PlainHeap { capacity, workers: [PlainWorker {}] }, workers: [parent] }
}

fn Pair.act(edit self, pick: Pick, action: Action) {
  who = pick % @workers.size
  count = @plain.workers[who].blocks.size
  @steps += 1
  match action {
    :allocate(size, usage) => @allocate(who, size, usage)
    :free(which) => if count > 0 { @free(who, which % count) }
    :write(which, offset, size) => if count > 0 { @write(who, which % count, offset, size) }
    :resize(which, size, cut) => if count > 0 { @resize(who, which % count, size, cut) }
    :misuse(which) => if @seen.size > 0 { @misuse(who, @seen[which % @seen.size]) }
    :take_copies => expect @heap.take_copies(@workers[who]) == @plain.take_copies(who)
    :fork => {
      @workers.push(@heap.fork(@workers[who]))
      @plain.fork(who)
    }
    :exit => if @workers.size > 1 {
      @heap.exit(@workers.remove(who))
      _ = @plain.workers.remove(who)
    }
  }

  @compare()
}

// What a worker had before an allocation or a resize.
data Before {
  blocks: List<Block>,
  copies: List<PageCopy>,
  private_holes: List<PlainHole>,
  kept_pages: List<Size>,
  has_unused_page: Bool,
}

fn Pair.before_call(self, who: Size) -> Before {
  report = @heap.report(@workers[who])
  Before {
    blocks: @plain.workers[who].blocks.map(each => each.block),
    copies: report.copies,
    private_holes: report.private_pages.flat_map(page => @plain.holes(who, page)),
    kept_pages: @plain.kept_pages(who),
    has_unused_page: report.private_pages.size + report.shared_page_count < @plain.capacity,
  }
}

// This check and the next hold whatever order the plain version tries its places in.
fn Pair.check_copies(self, who: Size, before: Before, size: Size) {
  copies = @heap.report(@workers[who]).copies
  expect copies.size <= before.copies.size + 1
  if before.private_holes.any(hole => hole.size >= size) { expect copies == before.copies }
}

// Checks where a new or moved block went.
fn Pair.check_place(self, who: Size, before: Before, block: Block, usage: Usage) {
  expect before.blocks.all(other => {
    other.address + other.size <= block.address or block.address + block.size <= other.address
  })

  if before.has_unused_page {
    expect @plain.usages_on(who, block.address / 4096).all(each => each == usage)
    expect not before.kept_pages.has(block.address / 4096)
  }
}

fn Pair.allocate(edit self, who: Size, size: Size, usage: Usage) {
  worker = @workers[who]
  before = @before_call(who)
  block = @plain.allocate(who, size, usage) else {
    expect @heap.allocate(worker, size, usage) fails :out_of_room
    return
  }

  expect @heap.allocate(worker, size, usage) == block
  @seen.push(block)
  @check_copies(who, before, size)
  @check_place(who, before, block, usage)
}

fn Pair.free(edit self, who: Size, index: Size) {
  before = @heap.pages_in_use()
  @heap.free(@workers[who], @plain.workers[who].blocks[index].block)
  @plain.free(who, index)
  expect @heap.pages_in_use() <= before
}

fn Pair.write(edit self, who: Size, index: Size, offset_pick: Pick, size_pick: Pick) {
  block = @plain.workers[who].blocks[index].block
  offset = offset_pick % (block.size + 1)
  bytes = List.filled_by(size_pick % (block.size - offset + 1), at => u8((@steps + at) % 251))
  @heap.write(@workers[who], block, offset, bytes, "step {@steps}")
  @plain.write(who, index, offset, bytes, "step {@steps}")
}

fn Pair.resize(edit self, who: Size, index: Size, new_size: NewSize, cut: Pick) {
  worker = @workers[who]
  var block = copy @plain.workers[who].blocks[index].block

  // A Block that's a few bytes short still matches, and then its size is the one that counts.
  if cut % 4 == 0 and block.size > 0 { block.size -= cut / 4 % ((block.size - 1) % 16 + 1) }
  size = match new_size {
    :exactly(bytes) => bytes
    :changed_by(change) => max(block.size + change, 0)
    :pages(count) => count * 4096
  }

  before = @before_call(who)
  pages_before = @heap.pages_in_use()
  usage = @plain.workers[who].blocks[index].usage
  resized = @plain.resize(who, index, block, size, "step {@steps}") else {
    expect @heap.resize(worker, block, size) fails :out_of_room
    return
  }

  expect @heap.resize(worker, block, size, "step {@steps}") == resized
  @seen.push(resized)
  @check_copies(who, before, size)
  if resized.address != block.address { @check_place(who, before, resized, usage) }
  if size <= block.size {
    expect resized.address == block.address and @heap.pages_in_use() <= pages_before
    expect @heap.report(worker).copies == before.copies
  }
}

// Makes calls that have to be refused. The comparison afterward shows that they changed nothing.
fn Pair.misuse(edit self, who: Size, block: Block) {
  worker = @workers[who]
  is_live = @plain.workers[who].blocks.any(each => {
    each.block.address == block.address and padded(each.block.size) == padded(block.size)
  })

  if is_live {
    expect @heap.write(worker, block, 0, List.filled(block.size + 1, u8(1))) fails :out_of_bounds
  } else {
    expect @heap.write(worker, block, 0, "x") fails :no_such_block
    expect @heap.free(worker, block) fails :no_such_block
    expect @heap.resize(worker, block, 100) fails :no_such_block
  }
}

// Makes each call with numbers that are too large for it. Again, that has to change nothing.
fn Pair.overreach(edit self, who: Size, block: Block, nudge: Change) {
  worker = @workers[who]
  limit = @plain.capacity * 4096
  top = (@plain.workers[who].pages.keys().max() else 0) * 4096 + 4096
  var buffer = [u8(0)]

  // A number past the worker's last page can't be one of its addresses, offsets or sizes.
  for huge in near_edges(limit, block.address, top, nudge).filter(near => near > top) {
    expect @heap.write(worker, block, huge, "x") fails :out_of_bounds
    expect @heap.read_into(worker, block, huge, edit buffer) fails :out_of_bounds
    @expect_no_such_block(worker, Block { ..block, address: huge }, huge)
    @expect_no_such_block(worker, Block { ..block, size: huge }, huge)
    @expect_no_such_block(worker, Block { address: huge, size: huge }, huge)

    // It may still be a size that fits after that page, or where the block is.
    if top + huge > limit {
      expect @heap.allocate(worker, huge, :busy) fails :out_of_room
      if block.address + huge > limit {
        expect @heap.resize(worker, block, huge) fails :out_of_room
      }
    }
  }
}

// Lists numbers that are at or near an edge where the heap's arithmetic could go wrong. Others get
// there when they're added to the block's address, or to the end of the worker's last page.
fn near_edges(limit: Size, address: Size, top: Size, nudge: Change) -> List<Size> {
  edges = [
    limit,    // The worker's addresses end here.
    1 << 31,  // An i32 ends here.
    1 << 32,  // A u32 ends here.
    1 << 44,  // From this address on, a page's number doesn't fit a u32.
    1 << 48,  // No list can be longer than this.
    1 << 55,  // Two of these add up to the largest Size.
    1 << 56,  // This is the largest Size.
  ]

  edges
    .flat_map(edge => [edge, edge + nudge, edge - address + nudge, edge - top + nudge])
    .filter_map(near => Size.of(near))
}

fn Pair.expect_no_such_block(edit self, worker: Worker, stray: Block, huge: Size) {
  var buffer = [u8(0)]
  expect @heap.read(worker, stray) fails :no_such_block
  expect @heap.read_into(worker, stray, huge, edit buffer) fails :no_such_block
  expect @heap.write(worker, stray, huge, "x") fails :no_such_block
  expect @heap.resize(worker, stray, huge) fails :no_such_block
  expect @heap.free(worker, stray) fails :no_such_block
}

fn Pair.compare(self) {
  expect @heap.pages_in_use() == @plain.pages_in_use()
  for who, worker in @workers {
    expected = @plain.workers[who]
    for PlainBlock { block, bytes, .. } in expected.blocks {
      expect @heap.read(worker, block) == bytes
    }

    report = @heap.report(worker)
    expect report.private_pages == @plain.private_pages(who) and report.copies == expected.copies
    expect report.private_pages.size + report.shared_page_count == expected.pages.size
    expect report.note_bytes == @plain.note_bytes(who)
  }
}

test "the heap agrees with its plain version" (capacity: Capacity, steps: List<(Pick, Action)>) {
  var pair = Pair.new(capacity)
  for (pick, action) in steps { pair.act(pick, action) }
}

// Generated lists are short, so they seldom fill a heap and then pick holes in it.
test "they still agree after a long and crowded run" (seed: u32, capacity: Capacity) {
  set_time_limit(120s)
  var pair = Pair.new(capacity), rng = random.new(seed)
  pair.act_at_random(300, edit rng)
}

// A fit tree gets a second level at 16 pages, and a third at 256.
test "they agree on a full heap with holes under every row of the fit trees" (seed: u32) {
  set_time_limit(120s)
  var pair = Pair.new(300), rng = random.new(seed)
  for _ in 0..100 {
    // Kept pages have trees of their own, so some of the holes have to be on other pages.
    sizes: List<Size> = if rng.chance(0.5) {
      [3 * 4096 - rng.below(4096)]
    } else {
      [2 * 4096, 4096 - rng.below(2048)]
    }

    for size in sizes { pair.allocate(0, size, any_usage(edit rng)) }
  }

  expect pair.heap.pages_in_use() == 300

  pair.act(0, :fork)
  pair.act_at_random(100, edit rng)
}

// The tree of unused pages has one number for all the gaps of 255 pages or more.
test "they agree on blocks and gaps of about 255 pages" (seed: u32) {
  set_time_limit(120s)
  var pair = Pair.new(1100), rng = random.new(seed)
  var lengths = [254, 255, 256, 258]
  rng.shuffle(edit lengths)
  for pages in lengths {
    pair.allocate(0, pages * 4096, :read_mostly)
    pair.allocate(0, 4096, :busy)  // This keeps the gaps apart.
  }

  pair.act(0, :fork)
  for index in 0..lengths.size { pair.free(1, index) }
  expect pair.heap.report(pair.workers[1]).shared_page_count == lengths.size

  for _ in 0..8 {
    size = rng.between(254, 259) * 4096 - rng.below(4096)
    pair.allocate(pair.workers.size - 1, size, any_usage(edit rng))
    pair.compare()
    pair.act_at_random(3, edit rng)
  }
}

test "any size, offset or address that's too large is refused" (
  seed: u32,
  capacity: Capacity,
  nudge: Change,
) {
  set_time_limit(120s)
  var pair = Pair.new(each(capacity, 1 << 44)), rng = random.new(seed)
  pair.act_at_random(30, edit rng)
  who = rng.below(pair.workers.size)
  for block in pair.plain.workers[who].blocks.map(each => each.block) {
    pair.overreach(who, block, nudge)
  }

  pair.compare()
}

fn Pair.act_at_random(edit self, steps: Size, edit rng: random.Rng) {
  for _ in 0..steps {
    pick = any_pick(edit rng)
    @act(pick, any_action(edit rng, may_fork: @workers.size < 5))
    if rng.chance(0.05) { @act(any_pick(edit rng), :take_copies) }
    if rng.chance(0.3) { @act(any_pick(edit rng), any_resize(edit rng)) }
  }
}

fn any_usage(edit rng: random.Rng) -> Usage { Usage.all[rng.below(2)] }

fn any_pick(edit rng: random.Rng) -> Pick { u32(rng.below(1 << 32)) }

fn any_resize(edit rng: random.Rng) -> Action {
  size: NewSize = match rng.below(6) {
    0 => :exactly(rng.below(3 * 4096))
    1 => :pages(rng.below(4))
    2 | 3 => :changed_by(rng.below(40) - 20)
    else => :changed_by(rng.below(600) - 300)
  }

  :resize(any_pick(edit rng), size, any_pick(edit rng))
}

fn any_action(edit rng: random.Rng, may_fork: Bool) -> Action {
  match rng.below(20) {
    0..=8 => {
      limit = [64, 600, 600, 2000, 4200, 9000][rng.below(6)]
      :allocate(rng.below(limit), any_usage(edit rng))
    }
    9..=13 => :free(any_pick(edit rng))
    14 | 15 => :write(any_pick(edit rng), any_pick(edit rng), any_pick(edit rng))
    16 => :misuse(any_pick(edit rng))
    17 | 18 if may_fork => :fork
    else => :exit
  }
}
