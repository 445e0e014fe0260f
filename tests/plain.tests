// A slow and plain version of the heap, written from the rules in README.md and NOTES.md. It has no
// bitmaps, indexes or reference counts, and uses nothing of the package's but its data types.

import forkheap { Block, Cause, PageCopy, PageUsage, Resize, Usage, Write }

pub data PlainBlock { block: Block, usage: Usage, bytes: List<u8> }

// Two workers share a page if it has the same identity in both. It's noted if some room on it has
// been given up since it was last private.
pub data PlainPage { identity: Int, is_noted: Bool = false }

// A fork copies all of this, so that no worker can affect another's bytes.
pub data PlainWorker {
  blocks: List<PlainBlock> = [],  // These are in order of address.
  pages: Map<Size, PlainPage> = Map(),
  copies: List<PageCopy> = [],
}

pub data PlainHeap { capacity: Size, workers: List<PlainWorker>, last_identity: Int = 0 }

pub data PlainHole { address: Size, size: Size }

pub fn padded(size: Size) -> Size { max(size.round_up(16), 16) }

fn pages_under(address: Size, size: Size) -> List<Size> {
  if size == 0 { return [] }
  first = address / 4096
  List.filled_by((address + size - 1) / 4096 - first + 1, index => first + index)
}

pub fn PlainHeap.is_shared(self, who: Size, page: Size) -> Bool {
  identity = @workers[who].pages[page].identity
  @workers.count(worker => worker.pages.get(page)?.identity == identity) > 1
}

pub fn PlainHeap.private_pages(self, who: Size) -> List<Size> {
  @workers[who].pages.keys().filter(page => not @is_shared(who, page)).sorted()
}

pub fn PlainHeap.note_bytes(self, who: Size) -> Size {
  40 * @workers[who].pages.count((number, page) => page.is_noted and @is_shared(who, number))
}

pub fn PlainHeap.pages_in_use(self) -> Size {
  Set.of(@workers.flat_map(worker => worker.pages.map((_, page) => page.identity))).size
}

pub fn PlainHeap.usages_on(self, who: Size, page: Size) -> List<Usage> {
  @workers[who].blocks.filter_map(each => {
    last = each.block.address + padded(each.block.size) - 1
    if each.block.address / 4096 <= page <= last / 4096 { each.usage } else { none }
  })
}

// Lists the last page of each block that's larger than a page.
pub fn PlainHeap.kept_pages(self, who: Size) -> List<Size> {
  @workers[who].blocks.filter_map(each => {
    if each.block.size > 4096 { (each.block.address + each.block.size - 1) / 4096 } else { none }
  })
}

pub fn PlainHeap.holes(self, who: Size, page: Size) -> List<PlainHole> {
  var holes = List<PlainHole>(), at = page * 4096
  end = at + 4096
  for PlainBlock { block, .. } in @workers[who].blocks {
    if block.address >= end { break }
    if block.address > at {
      holes.push(PlainHole { address: at, size: block.address - at })
    }

    at = max(at, block.address + padded(block.size))
  }

  if at < end { holes.push(PlainHole { address: at, size: end - at }) }
  holes
}

pub fn PlainHeap.fork(edit self, who: Size) {
  for page in @private_pages(who) { @workers[who].pages[page].is_noted = false }
  @workers.push(PlainWorker { ..@workers[who], copies: [] })
}

pub fn PlainHeap.allocate(edit self, who: Size, size: Size, usage: Usage) -> Block? {
  block = Block { address: try @place_for(who, size, usage), size }
  @take_pages(who, block.address, padded(size), :allocation(block))
  @add_block(who, PlainBlock { block, usage, bytes: List.filled(size, u8(0)) })
  block
}

fn PlainHeap.place_for(self, who: Size, size: Size, usage: Usage) -> Size? {
  same: PageUsage = if usage == :busy { :busy } else { :read_mostly }
  other: PageUsage = if usage == :busy { :read_mostly } else { :busy }
  @private_fit(who, size, @pages_for(who, same))
    else @unused_fit(who, size)
    else @private_fit(who, size, @pages_for(who, :mixed))
    else @private_fit(who, size, @pages_for(who, other))
    else @private_fit(who, size, @kept_pages(who))  // Rule 3 puts this before any shared page.
    else @shared_fit(who, size, @pages_for(who, same))
    else @shared_fit(who, size, @pages_for(who, :mixed))
    else @shared_fit(who, size, @pages_for(who, other))
    else @shared_fit(who, size, @kept_pages(who))
}

// Makes the pages under these addresses private.
fn PlainHeap.take_pages(edit self, who: Size, address: Size, size: Size, cause: Cause) {
  for page in pages_under(address, size) {
    if not @workers[who].pages.has(page) { @give_new_page(who, page) }
    @copy_if_shared(who, page, cause)
  }
}

fn PlainHeap.add_block(edit self, who: Size, take added: PlainBlock) {
  @workers[who].blocks.push(added)
  @workers[who].blocks.sort_by(each => each.block.address)
}

pub fn PlainHeap.free(edit self, who: Size, index: Size) {
  block = @workers[who].blocks.remove(index).block
  @give_up(who, block.address, padded(block.size))
}

// `block` is the Block that was passed, which may be a little smaller than the one at the index.
pub fn PlainHeap.resize(
  edit self,
  who: Size,
  index: Size,
  block: Block,
  size: Size,
  label: Str,
) -> Block? {
  usage = @workers[who].blocks[index].usage
  address = try @place_for_resize(who, block, size, usage)
  resized = Block { address, size }
  cause = Cause.resize(Resize { from: block, to: resized, label })
  if address != block.address {
    @take_pages(who, address, size, cause)
  } else if size > block.size {
    @take_pages(who, address + block.size, size - block.size, cause)
  }

  var bytes = @workers[who].blocks.remove(index).bytes
  bytes.truncate(min(block.size, size))
  bytes.grow_to(size, 0)
  @add_block(who, PlainBlock { block: resized, usage, bytes })
  reused = if address == block.address { min(padded(size), padded(block.size)) } else { 0 }
  @give_up(who, block.address + reused, padded(block.size) - reused)
  resized
}

fn PlainHeap.place_for_resize(self, who: Size, block: Block, size: Size, usage: Usage) -> Size? {
  if size <= block.size { return block.address }
  has_room = @has_room_at(who, block, size)
  adds_on_shared_page = @has_shared_page(who, block.address + block.size, size - block.size)
  if has_room and (not adds_on_shared_page or size > 4096) { return block.address }

  elsewhere = @place_for(who, size, usage)
  if elsewhere is some(address) and not @has_shared_page(who, address, size) { return address }
  if has_room { block.address } else { elsewhere }
}

fn PlainHeap.has_room_at(self, who: Size, block: Block, size: Size) -> Bool {
  end = block.address + padded(size)
  pages = pages_under(block.address, padded(size))
  further_pages = pages[pages_under(block.address, padded(block.size)).size..]
  not @workers[who].blocks.any(other => block.address < other.block.address < end)
    and end <= @capacity * 4096
    and (pages.size == 1 or (size > 4096 and block.address % 4096 == 0))
    and further_pages.all(page => not @workers[who].pages.has(page))
}

fn PlainHeap.has_shared_page(self, who: Size, address: Size, size: Size) -> Bool {
  pages_under(address, size).any(page => @workers[who].pages.has(page) and @is_shared(who, page))
}

fn PlainHeap.give_up(edit self, who: Size, address: Size, size: Size) {
  edit worker = @workers[who]
  for page in pages_under(address, size) { worker.pages[page].is_noted = true }
  in_use =
    Set.of(worker.blocks.flat_map(each => pages_under(each.block.address, padded(each.block.size))))
  worker.pages.retain((page, _) => in_use.has(page))
}

pub fn PlainHeap.write(edit self, who: Size, index: Size, offset: Size, bytes: [u8], label: Str) {
  block = @workers[who].blocks[index].block
  for page in pages_under(block.address + offset, bytes.size) {
    @copy_if_shared(who, page, :write(Write { block, offset, size: bytes.size, label }))
  }

  @workers[who].blocks[index].bytes[offset..offset + bytes.size].copy_from(bytes)
}

pub fn PlainHeap.take_copies(edit self, who: Size) -> List<PageCopy> {
  taken = @workers[who].copies
  @workers[who].copies = []
  taken
}

fn PlainHeap.page_usage(self, who: Size, page: Size) -> PageUsage {
  usages = @usages_on(who, page)
  if not usages.has(:busy) {
    :read_mostly
  } else if usages.has(:read_mostly) {
    :mixed
  } else {
    :busy
  }
}

// Lists the pages that have this usage and aren't kept.
fn PlainHeap.pages_for(self, who: Size, usage: PageUsage) -> List<Size> {
  kept = @kept_pages(who)
  @workers[who].pages.keys()
    .filter(page => not kept.has(page) and @page_usage(who, page) == usage)
    .sorted()
}

fn PlainHeap.private_fit(self, who: Size, size: Size, among: [Size]) -> Size? {
  pages = among.filter(page => not @is_shared(who, page))
  pages.flat_map(page => @holes(who, page)).first_where(hole => hole.size >= padded(size))?.address
}

fn PlainHeap.unused_fit(self, who: Size, size: Size) -> Size? {
  pages = pages_under(0, padded(size))
  for first in 0..=@capacity - pages.size {
    if pages.all(page => not @workers[who].pages.has(first + page)) { return first * 4096 }
  }

  none
}

fn PlainHeap.shared_fit(self, who: Size, size: Size, among: [Size]) -> Size? {
  pages = among.filter(page => @is_shared(who, page))
  holes = pages.flat_map(page => @holes(who, page))
  longest = try holes.min_by(hole => (-hole.size, hole.address))
  @holes(who, longest.address / 4096).first_where(hole => hole.size >= padded(size))?.address
}

fn PlainHeap.copy_if_shared(edit self, who: Size, page: Size, cause: Cause) {
  if not @is_shared(who, page) { return }
  @give_new_page(who, page)
  @workers[who].copies.push(PageCopy { page, usage: @page_usage(who, page), cause })
}

fn PlainHeap.give_new_page(edit self, who: Size, page: Size) {
  @last_identity += 1
  @workers[who].pages[page] = PlainPage { identity: @last_identity }
}
