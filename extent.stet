// Works out which granules and pages a block covers. The proofs check this against the spec
// functions in specs/blocks.stet, such as Block.end, so neither should call the other.

part of forkheap

// Returns the number of granules that a block takes. An empty one still needs its own address.
fn length_of(size: Size) -> Size { max(size.ceil_div(granule_size), 1) }

// Returns the number of unused pages that a block takes.
fn page_count_of(size: Size) -> Size { length_of(size).ceil_div(granules_per_page) }

// Returns the address after the granules that a block takes. For one that a caller has only asked
// for, that may be too large for a Size.
fn end_of(block: Block) -> Int { block.address + length_of(block.size) * granule_size }

fn first_page_of(block: Block) -> Page { block.address / page_size }

fn last_page_of(block: Block) -> Page { (end_of(block) - 1) / page_size }

// Returns the granule of its first page at which a block starts.
fn start_of(block: Block) -> Granule { block.address % page_size / granule_size }

// Returns where a block's piece on this page ends, in granules.
fn end_on(block: Block, page: Page) -> Length {
  min(end_of(block) / granule_size - page * granules_per_page, granules_per_page)
}

// Counts a block's granules that lie past its first page.
fn overflow_of(block: Block) -> Size { max(length_of(block.size) - granules_per_page, 0) }

// The part of a range of addresses that's on one page.
data Piece { page: Page, offset: Size, size: Size }

spec fn Piece.from(self) -> Int { @offset / granule_size }
spec fn Piece.to(self) -> Int { @from() + @size / granule_size }

// This is the piece that each_piece visits at an address, in a range that has this end.
spec fn Piece.is_at(self, address: Int, end: Int) -> Bool {
  address < end
    and @page == address / page_size
    and @offset == address % page_size
    and @size == min(end - address, page_size - @offset)
}

// Each piece comes with a count of the range's bytes before it.
fn each_piece(address: Size, size: Size, visit: fn(Int, Piece)) {
  var done: Size = 0
  while done < size {
    at = address + done
    offset = at % page_size
    piece = Piece { page: at / page_size, offset, size: min(size - done, page_size - offset) }
    visit(done, piece)
    done += piece.size
  }
}
