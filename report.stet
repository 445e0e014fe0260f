// Says what a worker costs, and why.

part of forkheap

// A write, as it was passed to Heap.write. The offset is from the start of the block.
pub data Write { block: Block, offset: Size, size: Size, label: Text }

// A resize, with the Block that was passed to Heap.resize and the one that it returned.
pub data Resize { from: Block, to: Block, label: Text }

// The allocator itself only writes to a page to fill a block that's new or has grown.
pub type Cause = write(Write) | allocation(Block) | resize(Resize)

pub data PageCopy { page: Size, usage: PageUsage, cause: Cause }

pub data Report {
  // The numbers of the pages that no other worker holds, in order.
  private_pages: List<Size>,
  shared_page_count: Size,

  // The size of the notes that record this worker's frees on shared pages.
  note_bytes: Size,

  // Every copy that this worker has made since its copies were last taken, oldest first, even if
  // it no longer has that page.
  copies: List<PageCopy>,
}

// A note is a page number, and a bit for each granule of that page.
const note_size = 8 + granules_per_page / 8

pub fn Heap.report(self, worker: Worker) -> Report fails Problem {
  claim if @runs(worker) { succeeds } else { fails :no_such_worker }
  claim if succeeds { result.copies == @copies(worker) }
  claim every page: Size {
    if succeeds {
      result.private_pages.count_of(page) == Int(@is_private(worker, page))
    }
  } by {
    count_shows_private(self, worker, page)
  }

  claim if succeeds {
    result.private_pages.is_sorted()
      and result.shared_page_count == @shared_pages_below(worker, @machine.memory.top(worker.space))
  }

  space = @machine.space_of(worker)
  var private_pages = List<Size>(), shared_page_count: Size = 0
  for page in 0..@machine.memory.top(space) {
    invariant every each: Page {
      private_pages.count_of(each) == Int(each < page and @machine.memory.owns(space, each))
    }

    invariant private_pages.is_sorted() and every each in private_pages { each < page }
    invariant shared_page_count == @shared_pages_below(worker, page)

    frame = @machine.memory.frame_at(space, page) else continue
    if @machine.memory.is_shared(frame) { shared_page_count += 1 } else { private_pages.push(page) }
  }

  books = @machine.books[space]
  Report {
    private_pages,
    shared_page_count,
    note_bytes: books.notes.size * note_size,
    copies: books.copies,
  }
}

// Returns the copies that the worker's report would list, and leaves that list empty. The list's
// memory goes to the caller with it.
pub fn Heap.take_copies(edit self, worker: Worker) -> List<PageCopy> fails Problem {
  claim if (old self).runs(worker) { succeeds } else { fails :no_such_worker }
  claim if fails { identical(self, old self) }
  claim if succeeds {
    result == (old self).copies(worker) and @copies(worker) == []
  }

  // Putting the list back would give the very same heap, so nothing else has changed.
  claim if succeeds {
    identical(@machine.with_copies(worker.space, result), old @machine)
  }

  claim affects_only(old self, self, worker)
  claim every block: Block { @sees(worker, block) == (old self).sees(worker, block) }

  space = @machine.space_of(worker)
  taken = replace(edit @machine.books[space].copies, [])
  prove every each: SpaceId, page: Page {
    identical(@machine.state(each, page), (old @machine).state(each, page))
  }

  proof others_keep_blocks(old @machine, @machine, space)
  proof blocks_follow_pages(old @machine, space, @machine, space)
  taken
}

Report is Shown {
  fn text(self) -> Text {
    // There's one line for the totals and one for each copy, whatever the labels are.
    claim result.bytes.count_of('\n') == @copies.size
    claim every byte in result.bytes { byte == '\n' or not is_control(byte) }

    var text = "{@private_pages.size.with_noun("private page", "private pages")}, "
    text.add("{@shared_page_count} shared, {@note_bytes} bytes of notes")
    for page_copy in @copies { text.add("\n  {page_copy}") }
    text
  }
}

PageCopy is Shown {
  fn text(self) -> Text {
    claim is_one_line(result)

    kind = match @usage {
      :read_mostly => "read-mostly"
      :busy => "busy"
      :mixed => "mixed"
    }

    "{kind} page {@page} was copied by {@cause}"
  }
}

Cause is Shown {
  fn text(self) -> Text {
    claim is_one_line(result)

    match self {
      :write(write) => {
        address = write.block.address + write.offset
        "a write of {byte_count(write.size)} at 0x{address.hex(1)}{label_suffix(write.label)}"
      }
      :allocation(block) => "an allocation of {byte_count(block.size)} at 0x{block.address.hex(1)}"
      :resize(Resize { to, label, .. }) =>
        "a resize to {byte_count(to.size)} at 0x{to.address.hex(1)}{label_suffix(label)}"
    }
  }
}

fn byte_count(size: Size) -> Text { size.with_noun("byte", "bytes") }

fn label_suffix(label: Str) -> Text {
  claim is_one_line(result)

  if label.is_empty() { "" } else { " ({on_one_line(label)})" }
}

// Shows each control character as a space, so that a label can't break a line or imitate one.
fn on_one_line(label: Str) -> Text {
  claim is_one_line(result)

  var text = ""
  for char in label.chars {
    text.push_char(if Int(char) is 0..=31 | 127 { ' ' } else { char })
  }

  text
}
