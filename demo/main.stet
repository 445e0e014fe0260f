// A blogging platform loads its themes, clones 48 workers, and has each serve some requests.
//
// It runs twice. The second run imitates an ordinary allocator, which mixes all blocks together
// and writes a free-list link into each block that it frees.

import forkheap { Block, Heap, Usage, Worker, page_size }
import random

const theme_count = 200
const templates_per_theme = 30
const worker_count = 48
const requests_per_worker = 500

// The scratch is what's left over from parsing the theme. Each worker frees it as it starts.
data Theme { templates: List<Block>, views: Block, scratch: Block }

type Platform { heap: Heap, is_ordinary: Bool, rng: random.Rng }

fn Platform.load_theme(edit self, parent: Worker) -> Theme {
  usage: Usage = if @is_ordinary { :busy } else { :read_mostly }
  var templates = List<Block>()
  for _ in 0..templates_per_theme {
    text = "<p>post</p>".repeat(@rng.between(10, 150))
    template = @heap.allocate(parent, text.size, usage)
    @heap.write(parent, template, 0, text)
    templates.push(template)
  }

  views = @heap.allocate(parent, 8, :busy)
  Theme { templates, views, scratch: @heap.allocate(parent, 300, usage) }
}

fn Platform.free(edit self, worker: Worker, block: Block) {
  if @is_ordinary { @heap.write(worker, block, 0, [0; 8], "link a free list") }
  @heap.free(worker, block)
}

fn Platform.serve(edit self, worker: Worker, theme: Theme) {
  text = @heap.read(worker, theme.templates[@rng.below(theme.templates.size)])
  response = @heap.allocate(worker, text.size, :busy)
  @heap.write(worker, response, 0, text, "render a post")

  views = @heap.read(worker, theme.views).load_le64(0) + 1
  @heap.write(worker, theme.views, 0, views.le_bytes(), "count a view")
  @free(worker, response)
}

// Returns the workers once they've all served their requests.
fn Platform.run(edit self) -> List<Worker> {
  parent = @heap.first_worker()
  themes = List.filled_by(theme_count, _ => @load_theme(parent))
  Console.print("  the themes take {megabytes(@heap.pages_in_use())}")

  workers = List.filled_by(worker_count, _ => @heap.fork(parent))
  for worker in workers {
    for theme in themes { @free(worker, theme.scratch) }
    for _ in 0..requests_per_worker { @serve(worker, themes[@rng.below(themes.size)]) }
  }

  Console.print("  with {worker_count} workers, that's {megabytes(@heap.pages_in_use())}")
  workers
}

fn megabytes(pages: Size) -> Text { "{(F64(pages * page_size) / 1_000_000.0).to_fixed(1)} MB" }

fn new_platform(is_ordinary: Bool) -> Platform {
  Platform { heap: Heap.new(10_000), is_ordinary, rng: random.new(1) }
}

fn main() {
  Console.print("With forkheap:")
  var platform = new_platform(is_ordinary: false)
  workers = platform.run()
  Console.print("  the first has {platform.heap.report(workers[0])}")

  Console.print("With an ordinary allocator's habits:")
  var ordinary = new_platform(is_ordinary: true)
  ordinary_workers = ordinary.run()
  copies = ordinary.heap.report(ordinary_workers[0]).copies
  for_links =
    copies.count(each => each.cause is :write(write) and write.label == "link a free list")
  Console.print("  the first copied {copies.size} pages, and {for_links} were for its free list")
}
