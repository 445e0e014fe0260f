#!/bin/sh
# Releases a program whose own claim rests on the package's, which it then has to prove again with
# no saved proofs. That takes minutes, so the gate doesn't run it. Run it from the package's folder.
set -e

. test/support/new_importer.sh
new_importer importer

cat > src/main.stet <<'END'
import local/forkheap { Block, Heap, Worker }

fn serve(edit heap: Heap, parent: Worker, theme: Block) {
  claim heap.sees(parent, theme) == (old heap).sees(parent, theme)

  worker = heap.fork(parent)
  heap.write(worker, theme, 0, "<body>")
  heap.free(worker, heap.resize(worker, theme, 5000))
  _ = heap.allocate(worker, 8, :busy)
  _ = heap.take_copies(worker)
  heap.exit(worker)
}

fn main() {
  var heap = Heap.new(10)
  parent = heap.first_worker()
  theme = heap.allocate(parent, 6, :read_mostly)
  heap.write(parent, theme, 0, "<html>")
  serve(edit heap, parent, theme)
  Console.print(heap.read(parent, theme).utf8_lossy())
}
END

stet release --fresh
test "$(out/main)" = "<html>"
