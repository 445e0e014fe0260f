#!/bin/sh
# Uses the heap from another package. The tests in tests/ are inside this one, so they may do more.
set -e

. test/support/new_importer.sh
new_importer importer

# An importer can write all that those tests do.
mkdir tests
for file in "$package"/tests/*.tests; do
  sed 's|^import forkheap|import local/forkheap|' "$file" > "tests/$(basename "$file")"
done
stet check

cat > src/main.stet <<'END'
import local/forkheap { Heap, Worker }

fn main() {
  var heap = Heap.new(1), names = Map<Worker, Text>()
  parent = heap.first_worker()
  exited = heap.fork(parent)
  heap.exit(exited)
  replacement = heap.fork(parent)

  names[parent] = "parent"
  names[exited] = "exited"
  names[replacement] = "replacement"
  Console.print("{names[heap.first_worker()]} {names.size} {exited == replacement}")
}
END

test "$(stet run src/main.stet)" = "parent 3 false"
