#!/bin/sh
# Releases programs that import the package, each in a new project, with no help from the cache.
set -e

. test/support/new_importer.sh

# Makes a project with this name, whose program is on standard input, and releases it.
release() {
  new_importer "$1"
  cat > src/main.stet
  stet release --fresh

  # An importer doesn't get this package's saved proofs, and its search for them varies with the
  # calls that it makes. So a program with no claims of its own mustn't have to prove any. If one
  # that makes every call needn't, nor need one that makes fewer.
  if ! grep -q "has no proved claims" out/main.report; then
    echo "Releasing $1 had to prove some of the package's claims. See NOTES.md, rule 12." >&2
    exit 1
  fi
}

# Prints README.md's first block of code in this language.
readme_block() {
  awk -v fence='```'"$1" '$0 == fence { inside = 1; next } inside && $0 == "```" { exit } inside' \
    "$package/README.md"
}

readme_block stet > "$scratch/example.stet"
release example < "$scratch/example.stet"
out/main > released.txt
readme_block text | diff - released.txt

release every_call <<'END'
import codec
import local/forkheap { Heap }

fn main() {
  var heap = Heap.new(10), buffer = [u8(0); 2]
  parent = heap.first_worker()
  block = heap.allocate(parent, 4, :busy)
  heap.write(parent, block, 0, [1, 2, 3, 4])

  worker = heap.fork(parent)
  larger = heap.resize(worker, block, 5000, label: "grow")
  heap.read_into(worker, larger, 3, edit buffer)
  Console.print("{codec.hex(heap.read(parent, block))} {codec.hex(buffer)} {heap.pages_in_use()}")
  Console.print("{heap.report(worker)}")
  for page_copy in heap.take_copies(worker) { Console.print("{page_copy.cause}") }

  heap.free(worker, larger)
  heap.exit(worker)
  heap.exit(worker) catch problem { Console.print("{problem}") }
}
END

stet build -o built
./built > built.txt
out/main | diff built.txt -
diff - built.txt <<'END'
01020304 0400 3
2 private pages, 0 shared, 0 bytes of notes
  busy page 0 was copied by a resize to 5,000 bytes at 0x0 (grow)
a resize to 5,000 bytes at 0x0 (grow)
the worker isn't running on this heap
END
