#!/bin/sh
# Releases programs that import the package and say `must only panic explicitly`. Each write that
# stays within the size that was allocated has to be proved.
set -eu

. test/helpers/importer.sh

release_record '  sample = heap.allocate(1, 8)
  heap.set_reference(sample, 0, none)
  heap.bytes(sample).store_le64(0, reading)'

release_record '  first = heap.allocate(0, 8)
  second = heap.allocate(0, 8)
  heap.bytes(first).store_le64(0, reading)
  heap.bytes(second).store_le64(0, reading)'

release_record '  sample = heap.allocate(0, 800)
  for i in 0..100 { heap.bytes(sample).store_le64(8 * i, reading) }'

# A program that does trim knows the size of an object that it hasn't trimmed since allocating it.
release_record '  heap.trim(heap.allocate(0, 8), 4)
  sample = heap.allocate(1, 800)
  heap.set_reference(sample, 0, none)
  for i in 0..100 { heap.bytes(sample).store_le64(8 * i, reading) }
  heap.trim(sample, 8)'

# No call but `trim` may make the prover forget an object's size. So this program has a function for
# each call, and for each way to make it between allocating an object and writing to it.
cat > src/main.stet <<'END'
must only panic explicitly

import plant/marksplit { Object, ObjectHeap }
END

n=0
while read -r call; do
  n=$((n + 1))
  allocate='var roots = [heap.allocate(1, 16), heap.allocate(1, 16)]'
  write='heap.bytes(roots[0]).store_le64(8, 7)'
  cat >> src/main.stet <<END

fn straight_$n(edit heap: ObjectHeap) {
  $allocate
  $call
  $write
}

fn looping_$n(edit heap: ObjectHeap) {
  $allocate
  for _ in 0..10 {
    $call
    $write
  }
}

fn calling_$n(edit heap: ObjectHeap) {
  $allocate
  recurse_$n(edit heap, edit roots, 10)
  $write
}

fn recurse_$n(edit heap: ObjectHeap, edit roots: [Object; 2], depth: Size) {
  $call
  if depth > 0 { recurse_$n(edit heap, edit roots, depth - 1) }
}
END
done <<'END'
_ = heap.allocate(1, 8)
heap.set_reference(roots[0], 0, heap.reference(roots[1], 0))
heap.bytes(roots[0]).fill(1)
heap.bytes(roots[1]).fill(1)
_ = heap.collect(edit roots)
_ = heap.compact(edit roots)
_ = heap.make_room(edit roots, 64)
END

{
  printf '\nfn main() {\n  var heap = ObjectHeap.new(1 << 20)\n'
  for i in $(seq $n); do
    for way in straight looping calling; do echo "  ${way}_$i(edit heap)"; done
  done
  echo '}'
} >> src/main.stet
stet release --no-tests
out/main
