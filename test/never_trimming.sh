#!/bin/sh
# Releases programs that import the package and say `must only panic explicitly`. Each write that
# stays within the size that was allocated has to be proved.
set -eu

package=$PWD
project=$(mktemp -d)
trap 'rm -rf "$project"' EXIT

cd "$project"
stet new . tool empty
stet add "$package" plant/marksplit
echo '  may use Random' >> package.stet

# Releases a program whose function `record` has this body.
release() {
  cat > src/main.stet <<END
must only panic explicitly

import plant/marksplit { ObjectHeap }

fn record(edit heap: ObjectHeap, reading: u64) {
$1
}

fn main() {
  var heap = ObjectHeap.new(1 << 20)
  record(edit heap, 7)
}
END
  stet release --no-tests
}

release '  sample = heap.allocate(1, 8)
  heap.set_reference(sample, 0, none)
  heap.bytes(sample).store_le64(0, reading)'

release '  first = heap.allocate(0, 8)
  second = heap.allocate(0, 8)
  heap.bytes(first).store_le64(0, reading)
  heap.bytes(second).store_le64(0, reading)'

release '  sample = heap.allocate(0, 800)
  for i in 0..100 { heap.bytes(sample).store_le64(8 * i, reading) }'

# A write to bytes that were trimmed off is refused.
if release '  sample = heap.allocate(1, 8)
  heap.set_reference(sample, 0, none)
  heap.trim(sample, 4)
  heap.bytes(sample).store_le64(0, reading)' > refusal.txt 2>&1; then
  echo 'a write past the trimmed size was released'
  exit 1
fi

grep 'src/main.stet:9:3: error: unproved' refusal.txt
