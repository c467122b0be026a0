#!/bin/sh
# A program that says `must only panic explicitly`, and writes to bytes that it has trimmed off, has
# to be refused. The release searches at length before it gives up.
set -eu

package=$PWD
project=$(mktemp -d)
trap 'rm -rf "$project"' EXIT

cd "$project"
stet new . tool empty
stet add "$package" plant/marksplit
echo '  may use Random' >> package.stet

cat > src/main.stet <<'END'
must only panic explicitly

import plant/marksplit { ObjectHeap }

fn record(edit heap: ObjectHeap, reading: u64) {
  sample = heap.allocate(1, 8)
  heap.set_reference(sample, 0, none)
  heap.trim(sample, 4)
  heap.bytes(sample).store_le64(0, reading)
}

fn main() {
  var heap = ObjectHeap.new(1 << 20)
  record(edit heap, 7)
}
END

if stet release --no-tests > refusal.txt 2>&1; then
  echo 'a write past the trimmed size was released'
  exit 1
fi

grep 'src/main.stet:9:3: error: unproved' refusal.txt
