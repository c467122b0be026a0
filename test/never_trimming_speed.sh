#!/bin/sh
# Counts the instructions of programs that import the package and never trim. Each has to be within a
# tenth of its count from before the package could trim, at commit 10c50bc.
set -eu

if [ "$(uname -m)" != x86_64 ] || ! command -v valgrind > /dev/null; then
  echo 'the counts are from Valgrind on x86-64' > "$SKIP_FILE"
  exit 0
fi

. test/helpers/importer.sh
: > too_slow.txt

# Takes a name and the old count in millions, and reads the program.
count() {
  cat > src/main.stet
  stet build --quiet -o tmp/main
  valgrind --tool=cachegrind --cache-sim=no --cachegrind-out-file=counts.txt -q tmp/main
  millions=$(($(sed -n 's/^summary: //p' counts.txt) / 1000000))
  echo "$1: $millions million instructions, and it was $2"
  if [ $((10 * millions)) -gt $((11 * $2)) ]; then echo "$1" >> too_slow.txt; fi
}

count 'counting references' 402 <<'END'
import plant/marksplit { ObjectHeap }

fn main() {
  var heap = ObjectHeap.new(1 << 24), total = 0
  wide = heap.allocate(100_000, 0)
  for i in 0..100_000 by 2 { heap.set_reference(wide, i, heap.allocate(0, 8)) }
  for _ in 0..500 {
    for i in 0..100_000 { if heap.reference(wide, i) is not none { total += 1 } }
  }

  Console.print("{total}")
}
END

count 'copying references' 853 <<'END'
import plant/marksplit { ObjectHeap }

fn main() {
  var heap = ObjectHeap.new(1 << 24)
  wide = heap.allocate(100_000, 0)
  other = heap.allocate(100_000, 0)
  for i in 0..100_000 { heap.set_reference(wide, i, heap.allocate(0, 8)) }
  for _ in 0..500 {
    for i in 0..100_000 { heap.set_reference(other, i, heap.reference(wide, i)) }
  }

  Console.print("{heap.reference(other, 77)?.address else 0}")
}
END

count 'summing a tree' 1693 <<'END'
import plant/marksplit { Object, ObjectHeap }

fn build(edit heap: ObjectHeap, depth: Int) -> Object {
  node = heap.allocate(2, 8)
  heap.bytes(node).store_le64(0, u64(depth))
  if depth > 1 {
    for i in 0..2 { heap.set_reference(node, i, build(edit heap, depth - 1)) }
  }

  node
}

fn sum(heap: ObjectHeap, node: Object) -> u64 {
  var total = heap.bytes(node).load_le64(0)
  for i in 0..2 { if heap.reference(node, i) is some(child) { total += sum(heap, child) } }
  total
}

fn main() {
  var heap = ObjectHeap.new(1 << 26), total = u64(0)
  root = build(edit heap, 20)
  for _ in 0..20 { total += sum(heap, root) }
  Console.print("{total}")
}
END

readme_block stet 1 | sed 's/0\.\.1_000_000/0..25_000_000/' > example.txt
grep -q 25_000_000 example.txt
count "README.md's first example" 604 < example.txt

# These try each call alone, on a heap and an Object that the compiler knows nothing about.
while read -r before call; do
  count "$call" "$before" <<END
import plant/marksplit { Object, ObjectHeap }

fn repeat(edit heap: ObjectHeap, edit roots: [Object], depth: Int) -> Int {
  var total = 0
  for _ in 0..100_000 {
    $call
  }

  if depth == 0 { total } else { total + repeat(edit heap, edit roots, depth - 1) }
}

fn main() {
  var heap = ObjectHeap.new(1 << 28), roots = [heap.allocate(1, 64)].list()
  heap.set_reference(roots[0], 0, roots[0])
  Console.print("{repeat(edit heap, edit roots, 19)}")
}
END
done <<'END'
35 total += heap.allocate(1, 8).address
52 roots[0] = heap.reference(roots[0], 0) else break
34 heap.set_reference(roots[0], 0, heap.reference(roots[0], 0))
65 for i in 0..64 { heap.bytes(roots[0])[i] +%= 1 }
6781 total += heap.collect(edit roots).survivors
6885 total += heap.compact(edit roots).survivors
7003 total += heap.make_room(edit roots, 64).survivors
END

# The script fails if any is listed.
! grep . too_slow.txt
