# The shell scripts begin by sourcing this, from the package's folder. It leaves them in a new project
# that has added the package as README.md says to, and removes that project when they end.

package=$PWD
project=$(mktemp -d)
trap 'rm -rf "$project"' EXIT

# Prints README.md's first, second or later block of code with this label.
readme_block() {
  awk -v fence="\`\`\`$1" -v wanted="$2" '
    $0 == "```" { inside = 0 }
    inside
    $0 == fence { inside = ++seen == wanted }
  ' "$package/README.md"
}

# Releases a program that says `must only panic explicitly`, and whose function `record` has this body.
# The body starts on line 6.
release_record() {
  cat > src/main.stet <<END
must only panic explicitly

import plant/marksplit { ObjectHeap }

fn record(edit heap: ObjectHeap, reading: u64) {
$1
}

fn main() {
  var heap = ObjectHeap.new(1 << 20)
  record(edit heap, 7)
}
END
  stet release --no-tests
}

cd "$project"
stet new . tool empty
stet add "$package" plant/marksplit
readme_block grant 1 >> package.stet
