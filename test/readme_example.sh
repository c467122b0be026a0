#!/bin/sh
# Follows README.md as an importer would: adds the package to a new project, gives it the grant that's
# shown, and runs each example, which has to print what's shown.
set -eu

package=$PWD
project=$(mktemp -d)
trap 'rm -rf "$project"' EXIT

# Prints README.md's first, second or later block of code with this label.
block() {
  awk -v fence="\`\`\`$1" -v wanted="$2" '
    $0 == "```" { inside = 0 }
    inside
    $0 == fence { inside = ++seen == wanted }
  ' "$package/README.md"
}

cd "$project"
stet new . tool empty
stet add "$package" plant/marksplit
block grant 1 >> package.stet
for example in 1 2 3; do
  block stet $example > src/main.stet
  block text $example > expected.txt
  stet run > printed.txt
  diff expected.txt printed.txt
done
