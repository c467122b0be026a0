#!/bin/sh
# Follows README.md as an importer would: adds the package to a new project, gives it the grant that's
# shown, and runs the example, which has to print what's shown.
set -eu

package=$PWD
project=$(mktemp -d)
trap 'rm -rf "$project"' EXIT

# Prints README.md's block of code with this label.
block() { sed -n "/^\`\`\`$1\$/,/^\`\`\`\$/p" "$package/README.md" | sed '1d;$d'; }

cd "$project"
stet new . tool empty
stet add "$package" plant/marksplit
block grant >> package.stet
block stet > src/main.stet
block text > expected.txt
stet run > printed.txt
diff expected.txt printed.txt
