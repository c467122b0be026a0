#!/bin/sh
# Follows README.md as an importer would: adds the package to a new project, gives it the grant that's
# shown, and runs each example, which has to print what's shown.
set -eu

. test/helpers/importer.sh

for example in 1 2 3; do
  readme_block stet $example > src/main.stet
  readme_block text $example > expected.txt
  stet run > printed.txt
  diff expected.txt printed.txt
done
