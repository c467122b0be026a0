#!/bin/sh
# A program that says `must only panic explicitly`, and writes to bytes that it has trimmed off, has
# to be refused. The release searches at length before it gives up.
set -eu

. test/helpers/importer.sh

body='  sample = heap.allocate(1, 8)
  heap.set_reference(sample, 0, none)
  heap.trim(sample, 4)
  heap.bytes(sample).store_le64(0, reading)'

if release_record "$body" > refusal.txt 2>&1; then
  echo 'a write past the trimmed size was released'
  exit 1
fi

grep 'src/main.stet:9:3: error: unproved' refusal.txt
