#!/bin/sh
# Builds and runs the demo as README.md says to, and checks what it prints.
set -e
folder=tmp/demo_test
mkdir -p $folder
trap 'rm -rf $folder' EXIT

stet build demo/main.stet -o $folder/demo
$folder/demo > $folder/printed
diff - $folder/printed <<'END'
queens: [5, 3, 1, 6, 4, 2] [4, 1, 5, 2, 6, 3] [3, 6, 2, 5, 1, 4] [2, 4, 6, 1, 3, 5]
  same answers without collecting: true
  peak cells: 690, down from 1655
  bindings reset early: 0
sums: sum(1, 4999950000) sum(2, 2499950000) sum(3, 1666683333)
  same answers without collecting: true
  peak cells: 371, down from 5600109
  bindings reset early: 36673
END
