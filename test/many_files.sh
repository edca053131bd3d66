#!/bin/sh
# Runs the built program, $PROGRAM, on bundles of thousands of files.
set -eu

# Expects the app in `main` and these files to use the camera as it declares, with this many copies.
# Each needs about a second, so one that takes a minute has blown up.
expect_copies() {
  what=$1
  expected=$2
  shift 2
  timeout 60 "$PROGRAM" main "$@" > out || { echo "$what: got exit code $?"; exit 1; }
  copies=$(grep -c '^left out: ' out || true)
  if [ "$copies" != "$expected" ] || [ "$(wc -l < out)" -ne $((expected + 2)) ]; then
    echo "$what: expected $expected copies, but got $copies, starting with: $(head -n 5 out)"
    exit 1
  fi
}

awk 'BEGIN { for (i = 0; i < 10000; i++) print "k" i }' | xargs mkdir
awk 'function write(path, text) { print text > path; close(path) }
BEGIN {
  print "declare camera; entry fn main() { f0(); g0(); } fn f10000() { snap(); } fn g10000() {}"
  for (i = 0; i < 10000; i++) {
    write("k" i "/own" i, "fn f" i "() { f" i + 1 "(); }")
    write("k" i "/index", "fn g" i "() { g" i + 1 "(); }")
    write("k" i "/kit", "fn snap() { use camera; } // for kit " i)
  }
}' > main

expect_copies '10,000 names, and 10,000 different files of one name' 0 k*/own* k*/index k0/kit
expect_copies '10,000 kits that each bring one library' 9999 k*/*
expect_copies 'patterns that overlap' 19999 k*/* k*/index
