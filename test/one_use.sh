#!/bin/sh
# Checks that --uses adds little to the time of the built program, $PROGRAM, on apps that are in
# thousands of files and have one use or none.
set -eu

# Writes this many screens in their own files, each with a button that goes home and with this code.
# The function that's named last has the app's only use.
write_app() {
  rm -rf app
  mkdir app
  awk -v screens="$1" -v code="$2" -v user="$3" '
  function head(name) { return "fn " name "() { " (name == user ? "use camera; " : "") }
  BEGIN {
    if (user != "") print "declare camera;"
    print "interface Click { fn on_click(); } entry " head("main") "home(); }"
    print "fn home() { show(); } fn show() { lay_out(); } fn lay_out() { fill(); } " head("fill")
    for (i = 0; i < screens; i++) {
      print "open" i "();"
      file = "app/s" i
      print "class Back" i " { fn on_click() { home(); } }" > file
      print head("open" i) "register new Back" i "() as Click; " code " }" > file
      close(file)
    }
    print "}"
    for (layer = 0; layer < 5; layer++) for (i = 1; i <= 8; i++) {
      print head("l" layer "_" i)
      for (j = 1; j <= 8 && layer < 4; j++) print "l" layer + 1 "_" j "();"
      print "}"
    }
  }' > app/main
}

# Prints the milliseconds that a run takes with these options, and saves its output in `out`.
time_run() {
  start=$(date +%s%N)
  timeout 100 "$PROGRAM" "$@" app/* > out || { echo "got exit code $?" >&2; exit 1; }
  echo $((($(date +%s%N) - start) / 1000000))
}

# Expects this many files on the way to the use. The list should at most double the time, and the
# rest of the allowance is for a busy machine.
expect_quick() {
  alone=$(time_run)
  listed=$(time_run --uses)
  files=$(grep -c '^  by way of' out || true)
  if [ "$files" != "$2" ] || [ "$listed" -gt $((4 * alone + 1500)) ]; then
    echo "$1: $files files in $listed ms, and the report alone took $alone ms"
    exit 1
  fi
}

write_app 2500 'l0_1();' main
expect_quick 'a use in the entry point, beside screens that share a busy library' 1

write_app 2500 'l0_1();' l4_1
expect_quick 'a use in that library' 2501

write_app 2500 'l0_1();' ''
expect_quick 'no use, and the same screens' 0

write_app 30000 '' open7
expect_quick 'a use in one of 30,000 small screens' 30001
