#!/bin/sh
# Runs the built program, $PROGRAM, with --uses on apps that have thousands of buttons or calls.
set -eu

# Expects the app in the files app* to match, with this many reached uses, triggers and files on
# their ways. Each app needs a few seconds at most, so one that takes a minute has blown up.
expect_counts() {
  timeout 60 "$PROGRAM" --uses app* > out || { echo "$1: got exit code $?"; exit 1; }
  counts="$(grep -c '^reached use' out) $(grep -c '^  set off by' out) $(grep -c '^  by way of' out)"
  if [ "$counts" != "$2" ]; then
    echo "$1: expected $2, but got $counts, starting with: $(head -n 10 out)"
    exit 1
  fi
}

cat > app_kit <<'END'
declare camera;
interface Click { fn on_click(); }
class Button { field task; fn init(task) { this.task = task; register this as Click; }
  fn on_click() { this.task.run(); } }
fn button(task) { return new Button(task); }
fn snap() { use camera; }
END

awk 'BEGIN {
  for (i = 0; i < 20000; i++) print "class T" i " { fn run() { use camera; snap(); } }"
  print "entry fn main() {"
  for (i = 0; i < 20000; i++) print "new Button(new T" i "());"
  print "}"
}' > app
expect_counts '20,000 buttons, each with its own use and a shared one' '20001 40000 40002'

awk 'BEGIN {
  for (i = 0; i < 20000; i++) print "class T" i " { fn run() { use camera; snap(); } }"
  for (i = 0; i < 20000; i++) print "entry fn show" i "() { button(new T" i "()); }"
}' > app
expect_counts '20,000 entry points, whose buttons are from one factory' '20001 20001 40002'

awk 'BEGIN {
  for (i = 0; i < 5000; i++) print "class T" i " { fn run() { use camera; register menu as Click; } }"
  print "global menu; entry fn main() { menu = new Menu(); register menu as Click; }"
  print "class Menu { fn on_click() { open(); } } fn open() { lay_out(); } fn lay_out() { fill(); }"
  print "fn fill() {"
  for (i = 0; i < 5000; i++) print "new Button(new T" i "());"
  print "}"
}' > app
expect_counts '5,000 buttons that each lead back to the menu of them all' '5000 5000 10000'

awk 'BEGIN {
  print "class T { fn run() { f0(); } } entry fn main() { button(new T()); } fn f100000() { snap(); }"
  for (i = 0; i < 100000; i++) print "fn f" i "() { f" i + 1 "(); }"
}' > app
expect_counts 'a button whose use is 100,000 calls away' '1 1 2'

awk 'BEGIN {
  for (i = 0; i < 3000; i++) {
    print "class T" i " { fn run() { use camera; l0_0(); } }" > ("app_" i)
    close("app_" i)
  }
  for (layer = 0; layer < 5; layer++) for (i = 0; i < 8; i++) {
    print "fn l" layer "_" i "() {"
    for (j = 0; j < 8; j++) print (layer < 4 ? "l" layer + 1 "_" j "();" : "snap();")
    print "}"
  }
  print "entry fn main() {"
  for (i = 0; i < 3000; i++) print "new Button(new T" i "());"
  print "}"
}' > app
expect_counts '3,000 buttons in their own files, which share a busy library' '3001 6000 12002'
