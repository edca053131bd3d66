#!/bin/sh
# Runs the built program, $PROGRAM, on apps that are large in different ways.
set -eu

# Expects the app in the file `app` to use the camera without declaring it, and the report to have
# this many lines. Three of those are the heading, the use and the verdict, and the rest is the path.
expect_camera() {
  code=0
  "$PROGRAM" app > out || code=$?
  lines=$(wc -l < out)
  if [ "$code" != 1 ] || [ "$(head -n 1 out)" != 'undeclared: camera' ] || [ "$lines" -ne "$2" ]; then
    echo "$1: got exit code $code and $lines lines, starting with: $(head -n 5 out)"
    exit 1
  fi
}

awk 'BEGIN {
  print "class Snap { fn run() { use camera; } } entry fn main() { f0(new Snap()); }"
  for (i = 0; i < 200000; i++) print "fn f" i "(x) { f" i + 1 "(x); }"
  print "fn f200000(x) { x.run(); }"
}' > app
expect_camera 'a callback passed through 200,001 helpers' 200006

awk 'BEGIN {
  print "interface Task { fn run(); }"
  print "class Node { field item, next; fn init(item, next) { this.item = item; this.next = next; } }"
  print "class List { field head; fn add(item) { this.head = new Node(item, this.head); }"
  print "  fn run() { var node = this.head; while node { node.item.run(); node = node.next; } } }"
  print "class Button { field tasks; fn init() { this.tasks = new List(); }"
  print "  fn listen(task) { this.tasks.add(task); } fn run() { this.tasks.run(); } }"
  print "class Snap { fn run() { use camera; } } class Track { fn run() { use location; } }"
  for (i = 0; i < 20000; i++) print "class T" i " { fn run() {} }"
  print "entry fn main() { new Button().listen(new Track());"
  for (i = 0; i < 20000; i++) print "var b" i " = new Button(); b" i ".listen(new T" i "()); register b" i " as Task;"
  print "b9.listen(new Snap()); }"
}' > app
expect_camera '20,000 buttons, and one that is never shown' 7

awk 'BEGIN {
  print "global listeners, events; class Event { fn open() {} } class Photo { fn open() { use camera; } }"
  for (i = 0; i < 1000; i++) print "class L" i " { fn on(event) { event.open(); events = new Event(); } }"
  print "entry fn main() { events = new Photo();"
  for (i = 0; i < 1000; i++) print "listeners = new L" i "();"
  print "listeners.on(events); }"
}' > app
expect_camera '1,000 listeners that each get the events of all the others' 6

awk 'BEGIN {
  print "fn f(x) { use camera; } entry fn main() {"
  for (i = 0; i < 499; i++) print "while null {"
  for (i = 0; i < 499; i++) print "f("
  print "null"
  for (i = 0; i < 499; i++) print ")"
  print ";"
  for (i = 0; i < 500; i++) print "}"
}' > app
expect_camera 'the deepest nesting that is allowed' 5
