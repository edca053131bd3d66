#!/bin/sh
# Runs the built program, $PROGRAM, on apps that are large in different ways, with no recursion.
set -eu

# Each app needs a few seconds at most, so one that takes a minute has blown up.
seconds=60
. "$(dirname "$0")/verdicts.sh"

awk 'BEGIN {
  print "class Snap { fn run() { use camera; } } entry fn main() { f0(new Snap()); }"
  for (i = 0; i < 200000; i++) print "fn f" i "(x) { f" i + 1 "(x); }"
  print "fn f200000(x) { x.run(); }"
}' > app
expect_camera 'a callback passed through 200,001 helpers' 200006

cat > widgets <<'END'
interface Task { fn run(); }
class Node { field item, next; fn init(item, next) { this.item = item; this.next = next; } }
class List { field head; fn add(item) { this.head = new Node(item, this.head); }
  fn run() { var node = this.head; while node { node.item.run(); node = node.next; } } }
class Button { field tasks; fn init() { this.tasks = new List(); }
  fn listen(task) { this.tasks.add(task); } fn run() { this.tasks.run(); } }
class Snap { fn run() { use camera; } } class Track { fn run() { use location; } }
END

awk '{ print } END {
  for (i = 0; i < 20000; i++) print "class T" i " { fn run() {} }"
  print "entry fn main() { new Button().listen(new Track());"
  for (i = 0; i < 20000; i++) print "var b" i " = new Button(); b" i ".listen(new T" i "()); register b" i " as Task;"
  print "b9.listen(new Snap()); }"
}' widgets > app
expect_camera '20,000 buttons, and one that is never shown' 7

awk '{ print } END {
  print "fn button(task) { var b = new Button(); b.listen(task); return b; }"
  for (i = 0; i < 6000; i++) print "class T" i " { fn run() {} }"
  print "entry fn main() { button(new Track()); register button(new Snap()) as Task;"
  for (i = 0; i < 6000; i++) print "register button(new T" i "()) as Task;"
  print "}"
}' widgets > app
expect_camera '6,000 buttons from a factory, and one that is never shown' 7

awk '{ print } END {
  for (i = 0; i < 10000; i++) print "class T" i " { fn run() {} }"
  print "entry fn main() { new List().add(new Track()); var all = new List(); all.add(new Snap());"
  for (i = 0; i < 10000; i++) print "all.add(new T" i "());"
  print "all.run(); }"
}' widgets > app
expect_camera 'one list that is added to in 10,000 places' 6

awk 'BEGIN {
  print "global listeners, events; class Event { fn open() {} } class Photo { fn open() { use camera; } }"
  for (i = 0; i < 1000; i++) print "class L" i " { fn on(event) { event.open(); events = new Event(); } }"
  print "entry fn main() { events = new Photo();"
  for (i = 0; i < 1000; i++) print "listeners = new L" i "();"
  print "listeners.on(events); }"
}' > app
expect_camera '1,000 listeners that each get the events of all the others' 6

awk 'BEGIN {
  print "fn f(x) { use camera; } entry fn main() {"
  for (i = 0; i < 499; i++) print "while null {"
  for (i = 0; i < 499; i++) print "f("
  print "null"
  for (i = 0; i < 499; i++) print ")"
  print ";"
  for (i = 0; i < 500; i++) print "}"
}' > app
expect_camera 'the deepest nesting that is allowed' 5
