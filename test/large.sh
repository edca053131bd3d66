#!/bin/sh
# Runs the built program, $PROGRAM, on apps that are large in different ways.
set -eu

# Expects the app in the file `app` to use the camera without declaring it, and the report to have
# this many lines. Three of those are the heading, the use and the verdict, and the rest is the path.
# Each app needs a few seconds at most, so one that takes a minute has blown up.
expect_camera() {
  code=0
  timeout 60 "$PROGRAM" app > out || code=$?
  lines=$(wc -l < out)
  if [ "$code" != 1 ] || [ "$(head -n 1 out)" != 'undeclared: camera' ] || [ "$lines" -ne "$2" ]; then
    echo "$1: got exit code $code and $lines lines, starting with: $(head -n 5 out)"
    exit 1
  fi
}

awk 'BEGIN {
  print "class Snap { fn run() { use camera; } } entry fn main() { f0(new Snap()); }"
  for (i = 0; i < 200000; i++) print "fn f" i "(x) { f" i + 1 "(x); }"
  print "fn f200000(x) { x.run(); }"
}' > app
expect_camera 'a callback passed through 200,001 helpers' 200006

cat > widgets <<'END'
interface Task { fn run(); }
class Node { field item, next; fn init(item, next) { this.item = item; this.next = next; } }
class List { field head; fn add(item) { this.head = new Node(item, this.head); }
  fn run() { var node = this.head; while node { node.item.run(); node = node.next; } } }
class Button { field tasks; fn init() { this.tasks = new List(); }
  fn listen(task) { this.tasks.add(task); } fn run() { this.tasks.run(); } }
class Snap { fn run() { use camera; } } class Track { fn run() { use location; } }
END

awk '{ print } END {
  for (i = 0; i < 20000; i++) print "class T" i " { fn run() {} }"
  print "entry fn main() { new Button().listen(new Track());"
  for (i = 0; i < 20000; i++) print "var b" i " = new Button(); b" i ".listen(new T" i "()); register b" i " as Task;"
  print "b9.listen(new Snap()); }"
}' widgets > app
expect_camera '20,000 buttons, and one that is never shown' 7

awk '{ print } END {
  print "fn button(task) { var b = new Button(); b.listen(task); return b; }"
  for (i = 0; i < 6000; i++) print "class T" i " { fn run() {} }"
  print "entry fn main() { button(new Track()); register button(new Snap()) as Task;"
  for (i = 0; i < 6000; i++) print "register button(new T" i "()) as Task;"
  print "}"
}' widgets > app
expect_camera '6,000 buttons from a factory, and one that is never shown' 7

awk '{ print } END {
  for (i = 0; i < 10000; i++) print "class T" i " { fn run() {} }"
  print "entry fn main() { new List().add(new Track()); var all = new List(); all.add(new Snap());"
  for (i = 0; i < 10000; i++) print "all.add(new T" i "());"
  print "all.run(); }"
}' widgets > app
expect_camera 'one list that is added to in 10,000 places' 6

awk 'BEGIN {
  print "class Leaf { fn fold() { use camera; return this; } }"
  for (i = 0; i < 12; i++) {
    print "class N" i " { field l, r; fn init(l, r) { this.l = l; this.r = r; }"
    print "  fn fold() { return new N" (i + 1) % 12 "(this.l.fold(), this.r.fold().fold()); } }"
  }
  print "entry fn main() { var tree = new Leaf(); while tree {"
  for (i = 0; i < 12; i++) print "if tree { tree = new N" i "(tree, tree); }"
  print "tree = tree.fold(); } }"
}' > app
expect_camera 'a tree of 12 classes that rebuilds itself recursively' 5

awk 'BEGIN {
  print "class Leaf {"
  for (p = 0; p < 24; p++) print "fn pass" p "() { use camera; return this; }"
  for (i = 0; i < 12; i++) {
    print "} class N" i " { field l, r; fn init(l, r) { this.l = l; this.r = r; }"
    for (p = 0; p < 24; p++) print "fn pass" p "() { return new N" i "(this.l.pass" p "(), this.r.pass" p "()); }"
  }
  print "} entry fn main() { var tree = new Leaf(); while tree {"
  for (i = 0; i < 12; i++) print "if tree { tree = new N" i "(tree, tree); }"
  print "}"
  for (p = 0; p < 24; p++) print "tree = tree.pass" p "();"
  print "}"
}' > app
expect_camera 'a tree that is rebuilt by 24 recursive passes, one after another' 5

awk 'BEGIN {
  print "class Tree { field l, r, kind; }"
  print "class Value { field n; fn init(n) { this.n = n; } fn apply(other) { return new Value(other.n); } }"
  print "fn eval(tree) {"
  for (i = 0; i < 25; i++) print "if tree.kind { return eval(tree.l).apply(eval(tree.r)); }"
  print "use camera; return new Value(tree); }"
  print "entry fn main() { var tree = new Tree(); tree.l = tree; tree.r = tree; eval(tree); }"
}' > app
expect_camera 'one recursive function that evaluates 25 operators' 5

awk 'BEGIN {
  print "class Node { field a, b, c, d; fn walk() { use camera; this.a.walk(); this.b.walk(); this.c.walk(); this.d.walk(); } }"
  print "fn node(child) { var n = new Node(); n.a = child; n.b = child; n.c = child; n.d = child; return n; }"
  print "entry fn main() { var tree = null; while tree {"
  for (i = 0; i < 60; i++) print "if tree { tree = node(tree); }"
  print "} tree.walk(); }"
}' > app
expect_camera 'a recursive walk over nodes that a factory makes for 60 places' 5

awk 'BEGIN {
  print "entry fn main() { f0(); } fn snap() { use camera; } fn f20000() { f0(); snap(); }"
  for (i = 0; i < 20000; i++) { call = "f" i + 1 "(); "; print "fn f" i "() { " call call call "}" }
}' > app
expect_camera 'a cycle of 20,001 functions that each call the next three times' 20006

awk 'BEGIN {
  print "global listeners, events; class Event { fn open() {} } class Photo { fn open() { use camera; } }"
  for (i = 0; i < 1000; i++) print "class L" i " { fn on(event) { event.open(); events = new Event(); } }"
  print "entry fn main() { events = new Photo();"
  for (i = 0; i < 1000; i++) print "listeners = new L" i "();"
  print "listeners.on(events); }"
}' > app
expect_camera '1,000 listeners that each get the events of all the others' 6

awk 'BEGIN {
  print "fn f(x) { use camera; } entry fn main() {"
  for (i = 0; i < 499; i++) print "while null {"
  for (i = 0; i < 499; i++) print "f("
  print "null"
  for (i = 0; i < 499; i++) print ")"
  print ";"
  for (i = 0; i < 500; i++) print "}"
}' > app
expect_camera 'the deepest nesting that is allowed' 5
