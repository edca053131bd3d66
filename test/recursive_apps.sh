#!/bin/sh
# Runs the built program, $PROGRAM, on apps that are recursive in different ways.
set -eu

# Each app needs a second at most, so one that takes 20 has blown up.
seconds=20
. "$(dirname "$0")/verdicts.sh"

# Writes a state machine of 300 steps that has this code too. In a step's body, NEXT is the next.
steps() {
  awk -v body="$1" -v code="$2" 'BEGIN {
    print "declare camera; global current; " code
    for (i = 0; i < 300; i++) {
      step = body
      gsub(/NEXT/, "new Step" (i + 1) % 300 "()", step)
      print "class Step" i " { fn run() { use camera; " step " } }"
    }
    print "entry fn main() { current = new Step0(); current.run(); }"
  }' > app
}

steps 'current = NEXT; current.run();' ''
expect_match 'a state machine'

steps 'set(NEXT); get().run();' \
  'fn set(step) { keep(step); } fn keep(step) { current = step; } fn get() { return current; }'
expect_match 'a state machine whose steps share helpers'

vectors='global at; entry fn place() { at = new Vector(0, 0); }
class Vector { field x, y; fn init(x, y) { this.x = x; this.y = y; }
  fn plus(other) { return new Vector(this.x, other.y); }
  fn times(k) { return new Vector(this.x, this.y); }
  fn minus(other) { return this.plus(other.times(1)); }
  fn toward(other) { return this.plus(other.minus(this).times(2)); } }'
steps 'at = at.toward(at); current = NEXT; current.run();' ''
echo "$vectors" >> app
expect_match 'a state machine whose steps each make vectors'

awk 'BEGIN {
  print "declare camera; class Value { field n; fn init(n) { this.n = n; }"
  print "  fn apply(other) { return new Value(other.n); } }"
  print "class Literal { fn eval() { use camera; return new Value(1); } }"
  for (i = 0; i < 200; i++) {
    print "class N" i " { field l, r; fn init(l, r) { this.l = l; this.r = r; }"
    print "  fn eval() { return this.l.eval().apply(this.r.eval()); } }"
  }
  print "fn parse(text) {"
  for (i = 0; i < 200; i++) print "if text { return new N" i "(parse(text), parse(text)); }"
  print "return new Literal(); } entry fn main() { parse(1).eval(); }"
}' > app
expect_match 'an interpreter of 200 classes, which each make a new value'

awk 'BEGIN {
  print "class Leaf { fn fold() { use camera; return this; } }"
  for (i = 0; i < 12; i++) {
    print "class N" i " { field l, r; fn init(l, r) { this.l = l; this.r = r; }"
    print "  fn fold() { return new N" (i + 1) % 12 "(this.l.fold(), this.r.fold().fold()); } }"
  }
  print "entry fn main() { var tree = new Leaf(); while tree {"
  for (i = 0; i < 12; i++) print "if tree { tree = new N" i "(tree, tree); }"
  print "tree = tree.fold(); } }"
}' > app
expect_camera 'a tree of 12 classes that rebuilds itself recursively' 5

awk 'BEGIN {
  print "class Leaf {"
  for (p = 0; p < 24; p++) print "fn pass" p "() { use camera; return this; }"
  for (i = 0; i < 12; i++) {
    print "} class N" i " { field l, r; fn init(l, r) { this.l = l; this.r = r; }"
    for (p = 0; p < 24; p++) print "fn pass" p "() { return new N" i "(this.l.pass" p "(), this.r.pass" p "()); }"
  }
  print "} entry fn main() { var tree = new Leaf(); while tree {"
  for (i = 0; i < 12; i++) print "if tree { tree = new N" i "(tree, tree); }"
  print "}"
  for (p = 0; p < 24; p++) print "tree = tree.pass" p "();"
  print "}"
}' > app
expect_camera 'a tree that is rebuilt by 24 recursive passes, one after another' 5

awk 'BEGIN {
  print "class Tree { field l, r, kind; }"
  print "class Value { field n; fn init(n) { this.n = n; } fn apply(other) { return new Value(other.n); } }"
  print "fn eval(tree) {"
  for (i = 0; i < 25; i++) print "if tree.kind { return eval(tree.l).apply(eval(tree.r)); }"
  print "use camera; return new Value(tree); }"
  print "entry fn main() { var tree = new Tree(); tree.l = tree; tree.r = tree; eval(tree); }"
}' > app
expect_camera 'one recursive function that evaluates 25 operators' 5

for places in 60 1000; do
  awk -v places="$places" 'BEGIN {
    print "class Node { field a, b, c, d;"
    print "  fn walk() { use camera; this.a.walk(); this.b.walk(); this.c.walk(); this.d.walk(); } }"
    print "fn node(child) { var n = new Node(); n.a = child; n.b = child; n.c = child; n.d = child; return n; }"
    print "entry fn main() { var tree = null; while tree {"
    for (i = 0; i < places; i++) print "if tree { tree = node(tree); }"
    print "} tree.walk(); }"
  }' > app
  expect_camera "a walk over nodes that a factory makes for $places places" 5
  echo 'declare camera;' >> app
  expect_match "that walk for $places places, with its declaration"
done

awk 'BEGIN {
  print "declare camera; class Node { field next; fn init(next) { this.next = next; } }"
  print "fn walk(node) { use camera;"
  for (i = 0; i < 9; i++) print "walk(node.next);"
  print "} entry fn main() { var tree = null; while tree {"
  for (i = 0; i < 300; i++) print "if tree { tree = new Node(tree); }"
  print "} walk(tree); }"
}' > app
expect_match 'a walk that has just too few chains to be costly'

awk 'BEGIN {
  print "entry fn main() { f0(); } fn snap() { use camera; } fn f20000() { f0(); snap(); }"
  for (i = 0; i < 20000; i++) { call = "f" i + 1 "(); "; print "fn f" i "() { " call call call "}" }
}' > app
expect_camera 'a cycle of 20,001 functions that each call the next three times' 20006
