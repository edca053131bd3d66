// Writes small, ordinary apps that are recursive in different ways. Each uses just the feature that
// it declares.

// An address book in a balanced tree, whose nodes are copied and not changed.
const tree = `
  declare contacts;
  class Node {
    field key, left, right;
    fn init(key, left, right) { this.key = key; this.left = left; this.right = right; }
    fn with_left(left) { return new Node(this.key, left, this.right); }
    fn with_right(right) { return new Node(this.key, this.left, right); }
    fn rotate_left() { return this.right.with_left(this.with_right(this.right.left)); }
    fn rotate_right() { return this.left.with_right(this.with_left(this.left.right)); }
    fn balance() {
      if taller(this.left, this.right) {
        if taller(this.left.right, this.left.left) { return this.with_left(this.left.rotate_left()).rotate_right(); }
        return this.rotate_right();
      }
      if taller(this.right, this.left) {
        if taller(this.right.left, this.right.right) { return this.with_right(this.right.rotate_right()).rotate_left(); }
        return this.rotate_left();
      }
      return this;
    }
  }
  fn taller(a, b) { return 0; }
  fn less(a, b) { return 0; }
  fn put(node, key) {
    if node {
      if less(key, node.key) { return node.with_left(put(node.left, key)).balance(); }
      return node.with_right(put(node.right, key)).balance();
    }
    return new Node(key, null, null);
  }
  fn first(node) { while node.left { node = node.left; } return node.key; }
  fn remove(node, key) {
    if less(key, node.key) { return node.with_left(remove(node.left, key)).balance(); }
    if less(node.key, key) { return node.with_right(remove(node.right, key)).balance(); }
    if node.right { return new Node(first(node.right), node.left, remove(node.right, first(node.right))).balance(); }
    return node.left;
  }
  global book;
  `

fn lines(count: Size, line: fn(Int) -> Text) -> Text {
  List.filled_by(count, i => "{line(i)}\n").join("")
}

pub fn book(adds: Size, drops: Size) -> Text {
  "{tree}\n"
    + lines(adds, i => "entry fn add{i}() \{ use contacts; book = put(book, 1); }")
    + lines(drops, i => "entry fn drop{i}() \{ book = remove(book, 1); }")
}

// Each button's task shows the menu again. `kit` defines `button`, and the menu begins with
// `first`.
pub fn menu(
  buttons: Size,
  kit: Str = "fn button(task) \{ register new Button(task) as Click; }",
  first: Str = "",
) -> Text {
  widgets = `
    declare camera;
    interface Click { fn on_click(); }
    class Button implements Click { field task; fn init(task) { this.task = task; } fn on_click() { this.task.run(); } }
    `
  "{widgets}\n{kit}\n"
    + lines(buttons, i => "class Task{i} \{ fn run() \{ use camera; menu(); } }")
    + "fn menu() \{\n{first}"
    + lines(buttons, i => "  button(new Task{i}());")
    + "}\nentry fn main() \{ menu(); }\n"
}

// A state machine, in which each step hands over to the next.
pub fn steps(count: Size) -> Text {
  "declare camera; global current;\n"
    + lines(count, i => {
      hand_over = "current = new Step{(i + 1) % count}(); current.run();"
      "class Step{i} \{ fn run() \{ use camera; {hand_over} } }"
    })
    + "entry fn main() \{ current = new Step0(); current.run(); }\n"
}

// A layout that's built from a description, in which each box draws its child.
pub fn boxes(kinds: Size) -> Text {
  members = `field child; fn init(child) { this.child = child; } fn draw() { this.child.draw(); }`
  "declare camera; class Photo \{ fn draw() \{ use camera; } }\n"
    + lines(kinds, i => "class Box{i} \{ {members} }")
    + "fn build(spec) \{\n"
    + lines(kinds, i => "  if spec \{ return new Box{i}(build(spec)); }")
    + "  return new Photo(); }\nentry fn main() \{ build(\"layout\").draw(); }\n"
}

// Each screen opens the next when it's clicked.
pub fn screens(count: Size) -> Text {
  kit = `
    declare camera; global current;
    interface Click { fn on_click(); }
    fn go(screen) { current = screen; current.show(); }
    fn draw(screen) { use camera; }
    `
  "{kit}\n"
    + lines(count, i => {
      on_click = "fn on_click() \{ draw(this); go(new Screen{(i + 1) % count}()); }"
      "class Screen{i} \{ fn show() \{ draw(this); register this as Click; }\n  {on_click} }"
    })
    + "entry fn main() \{ go(new Screen0()); }\n"
}
