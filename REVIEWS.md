# Reviews

## 2027-01-07, at f2ea7b8

I found no wrong verdict and no panic. Two kinds of small, ordinary app take minutes or exhaust the memory. The times are from a machine with 4 cores and 24 GB.

### Bug 1: an app of 39 lines with a balanced tree takes two minutes and 8 GB

The input is an address book in a textbook AVL tree, whose nodes are copied and not changed:

    declare contacts;
    class Node {
      field key, left, right;
      fn init(key, left, right) { this.key = key; this.left = left; this.right = right; }
      fn with_left(left) { return new Node(this.key, left, this.right); }
      fn with_right(right) { return new Node(this.key, this.left, right); }
      fn rotate_left() { return this.right.with_left(this.with_right(this.right.left)); }
      fn rotate_right() { return this.left.with_right(this.with_left(this.left.right)); }
      fn balance() {
        if taller(this.left, this.right) {
          if taller(this.left.right, this.left.left) { return this.with_left(this.left.rotate_left()).rotate_right(); }
          return this.rotate_right();
        }
        if taller(this.right, this.left) {
          if taller(this.right.left, this.right.right) { return this.with_right(this.right.rotate_right()).rotate_left(); }
          return this.rotate_left();
        }
        return this;
      }
    }
    fn taller(a, b) { return 0; }
    fn less(a, b) { return 0; }
    fn put(node, key) {
      if node {
        if less(key, node.key) { return node.with_left(put(node.left, key)).balance(); }
        return node.with_right(put(node.right, key)).balance();
      }
      return new Node(key, null, null);
    }
    fn first(node) { while node.left { node = node.left; } return node.key; }
    fn remove(node, key) {
      if less(key, node.key) { return node.with_left(remove(node.left, key)).balance(); }
      if less(node.key, key) { return node.with_right(remove(node.right, key)).balance(); }
      if node.right { return new Node(first(node.right), node.left, remove(node.right, first(node.right))).balance(); }
      return node.left;
    }
    global book;
    entry fn add() { use contacts; book = put(book, 1); }
    entry fn drop() { book = remove(book, 1); }

The right answer is `ok: contacts is declared and reached` and exit code 0, within seconds. The app has one class, one `use` and no callback, and any app could bring such a library. No app in README.md's table takes over 20 seconds without `--uses`, even with a million lines.

| Entry points like `add` | Like `drop` | What `reach book.app` did |
|-:|-:|-|
| 1 | 1 | The right answer, after 116 s and 8.2 GB |
| 5 | 3 | No verdict when I stopped it, at 355 s and 17 GB |
| 50 | 50 | The right answer, after 58 s and 2.3 GB |

### Bug 2: a menu of 300 buttons that's shown again after each task gets no verdict

The input has 607 lines:

    n=300
    {
      echo 'declare camera;'
      echo 'interface Click { fn on_click(); }'
      echo 'class Button implements Click { field task; fn init(task) { this.task = task; } fn on_click() { this.task.run(); } }'
      echo 'fn button(task) { register new Button(task) as Click; }'
      for i in $(seq 0 $((n - 1))); do echo "class Task$i { fn run() { use camera; menu(); } }"; done
      echo 'fn menu() {'
      for i in $(seq 0 $((n - 1))); do echo "  button(new Task$i());"; done
      echo '}'
      echo 'entry fn main() { menu(); }'
    } > menu.app

The right answer is `ok: camera is declared and reached` and exit code 0, within seconds. Going back to a menu is ordinary, and README.md gives 0.2 seconds for 6,000 buttons from a factory.

`reach menu.app` had no verdict when I stopped it, at 150 s and 17 GB. With 200 buttons it gave the right answer after 55 s and 6 GB, and with 100 after 5 s and 0.8 GB. The author of `--uses` saw this with 1,000 buttons, but README.md and NOTES.md don't mention it.

### For the owner to decide

These are as README.md or NOTES.md describes them, but could hurt a user. I tried each.

- **Two versions of one library get no verdict.** If `b/kit.app` is `a/kit.app` with one more unused function, the run exits with 2: `` `position` is already defined ``. The ticket asked for the second to be left out by its name alone. This is the open question in NOTES.md.
- **A file that differs in its strings and numbers is called a copy.** Two `kit.app`s with different web addresses, and with `if 0` against `if 1` around a `use`, get the plain `is a copy of` line. The verdict is right, but a reviewer who then reads only the first file won't see the difference.
- **A recursive helper that returns its argument mixes up just two callers.** With `fn retry(x) { if 1 { return retry(x); } return x; }`, an entry point that does `retry(new Scan()).run(); retry(new Invite());` is accused of what `Invite.run` uses. That follows from the rule of three calls, but README.md's "up to 42" callers suggests that it's safe.
- **Mixing up can pass an app, as well as accuse one.** README.md's example with `four` exits with 0 if it also declares the contacts, which no run uses. Nothing in the report shows the doubt.

### What I tried

- The 23 examples and the ticket's 8 cases, which all pass.
- 3,000 random apps against an interpreter of my own, each also with its files shuffled and with copies. No use that a run came to was missed, and the order changed nothing that was found. Ten of them, of 65 to 144 lines, ran past my limit of 5 s, so they weren't compared. Three of those had no verdict after 20 s alone.
- Realistic apps at several sizes: promises, a stack of screens, a parser, a log and sums of money were quick. A store with 300 actions that copy its state took 19 s and 3 GB, and a game with vectors and 300 kinds of enemy took 31 s and 4 GB.
- Files named like options, or with control characters, direction marks or invalid bytes in their names. Links, a folder, a pipe given twice, the program piped into itself, a file cut short, and a full or closed output.
- Copies with other comments, line ends and a byte order mark, and 40,000 files of which half are copies, with only 64 file descriptors.
- Code inside comments and strings, lines of 20 MB and more, the deepest nesting, chains of 200,000 calls, and an `else if` of 4,000 branches.

## 2027-01-07, at f98a4cb

I found no wrong answer and no panic. Two more kinds of app take minutes or exhaust the memory. The code is the same as in the review above, whose bugs and questions still stand, and the machine is of the same size.

### Bug 3: 200 classes that each call a method which they all have get no verdict

The input is a state machine of 202 lines, in which each step hands over to the next:

    n=200
    {
      echo 'declare camera; global current;'
      for i in $(seq 0 $((n - 1))); do
        echo "class Step$i { fn run() { use camera; current = new Step$(((i + 1) % n))(); current.run(); } }"
      done
      echo 'entry fn main() { current = new Step0(); current.run(); }'
    } > steps.app

The right answer is `ok: camera is declared and reached` and exit code 0, within seconds. The app has one global, and no factory or `register`. README.md gives 10 seconds for 2,000 listeners that each call a method of every event.

A layout that's built from a description, with each box drawing its child, fares little better. It has the same right answer:

    n=300
    {
      echo 'declare camera; class Photo { fn draw() { use camera; } }'
      for i in $(seq $n); do
        echo "class Box$i { field child; fn init(child) { this.child = child; } fn draw() { this.child.draw(); } }"
      done
      echo 'fn build(spec) {'
      for i in $(seq $n); do echo "  if spec { return new Box$i(build(spec)); }"; done
      echo '  return new Photo(); }'
      echo 'entry fn main() { build("layout").draw(); }'
    } > boxes.app

| App | Lines | What `reach` did |
|-|-:|-|
| 50 steps | 52 | The right answer, after 3 s and 0.3 GB |
| 100 steps | 102 | The right answer, after 54 s and 7.2 GB |
| 200 steps | 202 | No verdict when I stopped it, at 141 s and 16 GB |
| 200 boxes | 404 | The right answer, after 50 s and 7.5 GB |
| 300 boxes | 604 | No verdict when I stopped it, at 74 s and 16 GB |

### Bug 4: `--uses` takes 100 seconds to list one use, if the app is in many files

The input has 5,000 screens in their own files, which share a library and each have a button that goes home. Its only `use` is in the entry point. In an empty folder:

    n=5000
    for i in $(seq $n); do
      echo "class Back$i { fn on_click() { home(); } } fn open$i() { register new Back$i() as Click; l0_1(); }" > s$i.app
    done
    {
      echo 'declare camera; interface Click { fn on_click(); } entry fn main() { use camera; home(); }'
      echo 'fn home() { show(); } fn show() { lay_out(); } fn lay_out() { fill(); }'
      echo "fn fill() { $(printf 'open%s(); ' $(seq $n))}"
      for l in 0 1 2 3; do for i in $(seq 8); do
        echo "fn l${l}_$i() { $(printf "l$((l + 1))_%s(); " $(seq 8))}"
      done; done
      printf 'fn l4_%s() {}\n' $(seq 8)
    } > main.app

The right answer is a list of that one use, by way of main.app, and then the report: eight lines, in about the 5 s that the report takes alone. README.md says that `--uses` searches back from each use, and is slow when there are many. It gives 3 seconds for 5,000 uses in 5,000 files that share a busy library.

`reach --uses -- *.app` printed the eight lines after 102 s. With the same code joined into one file, it took 10 s. An app of 20,000 such files, with no busy library and no `use` at all, took 0.7 s without `--uses` and 24 s with it, for the same one line.

### For the owner to decide

- **An app just under the limit for forgetting costs far more than a larger one.** With 125 screens like the one below, a run takes 35 s and 7 GB. With 130, it takes 0.2 s and 70 MB. The limit of 128 is deliberate, but the worst that README.md's table shows for code under it is 1 s and 270 MB, and a laptop could run out of memory.

      fn go(screen) { current = screen; current.show(); }
      fn draw(screen) { use camera; }
      class Screen0 { fn show() { draw(this); register this as Click; }
        fn on_click() { draw(this); go(new Screen1()); } }

### What I tried

- The review above checked that nothing is missed, so I checked that nothing is added or misplaced. I wrote a model of the rules in README.md and NOTES.md, which gives the whole output of `--details --uses`, with owners, forgetting, triggers, reasons and the choice among shortest paths. It agreed byte for byte on 9,277 random apps of one to four files. Of those, 534 forget calls, but only one merges a function's recursive calls, so that rule was hardly tried. Another 723 apps were too large for the model, and weren't run.
- Apps of other shapes, at several sizes: event buses, a map, iterators and filters, visitors, parser combinators, a merge sort, a tree of views, vectors and complex numbers. Those took at most 2 s. Text that's added to in 1,000 places took 17 s and 3 GB.
- `--details` on a list of 20,000 items and on a function of 20,000 `if`s, which took at most 5 s.
- Files named `-`, `--no-uses`, `--uses=false`, `--det`, `--version`, `@x` and the like, with and without `--`. Each was reviewed or refused.
- Pairs of names that could be taken for one path, such as an invalid byte and its escape, or two spellings of `é`. Both files were always reviewed.
- A limit of 2 GB on memory, which gave exit code 102 and README.md's message, with a stack trace.
