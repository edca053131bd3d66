// Writes random small apps in which a tree goes through many stages. Each stage is recursive, and
// takes a great deal of work until it's found to be costly.
import random

const classes = 8

// How a stage's method gets to the same method of a child.
type Recursion = directly | by_a_function | by_a_second_method

// Stage i is the method `stage{i}`. It's run on the result of the one before, or when that reaches
// a leaf, or on the first tree.
pub fn write(seed: u64, stages: Int) -> Text {
  var rng = random.new(seed), text = "global first;\n", main = "", leaf = ""
  var methods: List<Text> = List.filled(classes, "")
  for stage in 0..stages {
    var at_leaf = ""
    if stage == 0 { main.add("tree = tree.stage0();\n") }
    if stage + 1 < stages {
      match rng.below(4) {
        0 => at_leaf = "first.stage{stage + 1}();"
        1 => main.add("first.stage{stage + 1}();\n")
        else => main.add("tree = tree.stage{stage + 1}();\n")
      }
    }

    leaf.add("fn stage{stage}() \{ {at_leaf} return this; }\n")
    text.add("fn visit{stage}(tree) \{ return tree.stage{stage}(); }\n")
    recursion = Recursion.all[rng.below(Recursion.all.size)]
    for class in 0..classes { methods[class].add(stage_methods(stage, class, recursion)) }
  }

  var grow = ""
  for class in 0..classes {
    init = "fn init(l, r) \{ this.l = l; this.r = r; }"
    text.add("class N{class} \{ field l, r; {init}\n{methods[class]}}\n")
    grow.add("if tree \{ tree = new N{class}(tree, tree); }\n")
  }

  start = "var tree = new Leaf(); while tree \{ {grow} } first = tree;"
  "{text}class Leaf \{ {leaf} } entry fn main() \{ {start} {main} }"
}

fn stage_methods(stage: Int, class: Int, recursion: Recursion) -> Text {
  children = ["this.l", "this.r"].map(child => match recursion {
    :directly => "{child}.stage{stage}()"
    :by_a_function => "visit{stage}({child})"
    :by_a_second_method => "this.descend{stage}({child})"
  })

  descend = "fn descend{stage}(child) \{ return child.stage{stage}(); }"
  "fn stage{stage}() \{ return new N{class}({children.join(", ")}); } {descend}\n"
}
