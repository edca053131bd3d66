// Dresses a generated app as a reviewer would get it: with declarations and uses of features, and
// with its items in any order, over several files.
import random
import ../feature { Feature }
import ../lexer
import ../parser { parse_text }
import ../source { File }

pub fn write(code: Str, seed: u64) -> List<File> {
  var rng = random.new(seed)
  var items = split_items(with_uses(code, edit rng))
  for _ in 0..rng.below(3) { items.push("declare {any_feature(edit rng)};") }
  rng.shuffle(edit items)

  // The names aren't in alphabetical order, since it's the command line's that counts.
  var files = ["ui", "lib", "main"].map(name => File { name, text: "" })
  for item in items { files[rng.below(files.size)].text.add(item) }
  files
}

// Another app's entry points, as functions that nothing calls. They use the names of any app from
// the same generator.
pub fn unreached(code: Str) -> Text {
  entries = split_items(code).filter(item => item.contains("entry fn "))
  entries.join("").replace("entry fn ", "fn unused_")
}

// Another app, with no use of a feature, and with new names for its functions, classes and globals.
// Its fields, methods and interfaces keep theirs, and it leaves out the interfaces' definitions.
pub fn unrelated(code: Str) -> Text {
  program = parse_text(code)
  names = program.globals
    + program.functions.map(function => function.signature.name)
    + program.classes.map(class => class.name)
  renamed = Set.of(names.map(name => copy name.text))

  var text = split_items(code).filter(item => not item.contains("interface ")).join("")
  for feature in Feature.all { text = text.replace("use {feature.name};", "") }
  lexer.tokens(text, 0)
    .map(token => if renamed.has(token.text) { "{token.text}_2" } else { "{token.text}" })
    .join(" ")
}

fn any_feature(edit rng: random.Rng) -> Str { Feature.all[rng.below(Feature.all.size)].name }

// Puts a `use` before some `return`s, and seldom in the first few, so that the paths are long.
fn with_uses(code: Str, edit rng: random.Rng) -> Text {
  var text = ""
  for i, piece in code.split_text("return ").list() {
    if i > 0 {
      while rng.below(40) < min(i - 2, 10) { text.add("use {any_feature(edit rng)}; ") }
      text.add("return ")
    }

    text.add(piece)
  }

  text
}

fn split_items(code: Str) -> List<Text> {
  var items = List<Text>(), start = 0, depth = 0
  for i, byte in code.bytes {
    if byte == '{' { depth += 1 } else if byte == '}' { depth -= 1 }
    if depth == 0 and byte is '}' | ';' {
      items.push(code[start..i + 1])
      start = i + 1
    }
  }

  items
}
