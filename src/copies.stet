// Leaves out the files that a bundle has more than once.
import ./lexer
import ./source { File }

// `path` is exactly what the command line has, while the file's name is made safe to show.
pub data Given { path: Text, file: File }

// The names that are shown for a copy, and for the file that's reviewed in its place.
pub data LeftOut { name: Text, original: Text }

// Both lists are in the command line's order.
pub data Bundle { reviewed: List<File> = [], left_out: List<LeftOut> = [] }

pub fn leave_out(given: [Given]) -> Bundle {
  claim result.reviewed.size + result.left_out.size == given.size

  // No code escapes review: each file is reviewed, or is named as a copy of one that is.
  claim every one in given {
    result.reviewed.has(one.file) or any original in given {
      is_alike(one, original)
        and result.reviewed.has(original.file)
        and result.left_out.has(line_for(one, original))
    }
  }

  firsts = originals(given)
  var bundle = Bundle {}
  for i, original in firsts {
    invariant bundle.reviewed.size + bundle.left_out.size == i
    invariant every j in 0..i { bundle.reviewed.has(given[firsts[j]].file) }

    file = given[i].file
    if original == i {
      bundle.reviewed.push(file)
    } else {
      bundle.left_out.push(LeftOut { name: file.name, original: given[original].file.name })
    }
  }

  bundle
}

spec fn line_for(one: Given, original: Given) -> LeftOut {
  LeftOut { name: one.file.name, original: original.file.name }
}

spec fn is_alike(a: Given, b: Given) -> Bool {
  base_name(a.path) == base_name(b.path)
    and code_of(a.file.text) is not none
    and code_of(a.file.text) == code_of(b.file.text)
}

pub fn describe(left_out: [LeftOut]) -> Text {
  left_out.map(file => "left out: {file.name} is a copy of {file.original}\n").join("")
}

// For each file, the index of the first that has its name and its code, which may be its own. The
// name isn't enough, since an app's author chose it, and could hide other code behind it.
fn originals(given: [Given]) -> List<Size> {
  claim result.size == given.size
  claim every i, first in result {
    first == i or (first < i and result[first] == first and is_alike(given[i], given[first]))
  }

  var name_counts = Map<Text, Int>()
  for one in given { name_counts.increment(base_name(one.path)) }

  var firsts = Map<(Text, Text), Size>(), found = List<Size>()
  for i, one in given {
    invariant found.size == i
    invariant every key, first in firsts {
      first < i
        and found[first] == first
        and base_name(given[first].path) == key.0
        and code_of(given[first].file.text) == key.1
    }

    name = base_name(one.path)

    // Most names are given once, and then there's no need to look at the code.
    if name_counts[name] > 1 and code_of(one.file.text) is some(code) {
      found.push(firsts.get_or_insert((name, code), i))
    } else {
      found.push(i)
    }
  }

  found
}

fn base_name(path: Str) -> Str { path.cut_last('/').1 else path }

// All that the parser takes from a file, bar positions: its tokens, with every number and string
// alike. A file that can't be split into tokens has none, so it stays for the parser to refuse.
fn code_of(text: Str) -> Text? {
  tokens = lexer.tokens(text, 0) catch _ { return none }
  var code = ""
  for token in tokens {
    code.add(if token.kind is :literal { "0" } else { token.text })
    code.push(' ')
  }

  code
}
