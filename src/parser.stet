// Parses an app's files. README.md describes the language.
import ./feature { Feature }
import ./lexer { Token }
import ./source { File, Mistake, Position }
import ./syntax { Branch, Class, Declaration, Expression, Function, Interface, Name, Operand }
import ./syntax { Program, Signature, Statement }

// Blocks and expressions may each nest this deep. It keeps a hostile app from overflowing the
// stack, here and in the code that walks the tree.
const max_nesting = 500

// These can start a statement or an expression. Only a field or a method may have such a name.
const keywords: List<Text> = [
  "else", "if", "new", "null", "register", "return", "this", "use", "var", "while",
]

pub fn parse(files: [File]) -> Program {
  var program = Program {}
  for index, file in files {
    var parser = Parser { tokens: lexer.tokens(file.text, index) }
    while parser.peek().kind is not :end {
      parser.item(edit program) catch TooDeep(_) {
        fail Mistake { at: parser.peek().at, message: "this nests over {max_nesting} levels deep" }
      }
    }
  }

  program
}

type Parser { tokens: List<Token>, next: Size = 0 }

fn Parser.item(edit self, edit program: Program) {
  if @eat("declare") {
    program.declarations.append(@separated((edit parser) => parser.declaration()))
    @consume(";")
  } else if @eat("global") {
    program.globals.append(@separated((edit parser) => parser.name()))
    @consume(";")
  } else if @eat("interface") {
    program.interfaces.push(@interface())
  } else if @eat("class") {
    program.classes.push(@class())
  } else if @peek().text is "entry" | "fn" {
    is_entry = @eat("entry")
    @consume("fn")
    signature = @signature(@name())
    program.functions.push(Function { signature, body: @block(), is_entry })
  } else {
    fail @unexpected("`declare`, `global`, `interface`, `class`, `entry` or `fn`")
  }
}

fn Parser.declaration(edit self) -> Declaration {
  at = @peek().at
  Declaration { feature: @feature(), at }
}

fn Parser.feature(edit self) -> Feature {
  feature = Feature.from_name(@peek().text)
    else fail @unexpected("a feature ({Feature.all.map(known => known.name).join(", ")})")

  @next += 1
  feature
}

fn Parser.interface(edit self) -> Interface {
  var interface = Interface { name: @name(), methods: [] }
  @consume("\{")
  while not @eat("}") {
    if not @eat("fn") { fail @unexpected("`fn` or `}`") }
    interface.methods.push(@signature(@word()))
    @consume(";")
  }

  interface
}

fn Parser.class(edit self) -> Class {
  var class = Class { name: @name() }
  if @eat("implements") {
    class.interfaces = @separated((edit parser) => parser.name())
  }

  @consume("\{")
  while not @eat("}") {
    if @eat("field") {
      class.fields.append(@separated((edit parser) => parser.word()))
      @consume(";")
    } else if @eat("fn") {
      signature = @signature(@word())
      class.methods.push(Function { signature, body: @block() })
    } else {
      fail @unexpected("`field`, `fn` or `}`")
    }
  }

  class
}

fn Parser.signature(edit self, take name: Name) -> Signature {
  Signature { name, parameters: @parenthesized((edit parser) => parser.name()) }
}

fn Parser.block(edit self) -> List<Statement> {
  max_depth max_nesting

  var statements = List<Statement>()
  @consume("\{")
  while not @eat("}") { statements.push(@statement()) }
  statements
}

fn Parser.statement(edit self) -> Statement {
  if @eat("if") { return @choice() }
  if @eat("while") { return :repeat(@branch()) }

  statement = @simple_statement()
  @consume(";")
  statement
}

fn Parser.choice(edit self) -> Statement {
  var branches: List<Branch> = [@branch()]
  while @eat("else") {
    if not @eat("if") { return :choose(branches, @block()) }
    branches.push(@branch())
  }

  :choose(branches, [])
}

fn Parser.branch(edit self) -> Branch {
  condition = @expression()
  Branch { condition, body: @block() }
}

fn Parser.simple_statement(edit self) -> Statement {
  at = @peek().at
  if @eat("use") { return :use_feature(@feature(), at) }

  if @eat("return") {
    return :return_value(
      if @peek().text == ";" { Expression { start: :literal } } else { @expression() }
    )
  }

  if @eat("register") {
    callback = @expression()
    @consume("as")
    return :register(callback, @name(), at)
  }

  if @eat("var") {
    name = @name()
    @consume("=")
    return :define(name, @expression())
  }

  var left = @expression()
  if not @eat("=") { return :evaluate(left) }

  match (left.members.pop(), left.start) {
    (some(:field(field)), _) => :assign_field(left, field, @expression())
    (none, :variable(name)) => :assign(name, @expression())
    else => fail Mistake { at, message: "only a variable or a field can be assigned to" }
  }
}

fn Parser.expression(edit self) -> Expression {
  max_depth max_nesting

  var expression = Expression { start: @operand() }
  while @eat(".") {
    name = @word()
    expression.members.push(
      if @peek().text == "(" { :call(name, @arguments()) } else { :field(name) }
    )
  }

  expression
}

fn Parser.operand(edit self) -> Operand {
  at = @peek().at
  if @peek().kind is :literal or @peek().text == "null" {
    @next += 1
    return :literal
  }

  if @eat("this") { return :this(at) }

  if @eat("new") {
    class = @name()
    return :new(class, @arguments())
  }

  if not @is_at_name() { fail @unexpected("an expression") }
  name = @word()
  if @peek().text == "(" { :call(name, @arguments()) } else { :variable(name) }
}

fn Parser.arguments(edit self) -> List<Expression> {
  @parenthesized((edit parser) => parser.expression())
}

// Parses any number of items, with commas between them and parentheses around them.
fn Parser.parenthesized<T: Owned, E>(edit self, item: fn(edit Parser) -> T fails E) -> List<T> {
  @consume("(")
  if @eat(")") { return [] }
  items = @separated(item)
  @consume(")")
  items
}

// Parses one or more items, with commas between them.
fn Parser.separated<T: Owned, E>(edit self, item: fn(edit Parser) -> T fails E) -> List<T> {
  var items: List<T> = [item(edit self)]
  while @eat(",") { items.push(item(edit self)) }
  items
}

fn Parser.name(edit self) -> Name {
  if not @is_at_name() { fail @unexpected("a name") }
  @word()
}

fn Parser.is_at_name(self) -> Bool { @peek().kind is :word and not keywords.has(@peek().text) }

// Parses a name that may also be a keyword.
fn Parser.word(edit self) -> Name {
  if @peek().kind is not :word { fail @unexpected("a name") }
  name = Name { text: @peek().text, at: @peek().at }
  @next += 1
  name
}

// The `end` token is never consumed, so there's always a next one.
fn Parser.peek(self) -> Token { @tokens[@next] }

fn Parser.eat(edit self, text: Str) -> Bool {
  is_next = @peek().text == text
  if is_next { @next += 1 }
  is_next
}

fn Parser.consume(edit self, text: Str) {
  if not @eat(text) { fail @unexpected("`{text}`") }
}

fn Parser.unexpected(self, expected: Str) -> Mistake {
  found = match @peek().kind {
    :word | :symbol => "`{@peek().text}`"
    :literal => "a number or a string"
    :end => "the end of the file"
  }

  Mistake { at: @peek().at, message: "expected {expected}, but found {found}" }
}
