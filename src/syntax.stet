// An app as it's written. The names in it haven't been looked up yet.
import ./feature { Feature }
import ./source { Position }

pub data Name { text: Text, at: Position }

// The items of all the app's files together.
pub data Program {
  declarations: List<Declaration> = [],
  globals: List<Name> = [],
  interfaces: List<Interface> = [],
  classes: List<Class> = [],
  functions: List<Function> = [],
}

pub data Declaration { feature: Feature, at: Position }
pub data Signature { name: Name, parameters: List<Name> }
pub data Interface { name: Name, methods: List<Signature> }
pub data Function { signature: Signature, body: List<Statement>, is_entry: Bool = false }

pub data Class {
  name: Name,
  interfaces: List<Name> = [],
  fields: List<Name> = [],
  methods: List<Function> = [],
}

pub type Statement =
  | define(name: Name, value: Expression)
  | assign(name: Name, value: Expression)
  | assign_field(object: Expression, field: Name, value: Expression)
  | evaluate(Expression)
  | return_value(Expression)
  | use_feature(feature: Feature, at: Position)
  | register(callback: Expression, interface: Name, at: Position)
  | choose(branches: List<Branch>, otherwise: List<Statement>)
  | repeat(Branch)

pub data Branch { condition: Expression, body: List<Statement> }

// A chain such as `a.b.c()` is a list and not a tree, so that a long one needs no deep recursion.
pub data Expression { start: Operand, members: List<Member> = [] }

pub type Operand =
  | literal  // null, a number or a string, none of which is an object
  | this(Position)
  | variable(Name)
  | call(function: Name, arguments: List<Expression>)
  | new(class: Name, arguments: List<Expression>)

pub type Member = field(Name) | call(method: Name, arguments: List<Expression>)
