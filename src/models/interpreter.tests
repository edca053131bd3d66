// Really runs an app, as README.md describes the language, and records what happened. It shares
// only the parser with the analysis. Conditions and the order of events are chosen at random.
import random
import ../feature { Feature }
import ../source { Position }
import ../syntax { Expression, Function, Operand, Program, Statement }

// `receiver` is where the receiver of a method was made.
pub data ObservedCall { at: Position, target: Position, receiver: Position? }

// `trigger` has an entry point as its place and its target, or else is a registration.
pub data ObservedUse { at: Position, trigger: ObservedCall }

pub data Observed {
  features: Set<Feature> = Set(),
  calls: Set<ObservedCall> = Set(),
  uses: Map<ObservedUse, Set<Size>> = Map(),  // with the files on the way to each
}

type Value = Size?  // an index into the heap, or none for anything that isn't an object
data Instance { class: Size, made_at: Position, fields: Map<Text, Value> = Map() }

type Event =
  | start(function: Size)
  | callback(receiver: Value, method: Text, at: Position, way: List<Size>)

data Scope { this: Value, depth: Int, locals: Map<Text, Value> = Map(), result: Value = none }

// Ends the current event, as a crash would, so that every run is short.
data OutOfFuel {}

type Machine {
  rng: random.Rng,
  fuel: Int = 0,
  heap: List<Instance> = [],
  globals: Map<Text, Value> = Map(),
  events: List<Event> = [],
  trigger: ObservedCall? = none,  // the first call of the current event
  way: List<Size> = [],           // the files of the running code, and of what registered it
  observed: Observed = Observed {},
}

pub fn run(program: Program, seed: u64) -> Observed {
  var machine = Machine { rng: random.new(seed) }
  for index, function in program.functions {
    if function.is_entry { machine.events.push(:start(index)) }
  }

  for _ in 0..30 {
    machine.fuel = 100
    event = machine.events[machine.rng.below(machine.events.size)]
    machine.handle(program, event) catch OutOfFuel(_) {}
  }

  machine.observed
}

fn Machine.handle(edit self, program: Program, event: Event) {
  match event {
    :start(index) => {
      at = program.functions[index].signature.name.at
      @trigger = ObservedCall { at, target: at, receiver: none }
      @way = []
      _ = @enter(program, program.functions[index], none, [], 0)
    }
    :callback(receiver, method, at, way) => {
      @trigger = none
      @way = way
      _ = @invoke(program, receiver, method, [], at, 0)
    }
  }
}

fn Machine.enter(
  edit self,
  program: Program,
  function: Function,
  this: Value,
  arguments: [Value],
  depth: Int,
) -> Value {
  if depth > 10 { fail OutOfFuel {} }
  var scope = Scope { this, depth: depth + 1 }
  for i, parameter in function.signature.parameters {
    scope.locals[parameter.text] = if i < arguments.size { arguments[i] } else { none }
  }

  @way.push(function.signature.name.at.file)
  _ = @execute(program, edit scope, function.body)
  _ = @way.pop()
  scope.result
}

fn Machine.invoke(
  edit self,
  program: Program,
  receiver: Value,
  name: Str,
  arguments: [Value],
  at: Position,
  depth: Int,
) -> Value {
  object = try receiver
  methods = program.classes[@heap[object].class].methods
  method = try methods.first_where(method => method.signature.name.text == name)
  call = ObservedCall { at, target: method.signature.name.at, receiver: @heap[object].made_at }
  @observed.calls.add(call)
  if @trigger is none { @trigger = call }

  @enter(program, method, receiver, arguments, depth)
}

// Returns true if a `return` was run.
fn Machine.execute(
  edit self,
  program: Program,
  edit scope: Scope,
  statements: [Statement],
) -> Bool {
  for statement in statements {
    @fuel -= 1
    if @fuel < 0 { fail OutOfFuel {} }
    if @step(program, edit scope, statement) { return true }
  }

  false
}

fn Machine.step(edit self, program: Program, edit scope: Scope, statement: Statement) -> Bool {
  match statement {
    :define(name, value) => scope.locals[name.text] = @evaluate(program, scope, value)
    :assign(name, expression) => {
      value = @evaluate(program, scope, expression)
      if scope.locals.has(name.text) {
        scope.locals[name.text] = value
      } else {
        @globals[name.text] = value
      }
    }
    :assign_field(object, field, expression) => {
      holder = @evaluate(program, scope, object)
      value = @evaluate(program, scope, expression)
      if holder is some(index) { @heap[index].fields[field.text] = value }
    }
    :evaluate(expression) => _ = @evaluate(program, scope, expression)
    :return_value(expression) => {
      scope.result = @evaluate(program, scope, expression)
      return true
    }
    :use_feature(feature, at) => {
      @observed.features.add(feature)
      trigger = @trigger else panic("code only runs in an event")
      @observed.uses.get_or_insert(ObservedUse { at, trigger }, Set()).extend(@way)
    }
    :register(callback, name, at) => {
      receiver = @evaluate(program, scope, callback)
      interface = program.interfaces.first_where(known => known.name.text == name.text)
        else panic("unknown interface")
      for method in interface.methods {
        @events.push(:callback(receiver, method.name.text, at, @way))
      }
    }
    :choose(branches, otherwise) => {
      for branch in branches {
        if @holds(program, scope, branch.condition) {
          return @execute(program, edit scope, branch.body)
        }
      }

      return @execute(program, edit scope, otherwise)
    }
    :repeat(branch) => while @holds(program, scope, branch.condition) {
      if @execute(program, edit scope, branch.body) { return true }
    }
  }

  false
}

fn Machine.holds(edit self, program: Program, scope: Scope, condition: Expression) -> Bool {
  _ = @evaluate(program, scope, condition)
  @rng.below(2) == 0
}

fn Machine.evaluate(edit self, program: Program, scope: Scope, expression: Expression) -> Value {
  var value = @operand(program, scope, expression.start)
  for member in expression.members {
    value = match member {
      :field(name) => if value is some(index) {
        @heap[index].fields.get(name.text) else none
      } else {
        none
      }
      :call(name, arguments) => {
        values = arguments.map(argument => @evaluate(program, scope, argument))
        @invoke(program, value, name.text, values, name.at, scope.depth)
      }
    }
  }

  value
}

fn Machine.operand(edit self, program: Program, scope: Scope, operand: Operand) -> Value {
  match operand {
    :literal => none
    :this(_) => scope.this
    :variable(name) => if scope.locals.has(name.text) {
      scope.locals[name.text]
    } else {
      @globals.get(name.text) else none
    }
    :call(name, arguments) => {
      values = arguments.map(argument => @evaluate(program, scope, argument))
      function = program.functions.first_where(known => known.signature.name.text == name.text)
        else panic("unknown function")
      @observed.calls.add(ObservedCall {
        at: name.at,
        target: function.signature.name.at,
        receiver: none,
      })

      @enter(program, function, none, values, scope.depth)
    }
    :new(name, arguments) => {
      values = arguments.map(argument => @evaluate(program, scope, argument))
      class = program.classes.find_where(known => known.name.text == name.text)
        else panic("unknown class")
      @heap.push(Instance { class, made_at: name.at })
      object: Value = @heap.size - 1
      _ = @invoke(program, object, "init", values, name.at, scope.depth)
      object
    }
  }
}
