// The whole analysis as README.md describes it, done slowly and straight from the syntax. It shares
// only the parser with the real one, which has to find exactly the same.
import ../feature { Feature }
import ../source { Position }
import ../syntax { Branch, Expression, Function, Name, Operand, Program, Statement }

// Calls and `new`s are known by their places, nearest first.
type Places = List<Position>

pub data Object { class: Text, made_at: Position, owner: Places, trail: Places }

// All that the output says of an object.
pub data Origin { class: Text, made_at: Position }

pub fn Object.origin(self) -> Origin { Origin { class: @class, made_at: @made_at } }

// The invocations of a routine that aren't kept apart. The routine's name has its class, if it's a
// method. An entry point's frame has no call, and nor does a blurred one.
pub data Frame {
  routine: Name,
  is_entry: Bool = false,
  call: Position? = none,
  receiver: Object? = none,
  callers_owner: Places = [],
  trail: Places = [],
}

// Of two calls in one routine, the one that's made first has the lower `turn`.
pub data Call {
  caller: Frame,
  at: Position,
  turn: Size,
  is_callback: Bool = false,
  callee: Frame,
  receiver: Origin? = none,
}

pub type Objects = Set<Object>

pub data Analysis {
  frames: Set<Frame> = Set(),
  calls: Set<Call> = Set(),
  made_classes: Set<Text> = Set(),
  globals: Map<Text, Objects> = Map(),
  locals: Map<(Name, Text), Objects> = Map(),        // by routine, all that a local is ever given
  features: Map<(Name, Feature), Position> = Map(),  // by routine, the first `use` of a feature
}

type Slot = this(Frame) | parameter(Frame, Size) | result(Frame) | field(Object, Text)
type Locals = Map<Text, Objects>

type Model {
  program: Program,
  costly: Set<Position>,
  blurred: Set<Position>,
  found: Analysis = Analysis {},
  slots: Map<Slot, Objects> = Map(),
  turns: Set<(Position, Text)> = Set(),
  has_grown: Bool = true,
}

// The routines at `costly` forget the calls that led to them, and those at `blurred` their
// receivers and owners.
pub fn analyze(program: Program, costly: Set<Position>, blurred: Set<Position>) -> Analysis {
  var model = Model { program, costly, blurred }
  for function in program.functions {
    if function.is_entry {
      model.found.frames.add(Frame { routine: function.signature.name, is_entry: true })
    }
  }

  code = Map.of(routines(program), routine => (routine.signature.name, routine))
  while replace(edit model.has_grown, false) {
    for frame in model.found.frames.keys() { model.run(frame, code[frame.routine]) }
  }

  model.found
}

// The functions and then the methods, which are renamed to have their classes.
pub fn routines(program: Program) -> List<Function> {
  var all = copy program.functions
  for class in program.classes {
    for method in class.methods {
      signature = method.signature
      name = method_name(class.name.text, signature.name)
      all.push(Function { ..method, signature: syntax.Signature { ..signature, name } })
    }
  }

  all
}

fn method_name(class: Str, name: Name) -> Name { Name { ..name, text: "{class}.{name.text}" } }

fn Frame.owner(self) -> Places {
  call = @call else return []
  if @receiver is some(object) { return nearest(2, object.made_at, object.owner) }
  nearest(2, call, @callers_owner)
}

fn nearest(count: Size, first: Position, rest: [Position]) -> Places {
  var places: Places = [first]
  places.extend(rest.first_items(count - 1))
  places
}

fn Model.run(edit self, frame: Frame, function: Function) {
  var locals = Locals()
  for i, parameter in function.signature.parameters {
    @bind(frame, edit locals, parameter.text, @read(:parameter(frame, i)))
  }

  _ = @block(frame, locals, function.body)
}

// Returns the locals at the end of the block, or none if it always returns.
fn Model.block(edit self, frame: Frame, before: Locals, statements: [Statement]) -> Locals? {
  var locals = copy before
  for statement in statements {
    match statement {
      :define(name, value) => @bind(frame, edit locals, name.text, @evaluate(frame, locals, value))
      :assign(name, value) => {
        objects = @evaluate(frame, locals, value)
        if locals.has(name.text) {
          @bind(frame, edit locals, name.text, objects)
        } else if grow(edit @found.globals.get_or_insert(name.text, Set()), objects) {
          @has_grown = true
        }
      }
      :assign_field(object, field, value) => {
        holders = @evaluate(frame, locals, object)
        objects = @evaluate(frame, locals, value)
        for holder in holders { @write(:field(holder, field.text), objects) }
      }
      :evaluate(value) => _ = @evaluate(frame, locals, value)
      :return_value(value) => {
        @write(:result(frame), @evaluate(frame, locals, value))
        return none
      }
      :use_feature(feature, at) => _ = @found.features.get_or_insert((frame.routine, feature), at)
      :register(callback, name, at) => {
        callbacks = @evaluate(frame, locals, callback)
        for method in @program.interfaces.filter(known => known.name.text == name.text)[0].methods {
          _ = @invoke(frame, callbacks, Name { text: method.name.text, at }, [], is_callback: true)
        }
      }
      :choose(branches, otherwise) => {
        var ends = branches.filter_map(branch => @branch(frame, locals, branch))
        if @block(frame, locals, otherwise) is some(end) { ends.push(end) }
        if ends.is_empty() { return none }
        locals = join(locals, ends)
      }
      :repeat(branch) => while @branch(frame, locals, branch) is some(end) {
        joined = join(locals, [locals, end])
        if joined == locals { break }
        locals = joined
      }
    }
  }

  locals
}

fn Model.branch(edit self, frame: Frame, locals: Locals, branch: Branch) -> Locals? {
  _ = @evaluate(frame, locals, branch.condition)
  @block(frame, locals, branch.body)
}

// Each local that's in scope, with all that it holds at any of these ends.
fn join(scope: Locals, ends: [Locals]) -> Locals {
  Map.of(scope.keys(), name => (name, Set.of(ends.flat_map(end => end[name].keys()))))
}

fn Model.bind(edit self, frame: Frame, edit locals: Locals, name: Str, objects: Objects) {
  locals[name] = objects
  @found.locals.get_or_insert((frame.routine, name), Set()).add_all(objects)
}

fn Model.evaluate(edit self, frame: Frame, locals: Locals, expression: Expression) -> Objects {
  var objects = @operand(frame, locals, expression.start)
  for member in expression.members {
    objects = match member {
      :field(name) =>
        Set.of(objects.keys().flat_map(object => @read(:field(object, name.text)).keys()))
      :call(name, arguments) => {
        values = arguments.map(argument => @evaluate(frame, locals, argument))
        @invoke(frame, objects, name, values)
      }
    }
  }

  objects
}

fn Model.operand(edit self, frame: Frame, locals: Locals, operand: Operand) -> Objects {
  match operand {
    :literal => Set()
    :this(_) => @read(:this(frame))
    :variable(name) =>
      copy (locals.get(name.text) else @found.globals.get(name.text) else return Set())
    :call(name, arguments) => {
      values = arguments.map(argument => @evaluate(frame, locals, argument))
      routine =
        @program.functions.filter(known => known.signature.name.text == name.text)[0].signature.name
      callee = if @blurred.has(routine.at) {
        Frame { routine }
      } else {
        Frame { routine, call: name.at, callers_owner: frame.owner() }
      }

      @enter(Call { caller: frame, at: name.at, turn: @turn(name), callee }, Set(), values)
    }
    :new(class, arguments) => {
      values = arguments.map(argument => @evaluate(frame, locals, argument))
      @found.made_classes.add(class.text)
      made = Set.of([
        Object { class: class.text, made_at: class.at, owner: frame.owner(), trail: frame.trail },
      ])
      _ = @invoke(frame, made, Name { text: "init", at: class.at }, values)
      made
    }
  }
}

fn Model.invoke(
  edit self,
  frame: Frame,
  receivers: Objects,
  name: Name,
  values: [Objects],
  is_callback: Bool = false,
) -> Objects {
  turn = @turn(name)
  var results = Objects()
  for receiver in receivers {
    class = @program.classes.first_where(known => known.name.text == receiver.class)
      else panic("unknown class")
    method =
      class.methods.first_where(known => known.signature.name.text == name.text) else continue
    routine = method_name(receiver.class, method.signature.name)
    callee = if not @blurred.has(routine.at) {
      Frame { routine, call: name.at, receiver }
    } else if is_callback or name.text == "init" {
      Frame { routine, receiver }
    } else {
      Frame { routine }
    }

    call = Call {
      caller: frame,
      at: name.at,
      turn,
      is_callback,
      callee,
      receiver: receiver.origin(),
    }

    results.add_all(@enter(call, Set.of([receiver]), values))
  }

  results
}

fn Model.turn(edit self, name: Name) -> Size {
  @turns.add((name.at, name.text))
  @turns.position((name.at, name.text)) else panic("it was just added")
}

// Adds the call's trail to its callee, and returns what that may return.
fn Model.enter(edit self, call: Call, this: Objects, values: [Objects]) -> Objects {
  is_costly = @costly.has(call.callee.routine.at)
  trail: Places = if is_costly { [] } else { nearest(3, call.at, call.caller.trail) }
  callee = Frame { ..call.callee, trail }
  @found.calls.add(Call { ..call, callee })
  if @found.frames.add(callee) { @has_grown = true }

  @write(:this(callee), this)
  for i, objects in values { @write(:parameter(callee, i), objects) }
  @read(:result(callee))
}

fn Model.read(self, slot: Slot) -> Objects { copy (@slots.get(slot) else return Set()) }

fn Model.write(edit self, slot: Slot, objects: Objects) {
  if grow(edit @slots.get_or_insert(slot, Set()), objects) { @has_grown = true }
}

// Returns whether any of the objects is new.
fn grow(edit held: Objects, objects: Objects) -> Bool {
  is_new = not held.has_all(objects)
  held.add_all(objects)
  is_new
}
