// Turns a parsed program into the form that the analysis reads.
part lowering_proof

import ./app { Access, Allocation, AllocationId, App, Binding, Call, CallId, CallKind, Class }
import ./app { MethodId, Routine, RoutineId, Step, Use, Variable, VariableId }
import ./control_flow { block_finishes, block_uses, comes_to, finishes }
import ./expression_steps {
  Code, Locals, computes, computes_chain, computes_member, computes_operand, constructs, passes,
}
import ./names { Names }
import ./source { Mistake, Position }
import ./statement_steps { are_same, calls_back, evaluates, flow_into, have_same_names, performs }
import ./statement_steps { performs_block, performs_first, registers }
import ./syntax { Branch, Expression, Function, Member, Name, Operand, Program, Statement }
import ./translation { are_parameters, has_function, has_method, is_translation }

// Fails with a Mistake if a name is unknown, is defined twice or is called wrongly. That includes
// names in code that never runs.
pub fn lower(program: Program) -> App {
  claim if succeeds {
    any names: Names { is_translation(program, names, result) }
  }

  known = Names(program)
  var app = known.empty_app()
  app.declarations = program.declarations

  for done, function in program.functions {
    invariant app.routines.size == done
      and app.classes.is_empty()
      and app.declarations == program.declarations
    invariant every id: RoutineId {
      app.entry_points.has(id) == (Int(id) < done and program.functions[Int(id)].is_entry)
    }

    id = add_routine(edit app, known, function, class: none)
    if function.is_entry {
      if function.signature.parameters.first() is some(parameter) {
        fail Mistake { at: parameter.at, message: "an entry point takes no parameters" }
      }

      app.entry_points.push(id)
    }
  }

  spec with_functions = app
  for done, class in program.classes {
    invariant app.classes.size == done and app.declarations == program.declarations
    invariant app.entry_points == with_functions.entry_points
    invariant has_functions(known, program, app, program.functions.size)
    invariant every i in 0..done {
      has_methods(
        known,
        app,
        app.classes[i].methods,
        program.classes[i],
        program.classes[i].methods.size,
      )
    }

    methods = add_methods(edit app, known, class)
    app.classes.push(Class { name: class.name.text, methods })
  }

  prove extends(app, app)
  app
}

fn add_methods(edit app: App, known: Names, class: syntax.Class) -> Map<MethodId, RoutineId> {
  proved require names.has_distinct_methods(class)
  claim if succeeds {
    adds_only_code(app, old app) and has_methods(known, app, result, class, class.methods.size)
  }

  var methods = Map<MethodId, RoutineId>()
  for done, method in class.methods {
    invariant adds_only_code(app, old app) and has_methods(known, app, methods, class, done)

    id = known.method(method.signature.name, method.signature.parameters.size)
    methods[id] = add_routine(edit app, known, method, class: class.name.text)
  }

  methods
}

fn add_routine(edit app: App, known: Names, function: Function, class: Str?) -> RoutineId {
  claim if succeeds {
    adds_only_code(app, old app)
      and Int(result) == old app.routines.size
      and app.routines.size == Int(result) + 1
  }

  claim if succeeds {
    every later: App {
      if extends(later, app) { has_function(known, later, Int(result), function) }
    }
  }

  name = function.signature.name
  routine = Routine {
    name: if class is some(owner) { "{owner}.{name.text}" } else { name.text },
    at: name.at,
    this: add_variable(edit app),
    parameters: [],
    returned: add_variable(edit app),
  }

  var builder = Builder {
    app: replace(edit app, App {}),
    known,
    routine,
    is_method: class is not none,
  }

  for done, parameter in function.signature.parameters {
    invariant adds_only_code(builder.app, old app)
    invariant are_parameters(
      builder.locals,
      function.signature.parameters[..done],
      builder.routine.parameters,
    )

    variable = builder.variable()
    builder.define(parameter, variable)
    builder.routine.parameters.push(variable)
  }

  spec start = builder.locals
  builder.block(function.body)
  spec built = builder
  prove every later: App {
    if extends(later, built.app) {
      performs_block(
        Code { names: known, app: later, routine: built.routine },
        start,
        function.body,
        built.locals,
      )
    }
  }

  app = take builder.app
  app.routines.push(take builder.routine)
  RoutineId(app.routines.size - 1)
}

fn add_variable(edit app: App) -> VariableId {
  app.variables.push(Variable {})
  VariableId(app.variables.size - 1)
}

// Builds one routine.
type Builder {
  app: App,
  known: read Names,
  routine: Routine,
  is_method: Bool,
  locals: Locals = Map(),  // the current value of each local that's in scope
  is_live: Bool = true,    // false after a `return`, where only uses are recorded
}

fn Builder.block(edit self, statements: [Statement]) {
  claim if succeeds {
    @passes_block(old self, statements, statements.size) and have_same_names(old @locals, @locals)
  }

  claim if succeeds and old @is_live {
    every code: Code {
      every start: Locals {
        every after: Locals {
          if @leads_to(code)
              and are_same(start, old @locals)
              and (not @is_live or flow_into(code, @locals, after)) {
            performs_block(code, start, statements, after)
          }
        }
      }
    }
  }

  for done, statement in statements {
    invariant @passes_block(old self, statements, done)
    invariant every name: Text {
      @locals.has(name)
        == ((old @locals).has(name) or any i in 0..done { defines(statements[i], name) })
    }

    invariant every name: Text {
      every i in 0..done {
        not (defines(statements[i], name) and (old @locals).has(name))
      }
    }

    invariant every code: Code {
      every start: Locals {
        if old @is_live and @leads_to(code) and are_same(start, old @locals) {
          performs_first(code, start, statements, done, @locals)
        }
      }
    }

    @statement(statement)
  }

  spec end = @locals
  for done, statement in statements {
    invariant every name: Text {
      @locals.get(name)
        == if any i in 0..done { defines(statements[i], name) } { none } else { end.get(name) }
    }

    if statement is :define(name, _) { @locals.swap_remove(name.text) }
  }

  prove every code: Code {
    every after: Locals {
      if flow_into(code, @locals, after) { flow_into(code, end, after) }
    }
  }
}

fn Builder.statement(edit self, statement: Statement) {
  claim if succeeds { @passes(old self, statement) }

  match statement {
    :define(name, value) => @define(name, @expression(value))
    :assign(name, value) => @assign(name, @expression(value))
    :assign_field(object, field, value) => {
      holder = @expression(object)
      @add_access(holder, :store(@known.field(field), @expression(value)))
    }
    :evaluate(expression) => _ = @expression(expression)
    :return_value(value) => {
      @add_step(:assign(@routine.returned, @expression(value)))
      @is_live = false
    }
    :use_feature(feature, at) => if @is_live {
      @routine.uses.push(Use { feature, at })
    } else {
      @routine.uses_after_return.push(Use { feature, at })
    }
    :register(callback, interface, at) => @register(@expression(callback), interface, at)
    :choose(branches, otherwise) => @choose(branches, otherwise)
    :repeat(branch) => @repeat(branch)
  }
}

fn Builder.define(edit self, name: Name, value: VariableId) {
  if @locals.has(name.text) or @known.global(name.text) is not none {
    fail names.already_defined(name)
  }

  @bind(name, value)
}

fn Builder.assign(edit self, name: Name, value: VariableId) {
  if @locals.has(name.text) {
    @bind(name, value)
  } else {
    global = @known.global(name.text) else fail names.unknown("variable", name)
    @add_step(:write_global(global, value))
  }
}

fn Builder.bind(edit self, name: Name, variable: VariableId) {
  @locals[name.text] = variable
  if @is_live {
    @routine.bindings.push(Binding { name: name.text, variable })
  }
}

// The platform may call any method of the interface, and never passes it one of the app's objects.
fn Builder.register(edit self, callback: VariableId, interface: Name, at: Position) {
  claim if succeeds { @stays_at(old self) }
  claim if succeeds {
    every code: Code {
      if @runs_in(code) { registers(code, callback, interface, at) }
    }
  }

  methods = @known.interface(interface)
  for done, method in methods {
    invariant @stays_at(old self)
    invariant every code: Code {
      if @runs_in(code) {
        every i in 0..done { calls_back(code, callback, methods[i].name.text, at) }
      }
    }

    call = @add_call(:callback, at, [])
    @add_access(callback, :invoke(call, @known.method(method.name, method.parameters.size)))
  }
}

// Any one branch may run. Afterward, a local holds what it held at the end of any branch that
// didn't return.
fn Builder.choose(edit self, branches: List<Branch>, otherwise: List<Statement>) {
  claim if succeeds { @passes(old self, :choose(branches, otherwise)) }

  var assigned = Set<Text>()
  add_assigned_in_choice(edit assigned, branches, otherwise)

  merges = @merges(assigned)
  var can_continue = false
  for done, branch in branches {
    invariant @continues(old self) and @is_live == old @is_live and are_same(old @locals, @locals)
    invariant can_continue
      == (@is_live and any i in 0..done { block_finishes(branches[i].body, branches[i].body.size) })
    invariant every use: Use {
      @routine.uses.has(use)
        == ((old @routine.uses).has(use)
          or (@is_live
            and any i in 0..done { block_uses(branches[i].body, branches[i].body.size, use) }))
    }

    invariant every code: Code {
      if @runs_in(code) {
        every i in 0..done {
          evaluates(code, old @locals, branches[i].condition)
            and performs_alternative(code, old @locals, branches[i].body, merges)
        }
      }
    }

    _ = @expression(branch.condition)
    if @alternative(branch.body, merges) { can_continue = true }
  }

  if @alternative(otherwise, merges) { can_continue = true }
  @set_locals(merges)
  prove is_merged(old @locals, merges, @locals)
  prove every code: Code {
    if @runs_in(code) {
      statement_steps.chooses(code, old @locals, branches, otherwise, @locals)
    }
  } by {
    prove every branch in branches {
      statement_steps.performs_branch(code, old @locals, branch, @locals)
    }
  }

  @is_live = can_continue
}

// The body may run any number of times. At each test of the condition, a local holds what it held
// before the loop or at the end of the body.
fn Builder.repeat(edit self, branch: Branch) {
  claim if succeeds { @passes(old self, :repeat(branch)) }

  var assigned = Set<Text>()
  add_assigned_names(edit assigned, branch.body)

  merges = @merges(assigned)
  @flow_to(merges)
  @set_locals(merges)
  spec at_condition = @locals

  _ = @expression(branch.condition)
  _ = @alternative(branch.body, merges)
  prove are_same(@locals, at_condition)
    and is_merged(at_condition, merges, @locals)
    and is_merged(old @locals, merges, @locals)
}

// The locals that an `if` or a `while` assigns to, with their variables where the paths meet.
type Merges = Map<Text, VariableId>

fn Builder.merges(edit self, assigned: Set<Text>) -> Merges {
  claim @stays_at(old self)
  claim every name: Text {
    result.has(name) == (assigned.has(name) and @locals.has(name))
  }

  var merges = Merges()
  for name in assigned {
    // The others are globals, or locals of an inner block.
    if @locals.has(name) { merges[name] = @variable() }
  }

  merges
}

// Copies each merged local to its variable where the paths meet.
fn Builder.flow_to(edit self, merges: Merges) {
  claim @stays_at(old self)
  claim every code: Code {
    every after: Locals {
      if @runs_in(code) and is_merged(@locals, merges, after) { flow_into(code, @locals, after) }
    }
  }

  for name, variable in merges {
    invariant @stays_at(old self)

    @add_step(:assign(variable, @locals[name]))
  }
}

// Gives these locals these variables.
fn Builder.set_locals(edit self, variables: Locals) {
  claim identical(self, Builder { ..old self, locals: @locals })
  claim is_merged(old @locals, variables, @locals)

  for name, variable in variables {
    invariant every other: Text {
      @locals.get(other)
        == if variables.has(other) and not _rest.has(other) {
          variables.get(other)
        } else {
          (old @locals).get(other)
        }
    }

    @locals[name] = variable
  }
}

// Lowers a block that might not run, and then puts the locals back as they were before it. Returns
// whether its end can be reached.
fn Builder.alternative(edit self, body: [Statement], merges: Merges) -> Bool {
  proved require can_merge(@locals, merges, body)
  claim if succeeds {
    @continues(old self)
      and @is_live == old @is_live
      and are_same(old @locals, @locals)
      and @adds_uses(old self, body, body.size)
      and result == (@is_live and block_finishes(body, body.size))
  }

  claim if succeeds {
    every code: Code {
      if @runs_in(code) { performs_alternative(code, old @locals, body, merges) }
    }
  }

  was_live = @is_live
  before = @variables_of(merges)
  @block(body)
  @flow_to(merges)
  @set_locals(before)
  replace(edit @is_live, was_live)
}

fn Builder.variables_of(self, merges: Merges) -> Locals {
  claim every name: Text {
    result.get(name) == if merges.has(name) { @locals.get(name) } else { none }
  }

  var found = Locals()
  for name, _ in merges { found[name] = @locals[name] }
  found
}

fn add_assigned_names(edit assigned: Set<Text>, statements: [Statement]) {
  claim every name: Text {
    assigned.has(name) == ((old assigned).has(name) or block_assigns(statements, name))
  }

  for statement in statements {
    match statement {
      :assign(name, _) => assigned.add(name.text)
      :repeat(branch) => add_assigned_names(edit assigned, branch.body)
      :choose(branches, otherwise) => add_assigned_in_choice(edit assigned, branches, otherwise)
      :define(_, _) | :assign_field(_, _, _) | :evaluate(_) | :return_value(_) => {}
      :use_feature(_, _) | :register(_, _, _) => {}
    }
  }
}

fn add_assigned_in_choice(edit assigned: Set<Text>, branches: [Branch], otherwise: [Statement]) {
  claim every name: Text {
    assigned.has(name)
      == ((old assigned).has(name)
        or block_assigns(otherwise, name)
        or any branch in branches { block_assigns(branch.body, name) })
  }

  for done, branch in branches {
    invariant every name: Text {
      assigned.has(name)
        == ((old assigned).has(name) or any i in 0..done { block_assigns(branches[i].body, name) })
    }

    add_assigned_names(edit assigned, branch.body)
  }

  add_assigned_names(edit assigned, otherwise)
}

// Returns the variable that holds the expression's value.
fn Builder.expression(edit self, expression: Expression) -> VariableId {
  claim if succeeds { @stays_at(old self) }
  claim if succeeds {
    every code: Code {
      if @runs_in(code) { computes(code, @locals, expression, result) }
    }
  }

  var value = @operand(expression.start)
  for done, member in expression.members {
    invariant every code: Code {
      if @runs_in(code) { computes_chain(code, @locals, expression, done, value) }
    }

    value = @member(value, member)
  }

  value
}

fn Builder.member(edit self, holder: VariableId, member: Member) -> VariableId {
  claim if succeeds { @stays_at(old self) }
  claim if succeeds {
    every code: Code {
      if @runs_in(code) { computes_member(code, @locals, holder, member, result) }
    }
  }

  match member {
    :field(field) => {
      loaded = @variable()
      @add_access(holder, :load(loaded, @known.field(field)))
      loaded
    }
    :call(name, arguments) => {
      method = @known.method(name, arguments.size)
      call = @direct_call(name.at, arguments)
      @add_access(holder, :invoke(call, method))
      @app.calls[call].returned
    }
  }
}

fn Builder.operand(edit self, operand: Operand) -> VariableId {
  claim if succeeds { @stays_at(old self) }
  claim if succeeds {
    every code: Code {
      if @runs_in(code) { computes_operand(code, @locals, operand, result) }
    }
  }

  match operand {
    :literal => @variable()
    :this(at) => {
      if not @is_method { fail Mistake { at, message: "only a method has a `this`" } }
      @routine.this
    }
    :variable(name) => @read(name)
    :call(name, arguments) => {
      function = @known.function(name, arguments.size)
      call = @direct_call(name.at, arguments)
      @add_step(:call(call, function))
      @app.calls[call].returned
    }
    :new(class, arguments) => @construct(class, arguments)
  }
}

fn Builder.read(edit self, name: Name) -> VariableId {
  if @locals.get(name.text) is some(local) { return local }

  global = @known.global(name.text) else fail names.unknown("variable", name)
  value = @variable()
  @add_step(:read_global(value, global))
  value
}

fn Builder.construct(edit self, class: Name, arguments: [Expression]) -> VariableId {
  claim if succeeds { @stays_at(old self) }
  claim if succeeds {
    every code: Code {
      if @runs_in(code) { constructs(code, @locals, class, arguments, result) }
    }
  }

  @app.allocations.push(Allocation { class: @known.class(class, arguments.size), at: class.at })
  object = @variable()
  @add_step(:allocate(object, AllocationId(@app.allocations.size - 1)))

  if @known.find_method(names.constructor) is some(constructor) {
    @add_access(object, :invoke(@direct_call(class.at, arguments), constructor))
  }

  object
}

fn Builder.direct_call(edit self, at: Position, arguments: [Expression]) -> CallId {
  claim if succeeds { @stays_at(old self) }
  claim if succeeds {
    every code: Code {
      if @runs_in(code) { passes(code, @locals, result, at, arguments) }
    }
  }

  var values = List<VariableId>()
  for done, argument in arguments {
    invariant @stays_at(old self) and values.size == done
    invariant every code: Code {
      if @runs_in(code) {
        every i in 0..done { computes(code, @locals, arguments[i], values[i]) }
      }
    }

    values.push(@expression(argument))
  }

  @add_call(:direct, at, values)
}

fn Builder.add_call(
  edit self,
  kind: CallKind,
  at: Position,
  take arguments: List<VariableId>,
) -> CallId {
  claim @stays_at(old self)
  claim @app.calls.get(Int(result)) is some(call)
    and call.kind == kind
    and call.at == at
    and call.arguments == arguments

  returned = @variable()
  @app.calls.push(Call { kind, at, arguments, returned })
  CallId(@app.calls.size - 1)
}

fn Builder.variable(edit self) -> VariableId {
  claim @stays_at(old self)

  add_variable(edit @app)
}

fn Builder.add_step(edit self, step: Step) {
  claim @stays_at(old self)
  claim every code: Code {
    if @runs_in(code) { code.routine.steps.has(step) }
  }

  if @is_live { @routine.steps.push(step) }
}

fn Builder.add_access(edit self, variable: VariableId, access: Access) {
  claim @stays_at(old self)
  claim every code: Code {
    if @runs_in(code) { code.does(variable, access) }
  }

  if @is_live { @app.variables[variable].accesses.push(access) }
}
