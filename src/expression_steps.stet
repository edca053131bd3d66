// The steps that an expression needs. The code in lowering.stet is proved to add them.
import ./app { Access, AllocationId, App, CallId, FieldId, GlobalId, MethodId, Routine, RoutineId }
import ./app { VariableId }
import ./names { Names }
import ./source { Position }
import ./syntax { Expression, Member, Name, Operand }

// One routine of an app, and the ids that the app's names were given.
pub data Code { names: Names, app: App, routine: Routine }

// The variable that has each local's value, at some point in a routine.
pub type Locals = Map<Text, VariableId>

pub spec fn Code.does(self, holder: VariableId, access: Access) -> Bool {
  @app.variables.get(Int(holder)) is some(variable) and variable.accesses.has(access)
}

// Whether the code works out an expression, and leaves its value in this variable.
pub spec fn computes(
  code: Code,
  locals: Locals,
  expression: Expression,
  value: VariableId,
) -> Bool {
  computes_chain(code, locals, expression, expression.members.size, value)
}

// The same, for an expression's start and its first members.
pub spec fn computes_chain(
  code: Code,
  locals: Locals,
  expression: Expression,
  count: Int,
  value: VariableId,
) -> Bool {
  if count <= 0 or count > expression.members.size {
    return computes_operand(code, locals, expression.start, value)
  }

  any holder: VariableId {
    computes_chain(code, locals, expression, count - 1, holder)
      and computes_member(code, locals, holder, expression.members[count - 1], value)
  }
}

pub spec fn computes_member(
  code: Code,
  locals: Locals,
  holder: VariableId,
  member: Member,
  value: VariableId,
) -> Bool {
  match member {
    :field(name) => any field: FieldId {
      code.names.is_field(name.text, field) and code.does(holder, :load(value, field))
    }
    :call(name, arguments) => any call: CallId {
      passes(code, locals, call, name.at, arguments)
        and returns_to(code, call, value)
        and invokes(code, holder, call, name.text)
    }
  }
}

pub spec fn computes_operand(
  code: Code,
  locals: Locals,
  operand: Operand,
  value: VariableId,
) -> Bool {
  match operand {
    :literal => true
    :this(_) => value == code.routine.this
    :variable(name) => if locals.has(name.text) {
      locals.get(name.text) == value
    } else {
      any global: GlobalId {
        code.names.is_global(name.text, global)
          and code.routine.steps.has(:read_global(value, global))
      }
    }
    :call(name, arguments) => any call: CallId {
      passes(code, locals, call, name.at, arguments)
        and returns_to(code, call, value)
        and calls(code, call, name.text)
    }
    :new(class, arguments) => constructs(code, locals, class, arguments, value)
  }
}

// If no class has an `init`, no `new` has any arguments.
pub spec fn constructs(
  code: Code,
  locals: Locals,
  class: Name,
  arguments: [Expression],
  object: VariableId,
) -> Bool {
  allocates(code, class, object)
    and (not code.names.has_method("init") or any call: CallId {
      passes(code, locals, call, class.at, arguments) and invokes(code, object, call, "init")
    })
}

// Whether this call is the one at this place, and is given the values of these arguments in order.
pub spec fn passes(
  code: Code,
  locals: Locals,
  id: CallId,
  at: Position,
  arguments: [Expression],
) -> Bool {
  code.app.calls.get(Int(id)) is some(call)
    and call.kind is :direct
    and call.at == at
    and call.arguments.size == arguments.size
    and every i, argument in arguments { computes(code, locals, argument, call.arguments[i]) }
}

pub spec fn returns_to(code: Code, id: CallId, value: VariableId) -> Bool {
  code.app.calls.get(Int(id)) is some(call) and call.returned == value
}

pub spec fn invokes(code: Code, holder: VariableId, call: CallId, name: Str) -> Bool {
  any method: MethodId {
    code.names.is_method(name, method) and code.does(holder, :invoke(call, method))
  }
}

pub spec fn calls(code: Code, call: CallId, name: Str) -> Bool {
  any function: RoutineId {
    code.names.is_function(name, function) and code.routine.steps.has(:call(call, function))
  }
}

pub spec fn allocates(code: Code, class: Name, object: VariableId) -> Bool {
  any id: AllocationId {
    code.routine.steps.has(:allocate(object, id))
      and code.app.allocations.get(Int(id)) is some(allocation)
      and code.names.is_class(class.text, allocation.class)
      and allocation.at == class.at
  }
}
