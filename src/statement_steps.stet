// The steps that a statement needs. The code in lowering.stet is proved to add them.
import ./app { CallId, FieldId, GlobalId, VariableId }
import ./control_flow { block_finishes }
import ./expression_steps { Code, Locals, computes, invokes }
import ./source { Position }
import ./syntax { Branch, Expression, Name, Statement }

// Whether the code does all that a statement does, and so takes the locals from `before` to
// `after`.
pub spec fn performs(code: Code, before: Locals, statement: Statement, after: Locals) -> Bool {
  match statement {
    :define(name, value) => binds(code, before, name, value, after)
    :assign(name, value) => if before.has(name.text) {
      binds(code, before, name, value, after)
    } else {
      are_same(before, after) and writes_global(code, before, name, value)
    }
    :assign_field(object, field, value) =>
      are_same(before, after) and stores(code, before, object, field, value)
    :evaluate(expression) => are_same(before, after) and evaluates(code, before, expression)
    :return_value(value) => any from: VariableId {
      computes(code, before, value, from)
        and code.routine.steps.has(:assign(code.routine.returned, from))
    }
    :use_feature(_, _) => are_same(before, after)  // `has_function` covers the use itself.
    :register(callback, interface, at) => are_same(before, after) and any holder: VariableId {
      computes(code, before, callback, holder) and registers(code, holder, interface, at)
    }
    :choose(branches, otherwise) => chooses(code, before, branches, otherwise, after)
    :repeat(branch) => repeats(code, before, branch, after)
  }
}

// Any branch may run, and each leads to the same locals.
pub spec fn chooses(
  code: Code,
  before: Locals,
  branches: [Branch],
  otherwise: [Statement],
  after: Locals,
) -> Bool {
  have_same_names(before, after)
    and (every branch in branches { performs_branch(code, before, branch, after) })
    and performs_block(code, before, otherwise, after)
}

// The locals at the loop's condition are those after it. Its start and its body both lead to them.
pub spec fn repeats(code: Code, before: Locals, branch: Branch, after: Locals) -> Bool {
  have_same_names(before, after)
    and flow_into(code, before, after)
    and performs_branch(code, after, branch, after)
}

pub spec fn performs_branch(code: Code, before: Locals, branch: Branch, after: Locals) -> Bool {
  evaluates(code, before, branch.condition) and performs_block(code, before, branch.body, after)
}

// A block that always returns leads nowhere.
pub spec fn performs_block(
  code: Code,
  before: Locals,
  statements: [Statement],
  after: Locals,
) -> Bool {
  any end: Locals {
    performs_first(code, before, statements, statements.size, end)
      and (not block_finishes(statements, statements.size) or flow_into(code, end, after))
  }
}

// Whether the code performs each of a block's first statements that a run can come to.
pub spec fn performs_first(
  code: Code,
  before: Locals,
  statements: [Statement],
  count: Int,
  after: Locals,
) -> Bool {
  if count <= 0 or count > statements.size { return are_same(before, after) }

  any middle: Locals {
    performs_first(code, before, statements, count - 1, middle)
      and (not block_finishes(statements, count - 1)
        or performs(code, middle, statements[count - 1], after))
  }
}

// Whether each local that's still in scope keeps its variable, or is copied to its new one.
pub spec fn flow_into(code: Code, from: Locals, into: Locals) -> Bool {
  every name: Text {
    if into.get(name) is some(target) {
      from.get(name) is some(source)
        and (source == target or code.routine.steps.has(:assign(target, source)))
    }
  }
}

pub spec fn binds(
  code: Code,
  before: Locals,
  name: Name,
  value: Expression,
  after: Locals,
) -> Bool {
  after.get(name.text) is some(variable)
    and computes(code, before, value, variable)
    and every other: Text { other == name.text or after.get(other) == before.get(other) }
}

pub spec fn writes_global(code: Code, locals: Locals, name: Name, value: Expression) -> Bool {
  any from: VariableId {
    computes(code, locals, value, from) and any global: GlobalId {
      code.names.is_global(name.text, global)
        and code.routine.steps.has(:write_global(global, from))
    }
  }
}

pub spec fn stores(
  code: Code,
  locals: Locals,
  object: Expression,
  name: Name,
  value: Expression,
) -> Bool {
  any holder: VariableId {
    computes(code, locals, object, holder) and any from: VariableId {
      computes(code, locals, value, from) and any field: FieldId {
        code.names.is_field(name.text, field) and code.does(holder, :store(field, from))
      }
    }
  }
}

// Whether each of the interface's methods is called on the objects in this variable.
pub spec fn registers(code: Code, holder: VariableId, interface: Name, at: Position) -> Bool {
  code.names.methods_of(interface.text) is some(methods)
    and every method in methods { calls_back(code, holder, method.name.text, at) }
}

pub spec fn calls_back(code: Code, holder: VariableId, method: Str, at: Position) -> Bool {
  any id: CallId {
    code.app.calls.get(Int(id)) is some(call)
      and call.kind is :callback
      and call.at == at
      and invokes(code, holder, id, method)
  }
}

pub spec fn evaluates(code: Code, locals: Locals, expression: Expression) -> Bool {
  any same: Locals {
    are_same(locals, same) and any value: VariableId { computes(code, same, expression, value) }
  }
}

// Whether they differ only in their order.
pub spec fn are_same(one: Locals, other: Locals) -> Bool {
  every name: Text { one.get(name) == other.get(name) }
}

pub spec fn have_same_names(one: Locals, other: Locals) -> Bool {
  every name: Text { one.has(name) == other.has(name) }
}
