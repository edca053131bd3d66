// What an app's steps have to say about its source. The code in lowering.stet is proved to agree.
import ./app { App, MethodId, RoutineId, Use }
import ./names { Names }
import ./syntax { Function, Program, Statement }

// Whether the app has the program's declarations and entry points, and all its functions and
// methods.
pub spec fn is_translation(program: Program, names: Names, app: App) -> Bool {
  app.declarations == program.declarations
    and (every id: RoutineId {
      app.entry_points.has(id)
        == (program.functions.get(Int(id)) is some(function) and function.is_entry)
    })
    and (every i, function in program.functions { has_function(app, i, function) })
    and every i, class in program.classes {
      app.classes.get(i) is some(found)
        and every method in class.methods { has_method(names, app, found.methods, method) }
    }
}

pub spec fn has_method(
  names: Names,
  app: App,
  methods: Map<MethodId, RoutineId>,
  method: Function,
) -> Bool {
  any id: MethodId {
    names.is_method(method.signature.name.text, id)
      and methods.get(id) is some(routine)
      and has_function(app, Int(routine), method)
  }
}

pub spec fn has_function(app: App, id: Int, function: Function) -> Bool {
  routine = app.routines.get(id) else return false
  routine.at == function.signature.name.at and every use: Use {
    routine.uses.has(use) == block_uses(function.body, function.body.size, use)
  }
}

// Whether a run can get through a block's first statements, when any condition may be true or
// false.
pub spec fn block_finishes(statements: [Statement], count: Int) -> Bool {
  every i, statement in statements { i >= count or finishes(statement) }
}

pub spec fn finishes(statement: Statement) -> Bool {
  match statement {
    :return_value(_) => false
    :choose(branches, otherwise) => block_finishes(otherwise, otherwise.size)
      or any branch in branches { block_finishes(branch.body, branch.body.size) }
    else => true
  }
}

// Whether a run can come to this `use` in a block's first statements.
pub spec fn block_uses(statements: [Statement], count: Int, use: Use) -> Bool {
  any i, statement in statements {
    i < count and block_finishes(statements, i) and comes_to(statement, use)
  }
}

pub spec fn comes_to(statement: Statement, use: Use) -> Bool {
  match statement {
    :use_feature(feature, at) => use == Use { feature, at }
    :choose(branches, otherwise) => block_uses(otherwise, otherwise.size, use)
      or any branch in branches { block_uses(branch.body, branch.body.size, use) }
    :repeat(branch) => block_uses(branch.body, branch.body.size, use)
    else => false
  }
}
