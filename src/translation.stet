// What an app's steps have to say about its source. The code in lowering.stet is proved to agree.
import ./app { App, MethodId, RoutineId, Use, VariableId }
import ./control_flow { block_uses }
import ./expression_steps { Code, Locals }
import ./names { Names }
import ./statement_steps { performs_block }
import ./syntax { Function, Name, Program }

// Whether the app has the program's declarations and entry points, and all its functions and
// methods.
pub spec fn is_translation(program: Program, names: Names, app: App) -> Bool {
  names.describes(program)
    and app.declarations == program.declarations
    and (every id: RoutineId {
      app.entry_points.has(id)
        == (program.functions.get(Int(id)) is some(function) and function.is_entry)
    })
    and (every i, function in program.functions { has_function(names, app, i, function) })
    and every i, class in program.classes {
      app.classes.get(i) is some(found)
        and every method in class.methods { has_method(names, app, found.methods, method) }
    }
}

pub spec fn has_method(
  names: Names,
  app: App,
  methods: Map<MethodId, RoutineId>,
  method: Function,
) -> Bool {
  any id: MethodId {
    names.is_method(method.signature.name.text, id)
      and methods.get(id) is some(routine)
      and has_function(names, app, Int(routine), method)
  }
}

// Whether a routine has the uses that a run of this function can come to and no others, and the
// steps for all that the run does.
pub spec fn has_function(names: Names, app: App, id: Int, function: Function) -> Bool {
  routine = app.routines.get(id) else return false
  routine.at == function.signature.name.at
    and (every use: Use {
      routine.uses.has(use) == block_uses(function.body, function.body.size, use)
    })
    and any start: Locals {
      are_parameters(start, function.signature.parameters, routine.parameters) and any end: Locals {
        performs_block(Code { names, app, routine }, start, function.body, end)
      }
    }
}

pub spec fn are_parameters(locals: Locals, parameters: [Name], variables: [VariableId]) -> Bool {
  variables.size == parameters.size
    and (every i, parameter in parameters { locals.get(parameter.text) == variables[i] })
    and every name, _ in locals {
      any parameter in parameters { parameter.text == name }
    }
}
