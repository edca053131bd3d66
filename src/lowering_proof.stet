// The terms in which each part of the lowering claims what it adds.
//
// Code is only ever added. So a part says what's true of any later app that has the code so far,
// and that stays true whatever the other parts go on to add.
part of lowering

// Whether a later app has all the code that this one has.
spec fn extends(later: App, app: App) -> Bool {
  (every i, routine in app.routines {
    later.routines.get(i) is some(kept) and identical(kept, routine)
  })
    and (every i, call in app.calls { later.calls.get(i) == call })
    and (every i, allocation in app.allocations { later.allocations.get(i) == allocation })
    and every i, variable in app.variables {
      later.variables.get(i) is some(kept)
        and every access in variable.accesses { kept.accesses.has(access) }
    }
}

spec fn adds_only_code(app: App, earlier: App) -> Bool {
  identical(app.classes, earlier.classes)
    and app.entry_points == earlier.entry_points
    and app.declarations == earlier.declarations
    and every later: App {
      if extends(later, app) { extends(later, earlier) }
    }
}

// Whether the program's first functions are in the app, whatever is added to it later.
spec fn has_functions(known: Names, program: Program, app: App, count: Int) -> Bool {
  every later: App {
    if extends(later, app) {
      every i, function in program.functions {
        i >= count or has_function(known, later, i, function)
      }
    }
  }
}

spec fn has_methods(
  known: Names,
  app: App,
  methods: Map<MethodId, RoutineId>,
  class: syntax.Class,
  count: Int,
) -> Bool {
  every later: App {
    if extends(later, app) {
      every i, method in class.methods { i >= count or has_method(known, later, methods, method) }
    }
  }
}

// Whether the finished routine and app might be these.
spec fn Builder.leads_to(self, code: Code) -> Bool {
  identical(code.names, @known)
    and extends(code.app, @app)
    and code.routine.this == @routine.this
    and code.routine.returned == @routine.returned
    and every step in @routine.steps { code.routine.steps.has(step) }
}

// The same, where a run can get to. Other code needs no steps.
spec fn Builder.runs_in(self, code: Code) -> Bool { @is_live and @leads_to(code) }

// Whether this has only added to the routine that's being built.
spec fn Builder.continues(self, earlier: Builder) -> Bool {
  identical(@known, earlier.known)
    and identical(@app.routines, earlier.app.routines)
    and adds_only_code(@app, earlier.app)
    and @routine.at == earlier.routine.at
    and @routine.parameters == earlier.routine.parameters
    and every code: Code {
      if @leads_to(code) { earlier.leads_to(code) }
    }
}

// Whether it's also at the same point of the same statement.
spec fn Builder.stays_at(self, earlier: Builder) -> Bool {
  @continues(earlier)
    and @is_live == earlier.is_live
    and @routine.uses == earlier.routine.uses
    and identical(@locals, earlier.locals)
}

// Whether the uses that it has added are those that a run can come to in a block's first
// statements.
spec fn Builder.adds_uses(self, earlier: Builder, statements: [Statement], count: Int) -> Bool {
  every use: Use {
    @routine.uses.has(use)
      == (earlier.routine.uses.has(use) or (earlier.is_live and block_uses(statements, count, use)))
  }
}

// Whether it has gone through a block's first statements.
spec fn Builder.passes_block(self, earlier: Builder, statements: [Statement], count: Int) -> Bool {
  @continues(earlier)
    and @is_live == (earlier.is_live and block_finishes(statements, count))
    and @adds_uses(earlier, statements, count)
    and every name: Text { block_assigns(statements, name) or @keeps(earlier, name) }
}

// Whether it has gone through a statement, and has added the steps for it.
spec fn Builder.passes(self, earlier: Builder, statement: Statement) -> Bool {
  @continues(earlier)
    and @is_live == (earlier.is_live and finishes(statement))
    and (every use: Use {
      @routine.uses.has(use)
        == (earlier.routine.uses.has(use) or (earlier.is_live and comes_to(statement, use)))
    })
    and (every name: Text {
      (assigns(statement, name) or @keeps(earlier, name))
        and if defines(statement, name) {
          @locals.has(name) and not earlier.locals.has(name)
        } else {
          @locals.has(name) == earlier.locals.has(name)
        }
    })
    and every code: Code {
      if earlier.is_live and @leads_to(code) { performs(code, earlier.locals, statement, @locals) }
    }
}

// Whether a local has the variable that it had earlier, if it had one.
spec fn Builder.keeps(self, earlier: Builder, name: Str) -> Bool {
  not earlier.locals.has(name) or @locals.get(name) == earlier.locals.get(name)
}

spec fn defines(statement: Statement, name: Str) -> Bool {
  statement is :define(defined, _) and defined.text == name
}

spec fn block_assigns(statements: [Statement], name: Str) -> Bool {
  any statement in statements { assigns(statement, name) }
}

spec fn assigns(statement: Statement, name: Str) -> Bool {
  match statement {
    :assign(assigned, _) => assigned.text == name
    :choose(branches, otherwise) => block_assigns(otherwise, name)
      or any branch in branches { block_assigns(branch.body, name) }
    :repeat(branch) => block_assigns(branch.body, name)
    else => false
  }
}

// Whether these merges are of locals, and include each one that the block assigns to.
spec fn can_merge(locals: Locals, merges: Merges, body: [Statement]) -> Bool {
  every name: Text {
    if merges.has(name) {
      locals.has(name)
    } else {
      not (locals.has(name) and block_assigns(body, name))
    }
  }
}

// Whether `after` is `before`, with each merged local in the variable where its paths meet.
spec fn is_merged(before: Locals, merges: Merges, after: Locals) -> Bool {
  every name: Text {
    after.get(name)
      == if merges.get(name) is some(variable) { some(variable) } else { before.get(name) }
  }
}

// Whether the code performs a block, which then flows into the merges.
spec fn performs_alternative(
  code: Code,
  before: Locals,
  body: [Statement],
  merges: Merges,
) -> Bool {
  every start: Locals {
    every after: Locals {
      if are_same(start, before) and is_merged(before, merges, after) {
        performs_block(code, start, body, after)
      }
    }
  }
}
