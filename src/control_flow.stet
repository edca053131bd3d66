// Where a run can get to in a routine's source, when any condition may be true or false.
import ./app { Use }
import ./syntax { Statement }

// Whether a run can get through a block's first statements.
pub spec fn block_finishes(statements: [Statement], count: Int) -> Bool {
  every i, statement in statements { i >= count or finishes(statement) }
}

pub spec fn finishes(statement: Statement) -> Bool {
  match statement {
    :return_value(_) => false
    :choose(branches, otherwise) => block_finishes(otherwise, otherwise.size)
      or any branch in branches { block_finishes(branch.body, branch.body.size) }
    else => true
  }
}

// Whether a run can come to this `use` in a block's first statements.
pub spec fn block_uses(statements: [Statement], count: Int, use: Use) -> Bool {
  any i, statement in statements {
    i < count and block_finishes(statements, i) and comes_to(statement, use)
  }
}

pub spec fn comes_to(statement: Statement, use: Use) -> Bool {
  match statement {
    :use_feature(feature, at) => use == Use { feature, at }
    :choose(branches, otherwise) => block_uses(otherwise, otherwise.size, use)
      or any branch in branches { block_uses(branch.body, branch.body.size, use) }
    :repeat(branch) => block_uses(branch.body, branch.body.size, use)
    else => false
  }
}
