// An app in the form that the analysis reads. Names have become ids, and each expression has been
// broken into steps that move objects between variables.
import ./feature { Feature }
import ./source { Position }
import ./syntax { Declaration }

pub data App {
  declarations: List<Declaration> = [],
  entry_points: List<RoutineId> = [],
  global_names: List<Text> = [],
  field_names: List<Text> = [],
  method_names: List<Text> = [],
  classes: List<Class> = [],
  routines: List<Routine> = [],
  variables: List<Variable> = [],
  allocations: List<Allocation> = [],
  calls: List<Call> = [],
}

pub type GlobalId = index of App.global_names
pub type FieldId = index of App.field_names
pub type MethodId = index of App.method_names
pub type ClassId = index of App.classes
pub type RoutineId = index of App.routines
pub type VariableId = index of App.variables
pub type AllocationId = index of App.allocations
pub type CallId = index of App.calls

pub data Class { name: Text, methods: Map<MethodId, RoutineId> }

// A function or a method. The order of its steps doesn't matter, because a local gets a new
// variable each time it's assigned.
pub data Routine {
  name: Text,
  at: Position,
  this: VariableId,
  parameters: List<VariableId>,
  returned: VariableId,
  steps: List<Step> = [],
  uses: List<Use> = [],               // those that a run can come to
  uses_after_return: List<Use> = [],  // the others
  bindings: List<Binding> = [],
}

// A value that's given to a parameter or a local.
pub data Binding { name: Text, variable: VariableId }

// Something that happens whenever a routine runs.
pub type Step =
  | allocate(into: VariableId, allocation: AllocationId)
  | assign(into: VariableId, from: VariableId)
  | read_global(into: VariableId, global: GlobalId)
  | write_global(global: GlobalId, from: VariableId)
  | call(call: CallId, function: RoutineId)

pub data Use { feature: Feature, at: Position }

// One value of a local, or the result of a part of an expression.
pub data Variable { accesses: List<Access> = [] }

// Something that's done to each object that a variable holds.
pub type Access =
  | load(into: VariableId, field: FieldId)
  | store(field: FieldId, from: VariableId)
  | invoke(call: CallId, method: MethodId)

// A `new` in the source.
pub data Allocation { class: ClassId, at: Position }

// A call in the source. A `register` has one for each method of its interface.
pub data Call { kind: CallKind, at: Position, arguments: List<VariableId>, returned: VariableId }

pub type CallKind = direct | callback
