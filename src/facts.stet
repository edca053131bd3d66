// What the analysis can know about an app.
//
// A run can make any number of calls and objects, so the analysis groups them. Each is known by its
// place in the source, its trail and its owner, which keep two uses of one helper or container
// apart.
import ./app { AllocationId, CallId, FieldId, GlobalId, RoutineId, VariableId }

// The three nearest calls that led somewhere. Close to an entry point there are fewer.
pub data Trail { nearest: CallId? = none, second: CallId? = none, third: CallId? = none }

pub type Site = entry | call(CallId) | allocation(AllocationId)

// What a routine is working for. For a function, `site` is the call, and for a method it's the
// `new` that made the receiver. `outer` is the `site` of the routine in which that happened.
// Anything further out is forgotten, so that the number of owners is finite.
pub data Owner { site: Site, outer: Site }

// All the objects that one `new` makes for one owner, at the end of one trail.
pub data Object { allocation: AllocationId, owner: Owner, trail: Trail }

// All the runs of a routine in one context, at the end of one trail.
pub data Frame { routine: RoutineId, context: Context, trail: Trail = Trail {} }

pub type Context =
  | entry
  | function(call: CallId, callers_owner: Owner)
  | method(call: CallId, receiver: Object)

pub fn Frame.owner(self) -> Owner {
  match @context {
    :entry => Owner { site: :entry, outer: :entry }
    :function(call, callers_owner) => Owner { site: :call(call), outer: callers_owner.site }
    :method(_, receiver) => Owner {
      site: :allocation(receiver.allocation),
      outer: receiver.owner.site,
    }
  }
}

// Recursive routines that start a new trail, since too many can lead to them.
pub type Forgetful = Set<RoutineId>

// The frame that one of this frame's calls enters.
pub fn Frame.callee(
  self,
  call: CallId,
  routine: RoutineId,
  context: Context,
  forgetful: Forgetful,
) -> Frame {
  if forgetful.has(routine) { return Frame { routine, context } }

  trail = Trail { nearest: call, second: @trail.nearest, third: @trail.second }
  Frame { routine, context, trail }
}

// A place that can hold objects.
pub type Slot = local(Frame, VariableId) | field(Object, FieldId) | global(GlobalId)

// A call, and one of its targets.
pub data Edge { caller: Frame, call: CallId, callee: Frame }

// Sorts edges as the source has them: by call, then by target, and then by the receiver's `new`.
pub fn Edge.source_order(self) -> (CallId, RoutineId, Int) {
  made_by = if @callee.context is :method(_, receiver) { Int(receiver.allocation) } else { 0 }
  (@call, @callee.routine, made_by)
}

// Each of these may happen in some run.
pub type Fact =
  | runs(Frame)
  | calls(Edge)
  | holds(Slot, Object)
  | flows(from: Slot, into: Slot)  // whatever is in one slot is copied into the other

// A set of facts.
pub type Facts {
  pub readonly forgetful: Forgetful,  // the routines whose frames have no trail here
  pub readonly frames: Set<Frame> = Set(),
  pub readonly edges: Set<Edge> = Set(),
  pub readonly objects: Map<Slot, Set<Object>> = Map(),
  pub readonly successors: Map<Slot, Set<Slot>> = Map(),
}

pub spec fn Facts.has(self, fact: Fact) -> Bool {
  match fact {
    :runs(frame) => @frames.has(frame)
    :calls(edge) => @edges.has(edge)
    :holds(slot, object) => @objects.get(slot) is some(objects) and objects.has(object)
    :flows(from, into) => @successors.get(from) is some(successors) and successors.has(into)
  }
}

pub spec fn Facts.has_all(self, other: Facts) -> Bool {
  every fact: Fact {
    if other.has(fact) { @has(fact) }
  }
}

pub fn Facts.new(take forgetful: Forgetful) -> Facts {
  claim every fact: Fact { not result.has(fact) }

  Facts { forgetful }
}

// Returns whether the fact is new.
pub fn Facts.add(edit self, fact: Fact) -> Bool {
  claim result == not (old self).has(fact)
  claim every other: Fact { @has(other) == (other == fact or (old self).has(other)) }

  match fact {
    :runs(frame) => @frames.add(frame)
    :calls(edge) => @edges.add(edge)
    :holds(slot, object) => @objects.get_or_insert(slot, Set()).add(object)
    :flows(from, into) => @successors.get_or_insert(from, Set()).add(into)
  }
}
