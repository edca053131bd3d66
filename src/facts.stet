// What the analysis can know about an app.
//
// A run can make any number of calls and objects, so the analysis groups them. Each is known by its
// place in the source, its trail and its owner, which keep two invocations of one helper, or two
// containers, apart.
import ./app { AllocationId, App, CallId, FieldId, GlobalId, RoutineId, VariableId }
import ./id_set { IdSet }
import ./source { Position }

// The three nearest calls that led somewhere. Close to an entry point there are fewer.
pub data Trail { nearest: CallId? = none, second: CallId? = none, third: CallId? = none }

pub type Site = entry | call(CallId) | allocation(AllocationId) | forgotten

// What a routine is working for. For a function, `site` is the call, and for a method it's the
// `new` that made the receiver. `outer` is the `site` of the routine in which that happened.
// Anything further out is forgotten, so that the number of owners is finite.
pub data Owner { site: Site, outer: Site }

// All the objects that one `new` makes for one owner, at the end of one trail.
pub data Object { allocation: AllocationId, owner: Owner, trail: Trail }

// All the invocations of a routine in one context, at the end of one trail.
pub data Frame { routine: RoutineId, context: Context, trail: Trail = Trail {} }

// A blurred routine has no owner, and keeps its receiver only as a constructor or a callback.
pub type Context =
  | entry
  | function(call: CallId, callers_owner: Owner)
  | method(call: CallId, receiver: Object)
  | blurred(receiver: Object?)

pub fn Frame.owner(self) -> Owner {
  match @context {
    :entry => Owner { site: :entry, outer: :entry }
    :function(call, callers_owner) => Owner { site: :call(call), outer: callers_owner.site }
    :method(_, receiver) => Owner {
      site: :allocation(receiver.allocation),
      outer: receiver.owner.site,
    }
    :blurred(_) => Owner { site: :forgotten, outer: :forgotten }
  }
}

// The routines that forget something, since too much would have to be kept apart. A routine is
// blurred whoever calls it. Blurring only some of its frames would tell them apart from the rest,
// and so lose calls that had been found, which the choice of what to forget relies on.
pub data Forgetful {
  costly: Set<RoutineId> = Set(),   // costly recursion, which forgets the calls that led to it
  blurred: Set<RoutineId> = Set(),  // that and all it leads to, which forget receivers and owners
}

pub fn Forgetful.has_all(self, other: Forgetful) -> Bool {
  @costly.has_all(other.costly) and @blurred.has_all(other.blurred)
}

pub fn Forgetful.union(self, other: Forgetful) -> Forgetful {
  Forgetful { costly: @costly.union(other.costly), blurred: @blurred.union(other.blurred) }
}

// The frame that one of this frame's calls enters.
pub fn Frame.callee(
  self,
  call: CallId,
  routine: RoutineId,
  context: Context,
  forgetful: Forgetful,
) -> Frame {
  claim result.routine == routine and result.context == context

  if forgetful.costly.has(routine) { return Frame { routine, context } }

  trail = Trail { nearest: call, second: @trail.nearest, third: @trail.second }
  Frame { routine, context, trail }
}

// A place that can hold objects.
pub type Slot = local(Frame, VariableId) | field(Object, FieldId) | global(GlobalId)

// A call, and one of its targets. For a method, it has the `new` that made the receiver.
pub data Edge { caller: Frame, call: CallId, callee: Frame, receiver: AllocationId? = none }

// Whether a search goes from callers to their targets, or back.
pub type Direction = forward | backward

// Sorts edges as the source has them: by call, then by target, and then by the receiver's `new`.
// An allocation's id wouldn't do, since all the functions are numbered before the methods.
pub fn Edge.source_order(self, app: App) -> (CallId, RoutineId, Position) {
  receiver = @receiver else return (@call, @callee.routine, app.calls[@call].at)
  (@call, @callee.routine, app.allocations[receiver].at)
}

// Each of these may happen in some run.
pub type Fact =
  | runs(Frame)
  | calls(Edge)
  | holds(Slot, Object)
  | flows(from: Slot, into: Slot)  // whatever is in one slot is copied into the other

// What's known about one slot.
pub data Cell { held: IdSet = IdSet(), successors: Set<Size> = Set() }

// A set of facts. An object's position in `objects` is its id, and so is a slot's in `slots`
// and a frame's in `frames`.
pub type Facts {
  pub readonly forgetful: Forgetful,
  pub readonly frames: Set<Frame> = Set(),
  pub readonly edges: Set<Edge> = Set(),
  pub readonly objects: Set<Object> = Set(),
  pub readonly slots: Set<Slot> = Set(),
  pub readonly cells: List<Cell> = [],  // by the slot's id
}
  claim @cells.size == @slots.size
  claim every cell in @cells {
    every id: Size {
      (if cell.held.has(id) { id < @objects.size })
        and (if cell.successors.has(id) { id < @slots.size })
    }
  }

pub spec fn Facts.has(self, fact: Fact) -> Bool {
  match fact {
    :runs(frame) => @frames.has(frame)
    :calls(edge) => @edges.has(edge)
    :holds(slot, object) => @slots.position(slot) is some(at)
      and @objects.position(object) is some(id)
      and @has_held(at, id)
    :flows(from, into) => @slots.position(from) is some(at)
      and @slots.position(into) is some(id)
      and @cells.get(at) is some(cell)
      and cell.successors.has(id)
  }
}

pub spec fn Facts.has_held(self, slot: Size, object: Size) -> Bool {
  @cells.get(slot) is some(cell) and cell.held.has(object)
}

// Whether a fact says that this slot holds one of these objects.
pub spec fn Facts.is_among(self, fact: Fact, slot: Size, ids: IdSet) -> Bool {
  fact is :holds(holder, object)
    and @slots.position(holder) == slot
    and @objects.position(object) is some(id)
    and ids.has(id)
}

pub spec fn Facts.has_all(self, other: Facts) -> Bool {
  every fact: Fact {
    if other.has(fact) { @has(fact) }
  }
}

// Whether every id means what it did earlier, and the same calls are forgotten.
pub spec fn Facts.continues(self, earlier: Facts) -> Bool {
  identical(@forgetful, earlier.forgetful)
    and @slots.size >= earlier.slots.size
    and (every slot: Slot {
      if earlier.slots.position(slot) is some(id) { @slots.position(slot) == id }
    })
    and (every object: Object {
      if earlier.objects.position(object) is some(id) { @objects.position(object) == id }
    })
    and every slot: Size {
      every id: Size {
        if earlier.has_held(slot, id) { @has_held(slot, id) }
      }
    }
}

pub fn Facts.new(take forgetful: Forgetful) -> Facts {
  claim every fact: Fact { not result.has(fact) }
  claim identical(result.forgetful, forgetful)

  Facts { forgetful }
}

// Returns whether the fact is new.
pub fn Facts.add(edit self, fact: Fact) -> Bool {
  claim result == not (old self).has(fact)
  claim every other: Fact { @has(other) == (other == fact or (old self).has(other)) }
  claim @continues(old self)

  match fact {
    :runs(frame) => @frames.add(frame)
    :calls(edge) => @edges.add(edge)
    :holds(slot, object) => {
      (at, id) = (@number_slot(slot), @number_object(object))
      @cells[at].held.add(id)
    }
    :flows(from, into) => {
      (at, id) = (@number_slot(from), @number_slot(into))
      @cells[at].successors.add(id)
    }
  }
}

fn Facts.number_slot(edit self, slot: Slot) -> Size {
  claim @slots.position(slot) == result and @continues(old self)
  claim every fact: Fact { @has(fact) == (old self).has(fact) }

  if @slots.position(slot) is some(id) { return id }

  @slots.add(slot)
  @cells.push(Cell {})
  @slots.size - 1
}

fn Facts.number_object(edit self, object: Object) -> Size {
  claim @objects.position(object) == result and @continues(old self)
  claim every fact: Fact { @has(fact) == (old self).has(fact) }

  if @objects.position(object) is some(id) { return id }

  @objects.add(object)
  @objects.size - 1
}

// Adds the facts that a slot holds these objects.
pub fn Facts.add_held(edit self, slot: Size, ids: IdSet) {
  proved require every id: Size {
    if ids.has(id) { id < @objects.size }
  }

  claim every fact: Fact {
    @has(fact) == ((old self).has(fact) or (old self).is_among(fact, slot, ids))
  }

  claim every id: Size {
    if ids.has(id) { @has_held(slot, id) }
  }

  claim identical(self, Facts { ..old self, cells: @cells }) and @continues(old self)

  @cells[slot].held.add_all(ids)
}

pub type FrameId = Size

pub fn Facts.frame_id(self, frame: Frame) -> FrameId {
  @frames.position(frame) else panic("each frame in a known fact runs")
}

pub fn Facts.frame_ids(self) -> List<FrameId> { List.filled_by(@frames.size, id => FrameId(id)) }

// Its keys are the routines that run.
pub type FramesByRoutine = Map<RoutineId, List<FrameId>>

pub spec fn Facts.are_frames_of(self, routine: RoutineId, ids: [FrameId]) -> Bool {
  every id: FrameId {
    ids.has(id) == (id < @frames.size and @frames.key_at(id).routine == routine)
  }
}

pub spec fn Facts.are_by_routine(self, running: FramesByRoutine) -> Bool {
  (every routine, ids in running { @are_frames_of(routine, ids) }) and every routine: RoutineId {
    running.has(routine) == any frame in @frames { frame.routine == routine }
  }
}

pub fn Facts.frames_by_routine(self) -> FramesByRoutine {
  claim @are_by_routine(result)

  @frame_ids().group_by(id => @frames.key_at(id).routine)
}

pub fn Facts.slot_id(self, slot: Slot) -> Size {
  @slots.position(slot) else panic("each slot in a known fact has an id")
}

pub fn Facts.object_id(self, object: Object) -> Size {
  @objects.position(object) else panic("each object in a known fact has an id")
}

// Those of these objects that a slot doesn't hold.
pub fn Facts.not_in(self, slot: Size, ids: IdSet) -> IdSet { ids.difference(@cells[slot].held) }

pub fn Facts.objects_with(self, ids: IdSet) -> List<Object> {
  claim every object: Object {
    result.has(object) == (@objects.position(object) is some(id) and ids.has(id))
  }

  ids.list().map(id => @objects.key_at(id))
}

pub fn Facts.objects_in(self, slot: Slot) -> List<Object> {
  @objects_with(@cells[@slots.position(slot) else return []].held)
}
