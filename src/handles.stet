// A connection's handles, and the condition that each stands for.
import ./condition { Condition }
import ./refusal { Refusal }

const max_handles = 10_000

pub type Handle = Int

pub type Handles { pub readonly conditions: Map<Handle, Condition> = Map(), next: Handle = 1 }
  // A number isn't used again, so a released handle can't come to mean something else.
  claim every handle, _ in @conditions { handle < @next }

pub fn Handles.new() -> Handles { Handles {} }

pub fn Handles.get(self, handle: Handle) -> Condition {
  claim succeeds == @conditions.has(handle)
  claim if succeeds { identical(result, @conditions[handle]) }

  @conditions.get(handle) else fail Refusal.no_such_handle
}

pub fn Handles.add(edit self, condition: Condition) -> Handle {
  claim succeeds == (old @conditions.size < max_handles)
  claim if succeeds {
    result == old @next and identical(@conditions[result], condition)
  }

  claim @next == old @next + Int(succeeds)

  claim keeps_others(old self, self, old @next)

  if @conditions.size >= max_handles { fail Refusal.too_many_handles }
  handle = @next
  @next += 1
  @conditions[handle] = condition
  handle
}

pub fn Handles.release(edit self, handle: Handle) {
  claim succeeds == (old @conditions).has(handle)
  claim not @conditions.has(handle) and @next == old @next
  claim keeps_others(old self, self, handle)

  if @conditions.swap_remove(handle) is none { fail Refusal.no_such_handle }
}

spec fn keeps_others(before: Handles, after: Handles, changed: Handle) -> Bool {
  every other: Handle {
    other == changed or identical(after.conditions.get(other), before.conditions.get(other))
  }
}
