// Rules that take several calls to state. These functions are proved, and never run.

import ./nearmem { Allocator, Handle }

// A block is refused growth for being pinned exactly when it's refused, and would grow if unpinned.
pub fn unpinning_helps(memory: Allocator, handle: Handle, size: Size) -> Bool {
  claim succeeds and result

  var pinned = copy memory, unpinned = copy memory
  unpinned.unpin(handle) catch _ {}
  refusal = refusal_to_grow(edit pinned, handle, size)
  would_grow = refusal_to_grow(edit unpinned, handle, size) is none
  (refusal == :pinned_block) == (refusal is not none and would_grow)
}

inline fn refusal_to_grow(edit memory: Allocator, handle: Handle, size: Size) -> nearmem.Refusal? {
  _ = memory.grow(handle, size) catch refusal { return refusal }
  none
}
