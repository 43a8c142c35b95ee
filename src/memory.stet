// Decides what there's room for. Past three quarters of the memory limit, the runtime resets any
// large connection that allocates, whoever filled it. So the server stops growing well before that.
import runtime
import serving
import ./values { Cause }

// - `short`: nothing is added, and no call is queued. What's left is for failures and handles.
// - `full`: a connection has only what allowance.stet gives it.
pub type Level = roomy | short | full

const small_memory = 64 << 10  // A call can use this much even when memory is short.

// This counts what connections hold, as well as the boards.
pub fn level() -> Level {
  limit = runtime.read(:memory_limit) else return :roomy
  in_use = runtime.read(:memory) else return :roomy
  level_at(in_use * 100 / limit)
}

table level_at(percent: Int) -> Level {
  0..=59  => :roomy
  60..=65 => :short
  else    => :full
}

// Whether a call can use this much while it runs. What's in use includes the replies that other
// callers have yet to read.
pub fn has_room_to_use(bytes: Int) -> Bool {
  if bytes <= small_memory { return true }
  limit = runtime.read(:memory_limit) else return true
  in_use = runtime.read(:memory) else return true
  in_use + bytes <= serving.Split.large.of(limit)
}

// Answering a list, a call on each of its objects, or ending everyone's waits can take tens of
// megabytes for a moment. A connection that runs out of memory partway is reset.
pub fn check_room_to_use(bytes: Int) fails Cause {
  if not has_room_to_use(bytes) { fail :out_of_memory }
}
