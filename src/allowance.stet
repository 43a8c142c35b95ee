// What one connection may still do when memory is short, or when it's at its limit of handles.
import ./memory { Level }
import ./methods { Command }
import ./pipeline { Pipeline }
import ./values { CallId, Cause, Limit }

// How many more results and handles a connection may take on, however little memory is left. That's
// about 64 KB, and lets a caller that forgets and releases as it goes carry on.
const max_results = 100
const max_handles = 100

pub type Allowance {
  last_roomy_id: CallId = CallId(0),  // the last call that came when there was memory to spare
  handle_ceiling: Int? = none,        // how many handles it may have, while memory is full
}

pub fn Allowance.new() -> Allowance { Allowance {} }

// Call this as each call is taken in.
//
// While memory stays full, the ceiling only comes down. If it followed the handles up, each call
// would bring a new allowance. It follows them down because others may take the room that a release
// frees, so a caller can't save that up for later.
pub fn Allowance.note_call(edit self, id: CallId, level: Level, handle_count: Size) {
  if level is :roomy { @last_roomy_id = id }
  ceiling = handle_count + max_handles
  @handle_ceiling = if level is :full { min(@handle_ceiling else ceiling, ceiling) } else { none }
}

// Counts the kept results of the calls that came since memory ran short, to one past the allowance.
pub fn Allowance.results_while_short(self, pipeline: Pipeline) -> Int {
  var count = 0
  for _ in pipeline.results.iter().greater_than(@last_roomy_id) {
    count += 1
    if count > max_results { break }
  }

  count
}

pub fn Allowance.has_result_left(self, pipeline: Pipeline) -> Bool {
  @results_while_short(pipeline) < max_results
}

// What one connection has room for, as its next call begins.
pub data Room {
  level: Level = :roomy,
  handle_count: Size = 0,
  allowed_result: CallId? = none,  // the call whose result would be within the allowance
  is_handle_allowed: Bool = true,  // whether one more handle would be
}

// Only the newest call's result can be allowed, since an older one is copied to each call that's
// queued for it.
pub fn Allowance.room(self, level: Level, pipeline: Pipeline, handle_count: Size) -> Room {
  is_result_allowed = @results_while_short(pipeline) <= max_results
  Room {
    level,
    handle_count,
    allowed_result: if is_result_allowed { pipeline.last_id } else { none },
    is_handle_allowed: not (@handle_ceiling is some(ceiling) and handle_count >= ceiling),
  }
}

// When memory is short, a caller can still find objects, one at a time, so as to remove them. At
// its limit of handles, it can still work with the objects that it has.
pub fn Room.check_allows(self, id: CallId, command: Command) fails Cause {
  // No call adds, renames, waits or lists once memory is short.
  claim if command is :add(_, _, _) | :rename(_, _) | :wait(_, _, _, _) | :list(_) {
    (fails :out_of_memory) == (@level is not :roomy)
  }

  // Any other is refused only if memory is short, and its result is beyond the caller's allowance.
  claim if fails :out_of_memory {
    @level is not :roomy and match command {
      :add(_, _, _) | :rename(_, _) | :wait(_, _, _, _) | :list(_) => true
      :read_name(_) => @allowed_result != id
      :find(_, _, _) | :parent(_) => @level is :full and not @is_handle_allowed
      else => false
    }
  }

  match command {
    // These return a boolean or their target, which takes no more room than a failure would.
    :move(_, _) | :remove(_) | :read_done(_) | :set_done(_, _) => {}
    :add(_, _, _) | :wait(_, _, _, _) | :list(_) => @check_allows_growth()
    :rename(_, _) => @check_is_roomy()
    :read_name(_) => if @allowed_result != id { @check_is_roomy() }
    :find(_, _, _) | :parent(_) => {
      if @level is :full and not @is_handle_allowed { fail :out_of_memory }
      @check_handle_quota()
    }
  }
}

// This is for a call that adds, waits, lists or has `each`, which no allowance covers.
pub fn Room.check_allows_growth(self) fails Cause {
  @check_is_roomy()
  @check_handle_quota()
}

fn Room.check_is_roomy(self) fails Cause {
  if @level is not :roomy { fail :out_of_memory }
}

fn Room.check_handle_quota(self) fails Cause {
  if @handle_count >= Limit.handles.max { fail :over_limit(:handles) }
}
