// The background tasks, which give back the memory that the shared state no longer needs.
import shared_state
import tasks
import ./estimates
import ./memory
import ./state { garbage_added, LargeTable, Shared }

const time_between_shrinks = 1s  // README.md promises that what's freed counts in a second or two.
const pause_after_failure = 1s   // Work that keeps failing mustn't take up the processor.

// Frees the objects that nobody can reach, and the room that tables no longer need, until it's
// canceled.
pub fn run() {
  _ = tasks.all(
    () => while not tasks.is_canceled() and garbage_added.wait_until(forever, has_garbage) {
      run_apart(free_garbage)
    },
    () => while tasks.sleep(time_between_shrinks) is :woke { run_apart(shrink_tables) },
  )
}

// A panic or a lack of memory in a background task itself would end the server.
fn run_apart(work: fn()) {
  tasks.isolated(work) catch _ { _ = tasks.sleep(pause_after_failure) }
}

pub fn shrink_tables() {
  for large in LargeTable.all {
    if not shared_state.read(Shared, state => state.is_sparse(large)) { continue }
    bytes = shared_state.read(Shared, state => estimates.to_shrink(state, large))
    if memory.has_room_to_use(bytes) {
      shared_state.change(Shared, (state, _) => state.shrink(large))
    }
  }
}

pub fn free_garbage() {
  while has_garbage() and tasks.yield_now() {
    shared_state.change(Shared, (state, _) => state.free_some_garbage())
  }
}

pub fn has_garbage() -> Bool {
  shared_state.read(Shared, state => state.boards.has_garbage())
}
