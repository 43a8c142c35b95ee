with Shared = new()

fn perform(caller: Waiter, command: Command) -> Progress {
  shared_state.change(Shared, (state, tx) => state.perform(edit tx, caller, command))
}

fn join() -> Waiter {
  Waiter { client: shared_state.change(Shared, (state, _) => state.join()), call: CallId(1) }
}

test "a client leaves nothing behind, and takes nothing from others if its cleanup runs twice" {
  ann = join()
  bo = join()
  match each("a wait", "an arrival", "neither") {
    "a wait" => _ = perform(bo, :wait(root.id, :board, "Other", 1m))
    "an arrival" => _ = perform(bo, :wait(root.id, :board, "Launch", 1m))
    else => {}
  }

  :done(:object(board)) =
    perform(ann, :add(root.id, :board, "Launch")) else panic("no board was made")
  if each(true, false) { _ = perform(bo, :list(root.id)) }
  _ = perform(ann, :remove(board.object.id))
  for _ in 0..2 { leave(bo.client) }
  expect not has_garbage()
  expect shared_state.read(Shared, state => state.waits.calls_of(bo.client)) == []
  leave(ann.client)
  free_garbage()
  expect shared_state.read(Shared, state => state.object_count() == 0 and state.clients.is_empty())
}
