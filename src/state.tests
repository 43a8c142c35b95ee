import ./upkeep { free_garbage, has_garbage, shrink_tables }

with Shared = new()

fn perform(client: ClientId, command: Command, call: Int = 1) -> Progress {
  shared_state.change(Shared, (state, tx) => state.perform(edit tx, client, CallId(call), command))
}

fn join() -> ClientId { shared_state.change(Shared, (state, _) => state.join()) }

test "a client leaves nothing behind, and takes nothing from others if its cleanup runs twice" {
  ann = join()
  bo = join()
  match each("a wait", "an arrival", "neither") {
    "a wait" => _ = perform(bo, :wait(root.id, :board, "Other", 1m))
    "an arrival" => _ = perform(bo, :wait(root.id, :board, "Launch", 1m))
    else => {}
  }

  :done(:object(board)) =
    perform(ann, :add(root.id, :board, "Launch")) else panic("no board was made")
  if each(true, false) { _ = perform(bo, :list(root.id)) }
  _ = perform(ann, :remove(board.object.id))
  for _ in 0..2 { leave(bo) }
  expect not has_garbage()
  expect shared_state.read(Shared, state => state.waits.calls_of(bo)) == []
  leave(ann)
  free_garbage()
  expect shared_state.read(Shared, state => state.object_count() == 0 and state.clients.is_empty())
}

test "once most of their rows have gone, the tables shrink, and lose nothing" {
  ann = join()
  bo = join()
  :done(:object(board)) =
    perform(ann, :add(root.id, :board, "Launch")) else panic("no board was made")
  _ = perform(ann, :wait(board.object.id, :column, "Done", 1m))
  for number in 0..1100 {
    :done(:object(other)) = perform(bo, :add(root.id, :board, "Other")) else panic("none was made")
    _ = perform(bo, :wait(other.object.id, :column, "Done", 1m), call: number)
    _ = perform(bo, :remove(other.object.id))
  }

  leave(bo)
  free_garbage()
  expect sparse_tables() == 2
  shrink_tables()
  expect sparse_tables() == 0
  expect perform(ann, :find(root.id, :board, "Launch")) == :done(:object(board))
  _ = perform(ann, :add(board.object.id, :column, "Done"))
  expect shared_state.read(Shared, state => state.has_arrival(ann))
}

fn sparse_tables() -> Int {
  shared_state.read(Shared, state => LargeTable.all.count(large => state.is_sparse(large)))
}
