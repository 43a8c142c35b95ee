test "a client leaves nothing behind, and takes nothing from others if its cleanup runs twice" {
  var state = State {}, tx = Tx.for_test()
  ann = Waiter { client: state.join(), call: CallId(1) }
  bo = Waiter { client: state.join(), call: CallId(1) }
  :done(:object(board)) =
    state.perform(edit tx, ann, :add(root.id, :board, "Launch")) else panic("no board was made")
  if each(true, false) { _ = state.perform(edit tx, bo, :list(root.id)) }
  _ = state.perform(edit tx, ann, :remove(board.object.id))
  for _ in 0..2 { state.leave(edit tx, bo.client) }
  expect not state.boards.has_garbage()
  state.leave(edit tx, ann.client)
  state.free_some_garbage()
  expect state.object_count() == 0 and state.clients.is_empty()
}
