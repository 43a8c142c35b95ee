test "a wait leaves nothing behind, however it ends" {
  var waits = Waits.new()
  sought = Sought { parent: ObjectId(1), name: "Ship" }
  waiter = Waiter { client: ClientId(1), call: CallId(1) }
  waits.add(waiter, sought, Clock.monotonic() + 1m)
  match each("found", "timed out", "left") {
    "found" => expect waits.take_waiters(sought) == [waiter]
    "timed out" => waits.remove(waiter)
    else => for call in waits.calls_of(waiter.client) { waits.remove(Waiter { ..waiter, call }) }
  }

  expect waits.by_sought.is_empty() and waits.by_client.is_empty()
}
