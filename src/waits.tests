import sim
import tasks

test "a wait leaves nothing behind, however it ends" {
  var waits = Waits.new()
  sought = Sought { parent: ObjectId(1), name: "Ship" }
  waiter = Waiter { client: ClientId(1), call: CallId(1) }
  waits.add(waiter, sought, Clock.monotonic() + 1m)
  match each("found", "timed out", "left") {
    "found" => expect waits.take_waiters(sought) == [waiter]
    "timed out" => waits.remove(waiter)
    else => for call in waits.calls_of(waiter.client) { waits.remove(Waiter { ..waiter, call }) }
  }

  expect waits.by_sought.is_empty() and waits.by_client.is_empty()
}

test "a wait is dealt with once, however often its object comes" (timeouts: List<u8>, now: u8) {
  sim.set_max_delay(0ms)
  var waits = Waits.new()
  sought = Sought { parent: ObjectId(1), name: "Ship" }
  waiters =
    List.filled_by(timeouts.size, at => Waiter { client: ClientId(at % 3), call: CallId(at) })
  for at, ms in timeouts {
    waits.add(waiters[at], sought, Clock.monotonic() + Duration.from_ms(ms))
  }

  _ = tasks.sleep(Duration.from_ms(now))
  expect waits.take_waiters(sought) == waiters.filter(waiter => now < timeouts[Int(waiter.call)])
  expect waits.count(sought) == 0

  // Those that had run out are still their connections' to end, and that ends no other wait.
  later = Waiter { client: ClientId(0), call: CallId(-1) }
  waits.add(later, sought, Clock.monotonic() + 1m)
  for waiter in waiters {
    if timeouts[Int(waiter.call)] <= now { waits.remove(waiter) }
  }

  expect waits.take_waiters(sought) == [later]
  expect waits.by_sought.is_empty() and waits.by_client.is_empty()
}
