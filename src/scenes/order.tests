// Calls on one object begin in the order sent, however each of them names it.
import server/scenarios { write_bytes }
import ./helpers {
  ask, call, each_of, handle, handle_in, outline, result_of, root, send, with_server,
}
import ./setups { done, launch, set_up, set_up_launch, set_up_with_ship, to_do }

with scenarios

test "a call on a handle doesn't overtake a queued call on the promise that it came from" {
  with_server(() => {
    set_up("ann")
    expect ask("ann", [
      call(4, result_of(to_do), "wait_for_card", `"Ship", 60000`),
      call(5, result_of(launch), "wait_for_column", `"Doing", 60000`),
      call(6, result_of(5), "get_name"),
      call(7, result_of(4), "rename", result_of(6)),
      call(8, result_of(to_do), "add_card", `"Ship"`),
    ]) == ["8 card Ship", "4 card Ship"]
    ship = 4
    expect ask("ann", [call(9, handle(ship), "get_name")]) == []
    expect ask("ann", [call(10, result_of(done), "rename", `"Doing"`)])
      == ["10 column Doing", "5 column Doing", `6 "Doing"`, "7 card Doing", `9 "Doing"`]
  })
}

test "a queued call on a list holds up the later calls on its objects, and no others" {
  is_added = each(true, false)
  timeout = if is_added { "20000" } else { "500" }
  with_server(() => {
    set_up_launch(["ann", "bo"])
    _ = ask("ann", [
      call(5, handle(to_do), "find_card", `"Test"`),
      call(6, handle(done), "find_card", `"Plan"`),
    ])
    (test_card, plan) = (5, 6)
    first = ask("ann", [
      call(10, handle(to_do), "cards"),
      call(11, handle(launch), "wait_for_column", `"Later", ` + timeout),
      call(12, each_of(10), "move_to", result_of(11)),
      call(13, handle(test_card), "rename", `"Tested"`),
      call(14, handle(plan), "get_name"),
    ])
    expect first[..2] == ["10 [Ship, Test]", `14 "Plan"`]
    if is_added {
      expect first.size == 2
      expect ask("bo", [call(5, handle(launch), "add_column", `"Later"`)]) == ["5 column Later"]
      expect ask("ann", []) == ["11 column Later", "12 [Ship, Test]", "13 card Tested"]
      expect ask("bo", [call(6, result_of(5), "cards")]) == ["6 [Ship, Tested]"]
    } else {
      expect first[2..] + ask("ann", [])
        == ["11 timed_out from 11", "12 timed_out from 11", "13 card Tested"]
      expect ask("bo", [call(5, handle(to_do), "cards")]) == ["5 [Ship, Tested]"]
    }
  })
}

test "get_parent waits its turn behind a queued move" {
  is_added = each(true, false)
  timeout = if is_added { "5000" } else { "500" }
  with_server(() => {
    set_up_launch(["ann", "bo"])
    _ = ask("ann", [call(5, handle(to_do), "find_card", `"Ship"`)])
    ship = 5
    first = ask("ann", [
      call(10, handle(launch), "wait_for_column", `"Later", ` + timeout),
      call(11, handle(ship), "move_to", result_of(10)),
      call(12, handle(ship), "get_parent"),
    ])
    if is_added {
      expect first == []
      expect ask("bo", [call(5, handle(launch), "add_column", `"Later"`)]) == ["5 column Later"]
      expect ask("ann", []) == ["10 column Later", "11 card Ship", "12 column Later"]
    } else {
      expect first + ask("ann", [])
        == ["10 timed_out from 10", "11 timed_out from 10", "12 column To do"]
    }
  })
}

test "a queued call on the root holds up even the call that it's waiting for" {
  with_server(() => {
    _ = set_up_with_ship("ann")
    lines: List<Text> = [
      call(10, root, "wait_for_board", `"Go", 500`),
      call(11, result_of(10), "get_name"),
      call(12, root, "open_board", result_of(11)),
      call(13, root, "create_board", `"Go"`),
    ]
    expect write_bytes("ann", lines.join("\n") + "\n", 490ms).bytes().is_empty()
    expect ask("ann", [])
      == ["10 timed_out from 10", "11 timed_out from 10", "12 timed_out from 10", "13 board Go"]
  })
}

test "a call on a promise that's still open doesn't hold up a call on that object's handle" {
  with_server(() => {
    ship = set_up_with_ship("ann")
    expect ask("ann", [
      call(10, handle(done), "wait_for_card", `"Ship", 5000`),
      call(11, result_of(10), "rename", `"Late"`),
      call(12, handle(ship), "get_name"),
    ]) == [`12 "Ship"`]
    replies = send("ann", [call(13, handle(ship), "move_to", handle(done))])
    expect replies.map(reply => outline(reply)) == ["13 card Ship", "10 card Ship", "11 card Late"]
    expect replies.all(reply => handle_in(reply) == ship)
  })
}
