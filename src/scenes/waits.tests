// A wait ends when its object comes, or else on time.
import json
import tasks
import server/scenarios { wait }
import ./helpers { ask, call, handle, handle_in, outline, result_of, root, send, with_server }
import ./setups { done, launch, set_up, set_up_with_ship, to_do }

with scenarios

test "every waiter sees a card that's there only for a moment" {
  with_server(() => {
    set_up("ann")
    for name in ["bo", "cy", "gone"] {
      _ = ask(name, [
        call(1, root, "open_board", `"Launch"`),
        call(2, result_of(1), "wait_for_column", `"Done", 0`),
        call(3, result_of(2), "wait_for_card", `"Ship", 60000`),
      ])
    }

    scenarios.close("gone")
    _ = ask("ann", [
      call(4, result_of(to_do), "add_card", `"Ship"`),
      call(5, result_of(4), "move_to", result_of(done)),
      call(6, result_of(4), "move_to", result_of(to_do)),
    ])
    expect ask("bo", []) == ["3 card Ship"] and ask("cy", []) == ["3 card Ship"]
  })
}

test "a wait times out even if its caller is slow to read, and its chain doesn't run" {
  name = json.quote("x".repeat(256))
  with_server(() => {
    var lines: List<Text> = [
      call(1, root, "wait_for_board", `"Launch", 5000`),
      call(2, result_of(1), "remove"),
      call(3, root, "wait_for_board", name + ", 60000"),
    ]
    for id in 4..=1000 { lines.push(call(id, result_of(3), "get_name")) }
    expect send("bo", lines.map(line => line[..])) == []
    _ = send("cy", [call(1, root, "create_board", name)])
    wait(20s)
    set_up("ann")
    replies = ask("bo", [])
    expect replies.has("1 timed_out from 1") and replies.has("2 timed_out from 1")
    expect ask("ann", [call(4, root, "open_board", `"Launch"`)]) == ["4 board Launch"]
  })
}

test "chains that wait for each other's cards all finish, while their board is removed" {
  with_server(() => {
    set_up("ann")
    for i in 0..3 {
      _ = ask("client-{i}", [
        call(1, root, "open_board", `"Launch"`),
        call(2, result_of(1), "find_column", `"To do"`),
      ])
    }

    replies = simulate(only: [], () => tasks.map_index(4, i => {
      if i == 3 { return ask("ann", [call(4, result_of(launch), "remove")]) }
      first = ask("client-{i}", [
        call(3, result_of(to_do), "wait_for_card", json.quote("card {(i + 1) % 3}") + ", 60000"),
        call(4, result_of(3), "attach_checklist", json.quote("by {i}")),
        call(5, result_of(to_do), "add_card", json.quote("card {i}")),
      ])
      (first + ask("client-{i}", [])).sorted()
    }))

    for i in 0..3 {
      expect replies[i] == ["3 card card {(i + 1) % 3}", "4 checklist by {i}", "5 card card {i}"]
    }

    expect replies[3] == ["4 board Launch"]
  })
}

test "a wait on a removed column isn't ended by a refused move, but is by a new card" {
  with_server(() => {
    ship = set_up_with_ship("ann")
    expect ask("ann", [call(5, handle(done), "remove")]) == ["5 column Done"]
    expect ask("ann", [
      call(10, handle(done), "wait_for_card", `"Ship", 5000`),
      call(11, handle(ship), "move_to", handle(done)),
    ]) == ["11 removed from 11"]
    replies = send("ann", [call(12, handle(done), "add_card", `"Ship"`)])
    expect replies.map(reply => outline(reply)) == ["12 card Ship", "10 card Ship"]
    expect handle_in(replies[0]) == handle_in(replies[1]) and handle_in(replies[0]) != ship
  })
}
