// A failure reaches the calls that need its result, with its cause, and no others.
import server/scenarios { wait }
import ./helpers { ask, call, handle, result_of, with_server }
import ./setups { launch, set_up, set_up_with_ship, to_do }

with scenarios

test "a failure reaches the calls that need its result, with its cause, and no others" {
  with_server(() => {
    set_up("ann")
    expect ask("ann", [
      call(4, result_of(launch), "find_column", `"Doing"`),
      call(5, result_of(4), "add_card", `"Ship"`),
      call(6, result_of(5), "attach_checklist", `"Steps"`),
      call(7, result_of(to_do), "add_card", `"Plan"`),
      call(8, result_of(7), "move_to", result_of(4)),
      call(9, result_of(7), "rename", `"Plan more"`),
    ])
      == [
        "4 not_found from 4", "5 not_found from 4", "6 not_found from 4", "7 card Plan",
        "8 not_found from 4", "9 card Plan more",
      ]
  })
}

test "a wait that times out fails its chain, and lets the calls behind it run" {
  with_server(() => {
    set_up("ann")
    expect ask("ann", [
      call(4, result_of(launch), "wait_for_column", `"Later", 60000`),
      call(5, result_of(launch), "wait_for_column", `"Doing", 5000`),
      call(6, result_of(to_do), "add_card", `"Ship"`),
      call(7, result_of(6), "move_to", result_of(5)),
      call(8, result_of(7), "get_name"),
      call(9, result_of(6), "get_name"),
    ]) == ["6 card Ship"]
    wait(3s)
    expect ask("ann", []) == []
    wait(1s)
    expect ask("ann", [])
      == ["5 timed_out from 5", "7 timed_out from 5", "8 timed_out from 5", `9 "Ship"`]
    expect ask("ann", [call(10, result_of(launch), "add_column", `"Doing"`)]) == ["10 column Doing"]
  })
}

test "a call with nine arguments fails in its own name, even if its target has failed" {
  (eight, nine) = ("1,1,1,1,1,1,1,1", "1,1,1,1,1,1,1,1,1")
  with_server(() => {
    ship = set_up_with_ship("ann")
    expect ask("ann", [
      call(8, handle(ship), "get_parent", eight),
      call(9, handle(ship), "get_parent", nine),
      call(10, handle(to_do), "find_card", `"Nope"`),
      call(11, result_of(10), "rename", nine),
      call(12, result_of(11), "get_name"),
    ])
      == [
        "8 wrong_type from 8",
        "9 over_limit from 9",
        "10 not_found from 10",
        "11 over_limit from 11",
        "12 over_limit from 11",
      ]
  })
}

test "of several failed inputs, the cause is the target's, or else the first argument's" {
  with_server(() => {
    _ = set_up_with_ship("ann")
    expect ask("ann", [
      call(10, handle(launch), "find_column", `"Nope"`),
      call(11, handle(to_do), "find_card", `"Nope"`),
    ]) == ["10 not_found from 10", "11 not_found from 11"]
    expect ask("ann", [
      call(12, result_of(11), "move_to", result_of(10)),
      call(13, handle(to_do), "wait_for_card", "{result_of(11)}, {result_of(10)}"),
      call(14, handle(to_do), "wait_for_card", "{result_of(10)}, {result_of(11)}"),
    ]) == ["12 not_found from 11", "13 not_found from 11", "14 not_found from 10"]
  })
}
