// A failure reaches the calls that need its result, with its cause, and no others.
import server/scenarios { wait }
import ./helpers { ask, call, result_of, with_server }
import ./setups { launch, set_up, to_do }

with scenarios

test "a failure reaches the calls that need its result, with its cause, and no others" {
  with_server(() => {
    set_up("ann")
    expect ask("ann", [
      call(4, result_of(launch), "find_column", `"Doing"`),
      call(5, result_of(4), "add_card", `"Ship"`),
      call(6, result_of(5), "attach_checklist", `"Steps"`),
      call(7, result_of(to_do), "add_card", `"Plan"`),
      call(8, result_of(7), "move_to", result_of(4)),
      call(9, result_of(7), "rename", `"Plan more"`),
    ])
      == [
        "4 not_found from 4", "5 not_found from 4", "6 not_found from 4", "7 card Plan",
        "8 not_found from 4", "9 card Plan more",
      ]
  })
}

test "a wait that times out fails its chain, and lets the calls behind it run" {
  with_server(() => {
    set_up("ann")
    expect ask("ann", [
      call(4, result_of(launch), "wait_for_column", `"Later", 60000`),
      call(5, result_of(launch), "wait_for_column", `"Doing", 5000`),
      call(6, result_of(to_do), "add_card", `"Ship"`),
      call(7, result_of(6), "move_to", result_of(5)),
      call(8, result_of(7), "get_name"),
      call(9, result_of(6), "get_name"),
    ]) == ["6 card Ship"]
    wait(3s)
    expect ask("ann", []) == []
    wait(1s)
    expect ask("ann", [])
      == ["5 timed_out from 5", "7 timed_out from 5", "8 timed_out from 5", `9 "Ship"`]
    expect ask("ann", [call(10, result_of(launch), "add_column", `"Doing"`)]) == ["10 column Doing"]
  })
}
