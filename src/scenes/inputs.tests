// A call runs once all of its inputs exist, and only if they have the right types.
import server/scenarios
import ./helpers { ask, call, forget, handle, result_of, root, with_server }
import ./setups { done, launch, set_up, to_do }

with scenarios

test "a chain of calls takes one round trip" {
  with_server(() => {
    set_up("ann")
    expect ask("bo", [
      call(1, root, "open_board", `"Launch"`),
      call(2, result_of(1), "find_column", `"To do"`),
      call(3, result_of(2), "add_card", `"Ship"`),
      call(4, result_of(3), "attach_checklist", `"Steps"`),
    ]) == ["1 board Launch", "2 column To do", "3 card Ship", "4 checklist Steps"]
  })
}

test "an object, a text or a boolean that a call returns can be an argument" {
  with_server(() => {
    set_up("ann")
    expect ask("ann", [
      call(4, result_of(to_do), "add_card", `"Ship"`),
      call(5, result_of(4), "move_to", result_of(done)),
      call(6, result_of(5), "get_name"),
      call(7, result_of(5), "attach_checklist", result_of(6)),
      call(8, result_of(7), "add_item", `"Tag"`),
      call(9, result_of(7), "add_item", `"Push"`),
      call(10, result_of(8), "set_done", "true"),
      call(11, result_of(10), "is_done"),
      call(12, result_of(9), "is_done"),
      call(13, result_of(9), "set_done", result_of(11)),
      call(14, result_of(9), "is_done"),
    ])
      == [
        "4 card Ship",
        "5 card Ship",
        `6 "Ship"`,
        "7 checklist Ship",
        "8 item Tag",
        "9 item Push",
        "10 item Tag",
        "11 true",
        "12 false",
        "13 item Push",
        "14 true",
      ]
  })
}

test "a chain is queued until what it waits for appears, while other chains run" {
  with_server(() => {
    set_up("ann")
    expect ask("bo", [
      call(1, root, "open_board", `"Launch"`),
      call(2, result_of(1), "wait_for_column", `"Doing", 60000`),
      call(3, result_of(2), "add_card", `"Ship"`),
      call(4, result_of(3), "attach_checklist", `"Steps"`),
      call(5, result_of(1), "find_column", `"Done"`),
      call(6, result_of(5), "add_card", `"Plan"`),
      forget([1, 2, 3, 4, 5, 6]),
    ]) == ["1 board Launch", "5 column Done", "6 card Plan"]
    expect ask("ann", [call(4, result_of(launch), "add_column", `"Doing"`)]) == ["4 column Doing"]
    expect ask("bo", []) == ["2 column Doing", "3 card Ship", "4 checklist Steps"]
  })
}

test "a result's type is checked where it's used" {
  with_server(() => {
    set_up("ann")
    expect ask("ann", [
      call(4, result_of(launch), "add_card", `"Ship"`),
      call(5, result_of(to_do), "add_card", result_of(done)),
      call(6, result_of(to_do), "cards"),
      call(7, result_of(6), "get_name"),
      call(8, result_of(to_do), "add_card", "null"),
    ])
      == [
        "4 no_such_method from 4",
        "5 wrong_type from 5",
        "6 []",
        "7 wrong_type from 7",
        "8 wrong_type from 8",
      ]
  })
}

test "a call can't name itself, a later call, a forgotten one or another client's" {
  with_server(() => {
    set_up("ann")
    expect ask("bo", [call(2, result_of(1), "get_name")]) == ["2 no_such_result from 2"]
    expect ask("ann", [
      call(4, result_of(4), "get_name"),
      call(5, result_of(6), "get_name"),
      call(6, result_of(5), "get_name"),
      forget([launch, to_do]),
      call(7, result_of(to_do), "get_name"),
      call(8, handle(to_do), "get_name"),
    ])
      == [
        "4 no_such_result from 4",
        "5 no_such_result from 5",
        "6 no_such_result from 5",
        "7 no_such_result from 7",
        `8 "To do"`,
      ]
  })
}
