// A call with `each` happens to all of the objects in its list, or to none.
import tasks
import server/scenarios
import ./helpers {
  ask, call, each_of, handle, release, released, result_of, root, send, with_server,
}
import ./setups { doing, done, launch, set_up_launch, to_do }

with scenarios

test "a whole board is read with one write" {
  with_server(() => {
    set_up_launch([])
    expect ask("ann", [
      call(1, root, "open_board", `"Launch"`),
      call(2, result_of(1), "columns"),
      call(3, each_of(2), "cards"),
      call(4, each_of(3), "checklists"),
      call(5, each_of(4), "items"),
      call(6, each_of(5), "is_done"),
      call(7, each_of(6), "get_name"),
      call(8, each_of(1), "get_name"),
      call(9, result_of(2), "get_name"),
    ])
      == [
        "1 board Launch",
        "2 [To do, Doing, Done]",
        "3 [[Ship, Test], [], [Plan]]",
        "4 [[Steps], [], [Notes]]",
        "5 [[Tag, Push], [Draft]]",
        "6 [true, false, false]",
        "7 wrong_type from 7",
        "8 wrong_type from 8",
        "9 wrong_type from 9",
      ]
  })
}

test "a chain changes each card of a column, and each object in an answer is a reference" {
  with_server(() => {
    set_up_launch(["ann", "bo"])
    expect ask("ann", [
      call(10, handle(to_do), "cards"),
      call(11, each_of(10), "move_to", handle(done)),
      call(12, each_of(11), "attach_checklist", `"Review"`),
      call(13, each_of(12), "add_item", `"Sign"`),
    ]) == ["10 [Ship, Test]", "11 [Ship, Test]", "12 [Review, Review]", "13 [Sign, Sign]"]
    ship = 5
    expect ask("bo", [call(5, handle(done), "cards"), call(6, handle(to_do), "cards")])
      == ["5 [Plan, Ship, Test]", "6 []"]
    expect send("ann", [release(ship, 2)]) == [released(ship)]
  })
}

test "any call on no objects gives an empty list, and otherwise types are checked" {
  with_server(() => {
    set_up_launch(["ann"])
    ship = 5  // the handle that it would have had
    expect ask("ann", [
      call(10, handle(doing), "cards"),
      call(11, handle(launch), "columns"),
      call(12, each_of(10), "rename", "5"),
      call(13, each_of(11), "rename", "5"),
      call(14, each_of(11), "wait_for_card", `"Ship", 0`),
      call(15, each_of(11), "find_card", `"Ship"`),
      release(ship),
      call(16, each_of(12), "wait_for_card", `"Ship", 0`),
      call(17, each_of(16), "fly"),
      call(18, each_of(10), "move_to", result_of(15)),
      call(19, each_of(11), "wait_for_card", "5"),
    ])
      == [
        "10 []",
        "11 [To do, Doing, Done]",
        "12 []",
        "13 wrong_type from 13",
        "14 no_such_method from 14",
        "15 not_found from 15",
        `{"not_released":5,"left":0}`,
        "16 []",
        "17 []",
        "18 not_found from 15",
        "19 no_such_method from 19",
      ]
  })
}

test "a call that fails on one object changes none, gives no reference and ends no wait" {
  with_server(() => {
    set_up_launch(["bo"])
    expect ask("bo", [call(5, handle(launch), "wait_for_column", `"Same", 2000`)]) == []
    expect ask("ann", [
      call(1, root, "open_board", `"Launch"`),
      call(10, handle(launch), "columns"),
      call(11, each_of(10), "rename", `"Same"`),
      call(12, each_of(11), "get_name"),
      call(13, each_of(10), "get_name"),
      release(to_do),
    ])
      == [
        "1 board Launch",
        "10 [To do, Doing, Done]",
        "11 name_taken from 11",
        "12 name_taken from 11",
        `13 ["To do", "Doing", "Done"]`,
        released(to_do),
      ]
    expect ask("bo", []) == ["5 timed_out from 5"]
  })
}

test "of callers who move and list the same cards at once, none sees a move half done" {
  with_server(() => {
    callers: List<Str> = ["ann", "bo", "cy"]
    set_up_launch(callers)
    for caller in callers {
      _ = ask(caller, [call(5, handle(to_do), "cards"), call(6, handle(launch), "columns")])
    }

    replies = simulate(only: [], () => tasks.map_index(3, i => ask(callers[i], [
      call(7, each_of(6), "cards"),
      call(8, each_of(5), "move_to", handle([to_do, doing, done][i])),
      call(9, each_of(6), "cards"),
    ])))

    whole: List<Str> = [
      "[[Ship, Test], [], [Plan]]",
      "[[], [Ship, Test], [Plan]]",
      "[[], [], [Plan, Ship, Test]]",
    ]
    for lines in replies {
      expect whole.has(lines[0][2..]) and lines[1] == "8 [Ship, Test]" and whole.has(lines[2][2..])
    }
  })
}
