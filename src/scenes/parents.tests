// `get_parent` gives the object that its target is in at that moment.
import tasks
import server/scenarios
import ./helpers {
  ask, call, each_of, forget, handle, outline, release, released, result_of, root, send,
  with_server,
}
import ./setups { doing, done, launch, set_up, set_up_launch, to_do }

with scenarios

// After `set_up_launch`, this leaves the caller with just Ship, and returns its handle.
fn hold_only_ship(caller: Str) -> Int {
  expect ask(caller, [call(5, handle(to_do), "find_card", `"Ship"`)]) == ["5 card Ship"]
  _ = send(caller, [forget([launch, to_do, done, doing, 5])])
  for number in [launch, to_do, done, doing] { _ = send(caller, [release(number)]) }
  5
}

test "a chain leads up from an item to its board, under the handles that the caller has" {
  with_server(() => {
    set_up_launch([])
    replies = send("ann", [
      call(1, root, "open_board", `"Launch"`),
      call(2, result_of(1), "find_column", `"To do"`),
      call(3, result_of(2), "find_card", `"Ship"`),
      call(4, result_of(3), "find_checklist", `"Steps"`),
      call(5, result_of(4), "find_item", `"Push"`),
      call(6, result_of(5), "get_parent"),
      call(7, result_of(6), "get_parent"),
      call(8, result_of(7), "get_parent"),
      call(9, result_of(8), "get_parent"),
      call(10, result_of(9), "get_parent"),
    ])
    expect replies[5..9] == [
      `{"id":6,"ok":{"handle":4,"type":"checklist","name":"Steps"}}`,
      `{"id":7,"ok":{"handle":3,"type":"card","name":"Ship"}}`,
      `{"id":8,"ok":{"handle":2,"type":"column","name":"To do"}}`,
      `{"id":9,"ok":{"handle":1,"type":"board","name":"Launch"}}`,
    ]
    expect outline(replies[9]) == "10 no_such_method from 10"
    expect send("ann", [release(to_do, 2)]) == [released(to_do)]
  })
}

test "a card says where someone else has moved it, and another is added beside it" {
  with_server(() => {
    set_up_launch(["ann", "bo"])
    ship = hold_only_ship("ann")
    _ = ask("bo", [
      call(5, handle(to_do), "find_card", `"Ship"`),
      call(6, result_of(5), "move_to", handle(doing)),
    ])
    expect ask("ann", [
      call(10, handle(ship), "get_parent"),
      call(11, result_of(10), "add_card", `"Follow up"`),
      call(12, result_of(10), "cards"),
    ]) == ["10 column Doing", "11 card Follow up", "12 [Ship, Follow up]"]
    _ = ask("bo", [
      call(7, root, "create_board", `"Next"`),
      call(8, result_of(7), "add_column", `"Inbox"`),
      call(9, result_of(5), "move_to", result_of(8)),
    ])
    expect ask("ann", [call(13, handle(ship), "get_parent"), call(14, result_of(13), "get_parent")])
      == ["13 column Inbox", "14 board Next"]
  })
}

test "the root has no get_parent, which takes no arguments and needs an object" {
  with_server(() => {
    set_up_launch(["ann"])
    ship = hold_only_ship("ann")
    expect ask("ann", [
      call(10, root, "get_parent"),
      call(11, handle(ship), "get_parent", "1"),
      call(12, handle(ship), "get_name"),
      call(13, result_of(12), "get_parent"),
    ])
      == [
        "10 no_such_method from 10",
        "11 wrong_type from 11",
        `12 "Ship"`,
        "13 wrong_type from 13",
      ]
  })
}

test "a removed card has no parent, until it's put back beside another" {
  with_server(() => {
    set_up_launch(["ann", "bo"])
    _ = ask("ann", [
      call(5, handle(to_do), "find_card", `"Ship"`),
      call(6, handle(done), "find_card", `"Plan"`),
    ])
    (ship, plan) = (5, 6)
    _ = ask("bo", [call(5, handle(to_do), "find_card", `"Ship"`), call(6, result_of(5), "remove")])
    expect ask("ann", [
      call(10, handle(ship), "get_parent"),
      call(11, result_of(10), "cards"),
      call(12, handle(plan), "get_parent"),
      call(13, handle(ship), "move_to", result_of(12)),
      call(14, result_of(13), "get_parent"),
      call(15, result_of(14), "cards"),
    ])
      == [
        "10 removed from 10",
        "11 removed from 10",
        "12 column Done",
        "13 card Ship",
        "14 column Done",
        "15 [Plan, Ship]",
      ]
  })
}

test "a removed board whose last holder, a call, has just ended is given whole or not at all" {
  with_server(() => {
    set_up("ann")
    expect ask("ann", [call(4, handle(launch), "remove")]) == ["4 board Launch"]
    expect send("ann", [
      call(10, root, "wait_for_board", `"Go", 5000`),
      call(11, result_of(10), "get_name"),
      call(12, handle(launch), "add_column", result_of(11)),
      call(13, result_of(12), "get_parent"),
      call(14, result_of(13), "columns"),
      release(launch, 2),
      forget([launch, 4, 13]),
    ]) == [released(launch)]
    expect ask("bo", [call(1, root, "create_board", `"Go"`)]) == ["1 board Go"]
    replies = ask("ann", [])
    expect replies[..3] == ["10 board Go", `11 "Go"`, "12 column Go"]
    expect replies[3..] == ["13 board Launch", "14 [To do, Done, Go]"]
      or replies[3..] == ["13 removed from 13", "14 removed from 13"]
  })
}

test "a card can be added to a removed column that get_parent gave" {
  with_server(() => {
    set_up_launch(["ann"])
    expect ask("ann", [
      call(5, handle(to_do), "find_card", `"Ship"`),
      call(6, handle(to_do), "remove"),
      call(7, result_of(5), "get_parent"),
      call(8, result_of(7), "add_card", `"Follow up"`),
      call(9, result_of(7), "cards"),
    ])[2..] == ["7 column To do", "8 card Follow up", "9 [Ship, Test, Follow up]"]
  })
}

test "each object of a list gives its parent, or none does" {
  with_server(() => {
    set_up_launch(["bo"])
    expect ask("ann", [
      call(1, root, "open_board", `"Launch"`),
      call(2, result_of(1), "columns"),
      call(3, each_of(2), "cards"),
      call(4, each_of(3), "checklists"),
      call(5, each_of(4), "get_parent"),
      call(6, each_of(5), "get_parent"),
    ])[4..] == ["5 [Ship, Plan]", "6 [To do, Done]"]
    ship = 5
    _ = ask("bo", [
      call(5, handle(done), "find_card", `"Plan"`),
      call(6, result_of(5), "find_checklist", `"Notes"`),
      call(7, result_of(6), "remove"),
    ])
    expect ask("ann", [call(7, each_of(4), "get_parent"), release(ship, 2)])
      == ["7 removed from 7", released(ship)]
  })
}

test "a parent is in a list once for each of its children, and each time is a reference" {
  with_server(() => {
    set_up_launch(["ann"])
    expect ask("ann", [
      call(10, handle(launch), "columns"),
      call(11, each_of(10), "cards"),
      call(12, each_of(11), "get_parent"),
      call(13, each_of(12), "add_card", `"New"`),
      call(14, each_of(12), "cards"),
      call(15, each_of(12), "get_parent"),
      call(16, each_of(15), "add_column", `"Later"`),
      call(17, handle(launch), "columns"),
      release(to_do, 5),
    ])[2..]
      == [
        "12 [To do, To do, Done]",
        "13 [New, New, New]",
        "14 [[Ship, Test, New, New], [Ship, Test, New, New], [Plan, New]]",
        "15 [Launch, Launch, Launch]",
        "16 name_taken from 16",
        "17 [To do, Doing, Done]",
        released(to_do),
      ]
  })
}

test "while others move two cards together, a caller always finds them in the same column" {
  with_server(() => {
    callers: List<Str> = ["ann", "bo", "cy"]
    set_up_launch(callers)
    for caller in callers { _ = ask(caller, [call(5, handle(to_do), "cards")]) }
    replies = simulate(only: [], () => tasks.map_index(3, i => ask(callers[i], [
      call(6, each_of(5), "get_parent"),
      call(7, each_of(5), "move_to", handle([to_do, doing, done][i])),
      call(8, each_of(5), "get_parent"),
    ])))

    together: List<Str> = ["[To do, To do]", "[Doing, Doing]", "[Done, Done]"]
    for lines in replies {
      expect together.has(lines[0][2..]) and together.has(lines[2][2..])
    }
  })
}
