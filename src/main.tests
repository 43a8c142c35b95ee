// These tests run the real main on a simulated network and clock, so a wait takes no time and a
// race can be repeated.
import json
import tasks
import server/scenarios { checkpoint, send_sigterm, wait, write_bytes }
import ./scenes/helpers {
  ask, call, each_of, forget, handle, outline, release, released, result_of, root, send,
  with_server,
}
import ./scenes/setups { doing, done, launch, set_up, set_up_launch, to_do }

with scenarios

const idle = `{"closing":"idle","message":"the connection was silent for too long"}`

test "a silent client keeps its handles, but one that holds nothing is closed" {
  with_server(() => {
    set_up("ann")
    _ = send("ann", [forget([launch, to_do, done])])
    _ = send("bo", [forget([])])
    wait(3h, jumps: 10)
    expect ask("ann", [call(4, handle(launch), "get_name")]) == [`4 "Launch"`]
    expect send("bo", [])[0].starts_with(`{"closing":"idle"`)
  })
}

test "a silent client keeps a result after it has released its handles" {
  with_server(() => {
    expect ask("ann", [call(1, root, "create_board", `"Launch"`), release(launch)])
      == ["1 board Launch", released(launch)]
    wait(3h, jumps: 10)
    expect ask("ann", [call(2, result_of(launch), "get_name")]) == [`2 "Launch"`]
  })
}

test "a silent client that has only an unanswered call gets its answer" {
  with_server(() => {
    expect ask("bo", [call(1, root, "wait_for_board", `"Launch", 3600000`), forget([1])]) == []
    wait(50m, jumps: 10)
    set_up("ann")
    expect ask("bo", []) == ["1 board Launch"]
  })
}

test "a client is closed a minute after it has let go of everything" {
  with_server(() => {
    _ = send("ann", [call(1, root, "create_board", `"Launch"`)])
    wait(5m, jumps: 10)
    _ = send("ann", [forget([launch]), release(launch)])
    wait(57s)
    expect send("ann", []) == []
    wait(3s)
    expect send("ann", []) == [idle]
  })
}

test "a client that takes a minute to send a line is closed, even if it holds handles" {
  with_server(() => {
    set_up("ann")
    for _ in 0..3 {
      expect write_bytes("ann", " ", 1s).bytes().is_empty()
      wait(20s)
    }

    expect send("ann", []) == [idle]
  })
}

test "a client that's owed many answers may read nothing for up to a minute" {
  pause = each(55s, 65s)
  name = json.quote("x".repeat(256))
  with_server(() => {
    var lines: List<Text> = [call(1, root, "wait_for_board", name + ", 60000")]
    for id in 2..=1000 { lines.push(call(id, result_of(1), "get_name")) }
    expect send("bo", lines.map(line => line[..])) == []
    _ = send("ann", [call(1, root, "create_board", name)])
    wait(pause)
    reply = write_bytes("bo", "", 1s)
    expect reply.is_closed() == (pause > 1m)
    expect (reply.bytes().count(byte => byte == '\n') == 1000) == (pause < 1m)
  })
}

test "a line that has only partly arrived doesn't delay an answer" {
  with_server(() => {
    _ = write_bytes("bo", call(1, root, "wait_for_board", `"Launch", 60000`) + "\n\{", 1s)
    set_up("ann")
    expect ask("bo", []) == ["1 board Launch"]
    expect ask("bo", [`"id":2,"on":{"result":1},"method":"get_name"}`]) == [`2 "Launch"`]
  })
}

test "a line may have 8192 bytes, and a longer one closes the connection" {
  with_server(() => {
    expect ask("ann", [
      call(1, root, "boards").pad_end(8192),
      call(2, root, "boards").pad_end(8193),
    ]) == ["1 []", `{"closing":"too_long","message":"a line has at most 8192 bytes"}`]
  })
}

test "an id that's used again closes the connection" {
  with_server(() => {
    set_up("ann")
    expect send("ann", [call(3, root, "boards"), call(4, root, "boards")])
      == [`{"closing":"bad_message","message":"a call's id must be larger than the last"}`]
  })
}

test "clients share the boards" {
  with_server(() => {
    create = `{"id":1,"on":"root","method":"create_board","args":["Launch"]}`
    expect send("ann", [create]) == [`{"id":1,"ok":{"handle":1,"type":"board","name":"Launch"}}`]
    expect send("bo", [create]) == [
      `{"id":1,"error":{"code":"name_taken","message":"another board has that name","origin":1}}`,
    ]
  })
}

test "of clients that create the same board at once, just one succeeds" {
  with_server(() => {
    create = `{"id":1,"on":"root","method":"create_board","args":["Launch"]}`
    replies = simulate(only: [], () => tasks.map_index(3, i => send("client-{i}", [create])[0]))
    expect replies.count(reply => reply.contains(`"ok"`)) == 1
    expect replies.count(reply => reply.contains(`"name_taken"`)) == 2
  })
}

test "cards are added, renamed, moved and listed" {
  with_server(() => {
    _ = send("ann", [
      `{"id":1,"on":"root","method":"create_board","args":["Launch"]}`,
      `{"id":2,"on":{"handle":1},"method":"add_column","args":["To do"]}`,
      `{"id":3,"on":{"handle":1},"method":"add_column","args":["Done"]}`,
      `{"id":4,"on":{"handle":2},"method":"add_card","args":["Test"]}`,
      `{"id":5,"on":{"handle":3},"method":"add_card","args":["Plan"]}`,
    ])
    expect send("ann", [
      `{"id":6,"on":{"handle":4},"method":"move_to","args":[{"handle":3}]}`,
      `{"id":7,"on":{"handle":4},"method":"rename","args":["Plan"]}`,
      `{"id":8,"on":{"handle":2},"method":"cards"}`,
      `{"id":9,"on":{"handle":3},"method":"cards"}`,
      `{"id":10,"on":{"handle":3},"method":"find_card","args":["Plan"]}`,
      `{"id":11,"on":{"handle":3},"method":"rename","args":["To do"]}`,
      `{"id":12,"on":{"handle":3},"method":"rename","args":["Done"]}`,
      `{"release":5}`,
    ])
      == [
        `{"id":6,"ok":{"handle":4,"type":"card","name":"Test"}}`,
        `{"id":7,"ok":{"handle":4,"type":"card","name":"Plan"}}`,
        `{"id":8,"ok":[]}`,
        `{"id":9,"ok":[{"handle":5,"type":"card","name":"Plan"},{"handle":4,"type":"card","name":"Plan"}]}`,
        `{"id":10,"ok":{"handle":5,"type":"card","name":"Plan"}}`,
        `{"id":11,"error":{"code":"name_taken","message":"another column has that name","origin":11}}`,
        `{"id":12,"ok":{"handle":3,"type":"column","name":"Done"}}`,
        `{"released":5,"left":2}`,
      ]
  })
}

test "a line that isn't a message closes the connection, and later lines don't run" {
  with_server(() => {
    create = `{"id":1,"on":"root","method":"create_board","args":["Launch"]}`
    reply = write_bytes("ann", "hello\n{create}\n", 1s)
    expect reply.bytes().starts_with(`{"closing":"bad_message"`)
    expect reply.is_closed()
    expect send("bo", [create])[0].contains(`"ok"`)
  })
}

test "a shutdown doesn't wait for an idle client" {
  with_server(() => {
    _ = send("ann", [`{"id":1,"on":"root","method":"create_board","args":["Launch"]}`])
    since = checkpoint()
    send_sigterm()
    expect since.exit_codes() == [0]
    expect checkpoint().at - since.at < 1000
    expect send("ann", [])
      == [`{"closing":"shutting_down","message":"the server is shutting down"}`]
  })
}

test "a whole board is read with one write" {
  with_server(() => {
    set_up_launch([])
    expect ask("ann", [
      call(1, root, "open_board", `"Launch"`),
      call(2, result_of(1), "columns"),
      call(3, each_of(2), "cards"),
      call(4, each_of(3), "checklists"),
      call(5, each_of(4), "items"),
      call(6, each_of(5), "is_done"),
      call(7, each_of(6), "get_name"),
      call(8, each_of(1), "get_name"),
      call(9, result_of(2), "get_name"),
    ])
      == [
        "1 board Launch",
        "2 [To do, Doing, Done]",
        "3 [[Ship, Test], [], [Plan]]",
        "4 [[Steps], [], [Notes]]",
        "5 [[Tag, Push], [Draft]]",
        "6 [true, false, false]",
        "7 wrong_type from 7",
        "8 wrong_type from 8",
        "9 wrong_type from 9",
      ]
  })
}

test "a chain changes each card of a column, and each object in an answer is a reference" {
  with_server(() => {
    set_up_launch(["ann", "bo"])
    expect ask("ann", [
      call(10, handle(to_do), "cards"),
      call(11, each_of(10), "move_to", handle(done)),
      call(12, each_of(11), "attach_checklist", `"Review"`),
      call(13, each_of(12), "add_item", `"Sign"`),
    ]) == ["10 [Ship, Test]", "11 [Ship, Test]", "12 [Review, Review]", "13 [Sign, Sign]"]
    ship = 5
    expect ask("bo", [call(5, handle(done), "cards"), call(6, handle(to_do), "cards")])
      == ["5 [Plan, Ship, Test]", "6 []"]
    expect send("ann", [release(ship, 2)]) == [released(ship)]
  })
}

test "a call that fails on one object changes none, gives no reference and ends no wait" {
  with_server(() => {
    set_up_launch(["bo"])
    expect ask("bo", [call(5, handle(launch), "wait_for_column", `"Same", 2000`)]) == []
    expect ask("ann", [
      call(1, root, "open_board", `"Launch"`),
      call(10, handle(launch), "columns"),
      call(11, each_of(10), "rename", `"Same"`),
      call(12, each_of(11), "get_name"),
      call(13, each_of(10), "get_name"),
      release(to_do),
    ])
      == [
        "1 board Launch",
        "10 [To do, Doing, Done]",
        "11 name_taken from 11",
        "12 name_taken from 11",
        `13 ["To do", "Doing", "Done"]`,
        released(to_do),
      ]
    expect ask("bo", []) == ["5 timed_out from 5"]
  })
}

test "any call on no objects gives an empty list, and otherwise types are checked" {
  with_server(() => {
    set_up_launch(["ann"])
    ship = 5  // the handle that it would have had
    expect ask("ann", [
      call(10, handle(doing), "cards"),
      call(11, handle(launch), "columns"),
      call(12, each_of(10), "rename", "5"),
      call(13, each_of(11), "rename", "5"),
      call(14, each_of(11), "wait_for_card", `"Ship", 0`),
      call(15, each_of(11), "find_card", `"Ship"`),
      release(ship),
      call(16, each_of(12), "wait_for_card", `"Ship", 0`),
      call(17, each_of(16), "fly"),
      call(18, each_of(10), "move_to", result_of(15)),
      call(19, each_of(11), "wait_for_card", "5"),
    ])
      == [
        "10 []",
        "11 [To do, Doing, Done]",
        "12 []",
        "13 wrong_type from 13",
        "14 no_such_method from 14",
        "15 not_found from 15",
        `{"not_released":5,"left":0}`,
        "16 []",
        "17 []",
        "18 not_found from 15",
        "19 no_such_method from 19",
      ]
  })
}

test "of callers who move and list the same cards at once, none sees a move half done" {
  with_server(() => {
    callers: List<Str> = ["ann", "bo", "cy"]
    set_up_launch(callers)
    for caller in callers {
      _ = ask(caller, [call(5, handle(to_do), "cards"), call(6, handle(launch), "columns")])
    }

    replies = simulate(only: [], () => tasks.map_index(3, i => ask(callers[i], [
      call(7, each_of(6), "cards"),
      call(8, each_of(5), "move_to", handle([to_do, doing, done][i])),
      call(9, each_of(6), "cards"),
    ])))

    whole: List<Str> = [
      "[[Ship, Test], [], [Plan]]",
      "[[], [Ship, Test], [Plan]]",
      "[[], [], [Plan, Ship, Test]]",
    ]
    for lines in replies {
      expect whole.has(lines[0][2..]) and lines[1] == "8 [Ship, Test]" and whole.has(lines[2][2..])
    }
  })
}

// After `set_up_launch`, this leaves the caller with just Ship, and returns its handle.
fn hold_only_ship(caller: Str) -> Int {
  expect ask(caller, [call(5, handle(to_do), "find_card", `"Ship"`)]) == ["5 card Ship"]
  _ = send(caller, [forget([launch, to_do, done, doing, 5])])
  for number in [launch, to_do, done, doing] { _ = send(caller, [release(number)]) }
  5
}

test "a chain leads up from an item to its board, under the handles that the caller has" {
  with_server(() => {
    set_up_launch([])
    replies = send("ann", [
      call(1, root, "open_board", `"Launch"`),
      call(2, result_of(1), "find_column", `"To do"`),
      call(3, result_of(2), "find_card", `"Ship"`),
      call(4, result_of(3), "find_checklist", `"Steps"`),
      call(5, result_of(4), "find_item", `"Push"`),
      call(6, result_of(5), "get_parent"),
      call(7, result_of(6), "get_parent"),
      call(8, result_of(7), "get_parent"),
      call(9, result_of(8), "get_parent"),
      call(10, result_of(9), "get_parent"),
    ])
    expect replies[5..9] == [
      `{"id":6,"ok":{"handle":4,"type":"checklist","name":"Steps"}}`,
      `{"id":7,"ok":{"handle":3,"type":"card","name":"Ship"}}`,
      `{"id":8,"ok":{"handle":2,"type":"column","name":"To do"}}`,
      `{"id":9,"ok":{"handle":1,"type":"board","name":"Launch"}}`,
    ]
    expect outline(replies[9]) == "10 no_such_method from 10"
    expect send("ann", [release(to_do, 2)]) == [released(to_do)]
  })
}

test "a card says where someone else has moved it, and another is added beside it" {
  with_server(() => {
    set_up_launch(["ann", "bo"])
    ship = hold_only_ship("ann")
    _ = ask("bo", [
      call(5, handle(to_do), "find_card", `"Ship"`),
      call(6, result_of(5), "move_to", handle(doing)),
    ])
    expect ask("ann", [
      call(10, handle(ship), "get_parent"),
      call(11, result_of(10), "add_card", `"Follow up"`),
      call(12, result_of(10), "cards"),
    ]) == ["10 column Doing", "11 card Follow up", "12 [Ship, Follow up]"]
    _ = ask("bo", [
      call(7, root, "create_board", `"Next"`),
      call(8, result_of(7), "add_column", `"Inbox"`),
      call(9, result_of(5), "move_to", result_of(8)),
    ])
    expect ask("ann", [call(13, handle(ship), "get_parent"), call(14, result_of(13), "get_parent")])
      == ["13 column Inbox", "14 board Next"]
  })
}

test "a removed card has no parent, until it's put back beside another" {
  with_server(() => {
    set_up_launch(["ann", "bo"])
    _ = ask("ann", [
      call(5, handle(to_do), "find_card", `"Ship"`),
      call(6, handle(done), "find_card", `"Plan"`),
    ])
    (ship, plan) = (5, 6)
    _ = ask("bo", [call(5, handle(to_do), "find_card", `"Ship"`), call(6, result_of(5), "remove")])
    expect ask("ann", [
      call(10, handle(ship), "get_parent"),
      call(11, result_of(10), "cards"),
      call(12, handle(plan), "get_parent"),
      call(13, handle(ship), "move_to", result_of(12)),
      call(14, result_of(13), "get_parent"),
      call(15, result_of(14), "cards"),
    ])
      == [
        "10 removed from 10",
        "11 removed from 10",
        "12 column Done",
        "13 card Ship",
        "14 column Done",
        "15 [Plan, Ship]",
      ]
  })
}

test "each object of a list gives its parent, or none does" {
  with_server(() => {
    set_up_launch(["bo"])
    expect ask("ann", [
      call(1, root, "open_board", `"Launch"`),
      call(2, result_of(1), "columns"),
      call(3, each_of(2), "cards"),
      call(4, each_of(3), "checklists"),
      call(5, each_of(4), "get_parent"),
      call(6, each_of(5), "get_parent"),
    ])[4..] == ["5 [Ship, Plan]", "6 [To do, Done]"]
    ship = 5
    _ = ask("bo", [
      call(5, handle(done), "find_card", `"Plan"`),
      call(6, result_of(5), "find_checklist", `"Notes"`),
      call(7, result_of(6), "remove"),
    ])
    expect ask("ann", [call(7, each_of(4), "get_parent"), release(ship, 2)])
      == ["7 removed from 7", released(ship)]
  })
}

test "the root has no get_parent, which takes no arguments and needs an object" {
  with_server(() => {
    set_up_launch(["ann"])
    ship = hold_only_ship("ann")
    expect ask("ann", [
      call(10, root, "get_parent"),
      call(11, handle(ship), "get_parent", "1"),
      call(12, handle(ship), "get_name"),
      call(13, result_of(12), "get_parent"),
    ])
      == [
        "10 no_such_method from 10",
        "11 wrong_type from 11",
        `12 "Ship"`,
        "13 wrong_type from 13",
      ]
  })
}

test "a parent is in a list once for each of its children, and each time is a reference" {
  with_server(() => {
    set_up_launch(["ann"])
    expect ask("ann", [
      call(10, handle(launch), "columns"),
      call(11, each_of(10), "cards"),
      call(12, each_of(11), "get_parent"),
      call(13, each_of(12), "add_card", `"New"`),
      call(14, each_of(12), "cards"),
      call(15, each_of(12), "get_parent"),
      call(16, each_of(15), "add_column", `"Later"`),
      call(17, handle(launch), "columns"),
      release(to_do, 5),
    ])[2..]
      == [
        "12 [To do, To do, Done]",
        "13 [New, New, New]",
        "14 [[Ship, Test, New, New], [Ship, Test, New, New], [Plan, New]]",
        "15 [Launch, Launch, Launch]",
        "16 name_taken from 16",
        "17 [To do, Doing, Done]",
        released(to_do),
      ]
  })
}

test "while others move two cards together, a caller always finds them in the same column" {
  with_server(() => {
    callers: List<Str> = ["ann", "bo", "cy"]
    set_up_launch(callers)
    for caller in callers { _ = ask(caller, [call(5, handle(to_do), "cards")]) }
    replies = simulate(only: [], () => tasks.map_index(3, i => ask(callers[i], [
      call(6, each_of(5), "get_parent"),
      call(7, each_of(5), "move_to", handle([to_do, doing, done][i])),
      call(8, each_of(5), "get_parent"),
    ])))

    together: List<Str> = ["[To do, To do]", "[Doing, Doing]", "[Done, Done]"]
    for lines in replies {
      expect together.has(lines[0][2..]) and together.has(lines[2][2..])
    }
  })
}

test "a removed board whose last holder, a call, has just ended is given whole or not at all" {
  with_server(() => {
    set_up("ann")
    expect ask("ann", [call(4, handle(launch), "remove")]) == ["4 board Launch"]
    expect send("ann", [
      call(10, root, "wait_for_board", `"Go", 5000`),
      call(11, result_of(10), "get_name"),
      call(12, handle(launch), "add_column", result_of(11)),
      call(13, result_of(12), "get_parent"),
      call(14, result_of(13), "columns"),
      release(launch, 2),
      forget([launch, 4, 13]),
    ]) == [released(launch)]
    expect ask("bo", [call(1, root, "create_board", `"Go"`)]) == ["1 board Go"]
    replies = ask("ann", [])
    expect replies[..3] == ["10 board Go", `11 "Go"`, "12 column Go"]
    expect replies[3..] == ["13 board Launch", "14 [To do, Done, Go]"]
      or replies[3..] == ["13 removed from 13", "14 removed from 13"]
  })
}

test "a card can be added to a removed column that get_parent gave" {
  with_server(() => {
    set_up_launch(["ann"])
    expect ask("ann", [
      call(5, handle(to_do), "find_card", `"Ship"`),
      call(6, handle(to_do), "remove"),
      call(7, result_of(5), "get_parent"),
      call(8, result_of(7), "add_card", `"Follow up"`),
      call(9, result_of(7), "cards"),
    ])[2..] == ["7 column To do", "8 card Follow up", "9 [Ship, Test, Follow up]"]
  })
}
