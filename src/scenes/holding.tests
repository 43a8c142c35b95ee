// An object works while anyone holds it, and a removed one is freed once nobody does.
import server/scenarios { wait }
import ./helpers {
  ask, call, each_of, forget, handle, release, released, result_of, root, send, with_server,
}
import ./setups { doing, done, launch, set_up, set_up_launch, to_do }

with scenarios

// Ann has removed the board, and Bo holds only its column To do.
fn set_up_removed_board() {
  set_up("ann")
  expect ask("bo", [
    call(1, root, "open_board", `"Launch"`),
    call(2, result_of(launch), "find_column", `"To do"`),
    forget([launch]),
    release(launch),
  ]) == ["1 board Launch", "2 column To do", released(launch)]
  expect ask("ann", [call(4, result_of(launch), "remove")]) == ["4 board Launch"]
}

// A caller can tell, since a column can take another's name only once their board is gone.
fn is_board_freed(id: Int) -> Bool {
  replies = ask("bo", [call(id, result_of(to_do), "rename", `"Done"`)])
  expect replies == ["{id} column Done"] or replies == ["{id} name_taken from {id}"]
  replies == ["{id} column Done"]
}

test "a handle belongs to its connection, until it's released" {
  with_server(() => {
    _ = send("ann", [`{"id":1,"on":"root","method":"create_board","args":["Launch"]}`])
    expect send("bo", [`{"release":1}`]) == [`{"not_released":1,"left":0}`]
    expect send("ann", [
      `{"release":1,"count":2}`,
      `{"release":1}`,
      `{"id":2,"on":{"handle":1},"method":"get_name"}`,
    ])
      == [
        `{"not_released":1,"left":1}`,
        `{"released":1,"left":0}`,
        `{"id":2,"error":{"code":"no_such_handle","message":"you don't hold handle 1","origin":2}}`,
      ]
  })
}

test "a list keeps its objects, though they're released and removed, until it's forgotten" {
  with_server(() => {
    set_up_launch(["ann", "bo"])
    (ship, test_card) = (5, 6)
    expect ask("ann", [call(10, handle(to_do), "cards"), release(ship), release(test_card)])
      == ["10 [Ship, Test]", released(ship), released(test_card)]
    expect ask("bo", [
      call(5, handle(to_do), "find_card", `"Ship"`),
      call(6, result_of(5), "remove"),
      call(7, handle(to_do), "add_card", `"New"`),
    ]) == ["5 card Ship", "6 card Ship", "7 card New"]
    scenarios.close("bo")
    wait(2s)
    expect ask("ann", [call(11, each_of(10), "checklists")]) == ["11 [[Steps], []]"]
    expect send("ann", [call(12, each_of(10), "move_to", handle(doing))]) == [
      `{"id":12,"ok":[{"handle":8,"type":"card","name":"Ship"},{"handle":9,"type":"card","name":"Test"}]}`,
    ]
    expect ask("ann", [
      call(13, handle(doing), "cards"),
      call(14, handle(to_do), "cards"),
      forget([10]),
      call(15, each_of(10), "get_name"),
    ]) == ["13 [Ship, Test]", "14 [New]", "15 no_such_result from 15"]
  })
}

test "a removed board is freed once a caller that stays connected has released and forgotten it" {
  (releasing, forgetting) = (release(launch, 2), forget([launch, 4]))
  (first, second) = each((releasing, forgetting), (forgetting, releasing))
  with_server(() => {
    set_up_removed_board()
    _ = send("ann", [first])
    expect not is_board_freed(3)
    _ = send("ann", [second])
    expect is_board_freed(4)
    expect ask("ann", [call(5, handle(done), "get_name")]) == [`5 "Done"`]
  })
}

test "a removed board is freed once the last call that names it has timed out" {
  with_server(() => {
    set_up_removed_board()
    expect send("ann", [
      call(5, handle(launch), "wait_for_column", `"Doing", 5000`),
      forget([launch, 4, 5]),
      release(launch, 2),
    ]) == [released(launch)]
    expect not is_board_freed(3)
    wait(5s)
    expect is_board_freed(4)
  })
}

test "a removed board is freed once its last holder has left" {
  with_server(() => {
    set_up_removed_board()
    expect not is_board_freed(3)
    scenarios.close("ann")
    wait(1s)
    expect is_board_freed(4)
  })
}
