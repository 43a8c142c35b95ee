// The boards that scenes begin with.
import server/scenarios
import ./helpers { ask, call, handle, result_of, root, send }

// Every setup gives a caller these objects under the same numbers, as results and as handles. A
// test names any other handle itself. They're numbered in the order that the caller first gets
// them.
pub const launch = 1
pub const to_do = 2
pub const done = 3
pub const doing = 4

// The caller makes a board with two empty columns, and has `launch`, `to_do` and `done`.
pub fn set_up(connection: Str) {
  expect ask(connection, [
    call(1, root, "create_board", `"Launch"`),
    call(2, result_of(1), "add_column", `"To do"`),
    call(3, result_of(1), "add_column", `"Done"`),
  ]) == ["1 board Launch", "2 column To do", "3 column Done"]
}

// The same, with the card Ship in To do. Returns Ship's handle.
pub fn set_up_with_ship(connection: Str) -> Int {
  set_up(connection)
  expect ask(connection, [call(4, handle(to_do), "add_card", `"Ship"`)]) == ["4 card Ship"]
  4
}

// The board Launch has the columns To do, with Ship and Test; Doing; and Done, with Plan. Ship has
// Steps, with Tag, which is done, and Push. Plan has Notes, with Draft. The callers who are named
// have `launch`, `to_do`, `done` and `doing`.
pub fn set_up_launch(callers: [Str]) {
  _ = send("owner", [
    call(1, root, "create_board", `"Launch"`),
    call(2, result_of(1), "add_column", `"To do"`),
    call(3, result_of(1), "add_column", `"Doing"`),
    call(4, result_of(1), "add_column", `"Done"`),
    call(5, result_of(2), "add_card", `"Ship"`),
    call(6, result_of(2), "add_card", `"Test"`),
    call(7, result_of(4), "add_card", `"Plan"`),
    call(8, result_of(5), "attach_checklist", `"Steps"`),
    call(9, result_of(8), "add_item", `"Tag"`),
    call(10, result_of(9), "set_done", "true"),
    call(11, result_of(8), "add_item", `"Push"`),
    call(12, result_of(7), "attach_checklist", `"Notes"`),
    call(13, result_of(12), "add_item", `"Draft"`),
  ])
  scenarios.close("owner")
  for caller in callers {
    expect ask(caller, [
      call(1, root, "open_board", `"Launch"`),
      call(2, result_of(1), "find_column", `"To do"`),
      call(3, result_of(1), "find_column", `"Done"`),
      call(4, result_of(1), "find_column", `"Doing"`),
    ]) == ["1 board Launch", "2 column To do", "3 column Done", "4 column Doing"]
  }
}
