// A card can be moved only to a column that is on a board that anyone can open.
import server/scenarios
import ./helpers { ask, call, handle, names, result_of, root, send, with_server }
import ./setups { done, launch, set_up, to_do }

with scenarios

fn remove_done(connection: Str) {
  expect ask(connection, [
    call(1, root, "open_board", `"Launch"`),
    call(2, result_of(1), "find_column", `"Done"`),
    call(3, result_of(2), "remove"),
  ]) == ["1 board Launch", "2 column Done", "3 column Done"]
}

test "a card can't be moved to a removed column, and stays where it was" {
  with_server(() => {
    set_up("ann")
    expect ask("ann", [
      call(4, handle(to_do), "add_card", `"Ship"`),
      call(5, handle(to_do), "add_card", `"Test"`),
    ]) == ["4 card Ship", "5 card Test"]
    ship = 4
    remove_done("bo")
    expect ask("ann", [
      call(20, handle(ship), "move_to", handle(done)),
      call(21, result_of(20), "attach_checklist", `"Steps"`),
      call(22, handle(ship), "get_name"),
    ]) == ["20 removed from 20", "21 removed from 20", `22 "Ship"`]
    expect names("ann", call(23, handle(to_do), "cards")) == ["Ship", "Test"]
    expect names("ann", call(24, handle(ship), "checklists")) == []
  })
}

test "a card can be added to a removed board, or moved out of it, but not moved to it" {
  with_server(() => {
    (a, its_to_do, ship, b, old_column, keep, older) = (1, 2, 3, 4, 5, 6, 7)
    _ = send("ann", [
      call(1, root, "create_board", `"A"`),
      call(2, handle(a), "add_column", `"To do"`),
      call(3, handle(its_to_do), "add_card", `"Ship"`),
      call(4, root, "create_board", `"B"`),
      call(5, handle(b), "add_column", `"Old"`),
      call(6, handle(old_column), "add_card", `"Keep"`),
      call(7, handle(b), "add_column", `"Older"`),
    ])
    expect ask("bo", [call(1, root, "open_board", `"B"`), call(2, result_of(1), "remove")])
      == ["1 board B", "2 board B"]
    expect ask("ann", [
      call(8, handle(ship), "move_to", handle(old_column)),
      call(9, handle(keep), "move_to", handle(older)),
      call(10, handle(keep), "move_to", handle(old_column)),
      call(11, handle(old_column), "add_card", `"New"`),
      call(12, handle(keep), "move_to", handle(its_to_do)),
    ])
      == [
        "8 removed from 8", "9 removed from 9", "10 removed from 10", "11 card New", "12 card Keep",
      ]
    expect names("ann", call(13, handle(its_to_do), "cards")) == ["Ship", "Keep"]
    expect names("ann", call(14, handle(old_column), "cards")) == ["New"]
  })
}

test "a queued move fails if its column is removed before it runs" {
  with_server(() => {
    set_up("ann")
    expect ask("ann", [
      call(10, handle(to_do), "wait_for_card", `"Late", 20000`),
      call(11, result_of(10), "move_to", handle(done)),
    ]) == []
    remove_done("bo")
    expect ask("bo", [
      call(4, result_of(launch), "find_column", `"To do"`),
      call(5, result_of(4), "add_card", `"Late"`),
    ]) == ["4 column To do", "5 card Late"]
    expect ask("ann", []) == ["10 card Late", "11 removed from 11"]
    expect names("ann", call(12, handle(to_do), "cards")) == ["Late"]
  })
}
