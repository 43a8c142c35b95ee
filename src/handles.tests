import ./values { ObjectId }

fn board(number: Int) -> Object { Object { id: ObjectId(number), kind: :board } }

test "a handle lasts until its last reference is released" {
  var handles = Handles.new()
  handle = handles.issue(board(1))
  expect handles.issue(board(1)) == handle and handles.issue(board(1)) == handle
  expect handles.release(handle, 2)
  expect handles.object(handle) == board(1)
  expect handles.release(handle, 1)
  expect handles.object(handle) is none
}

test "releasing too many references releases none" {
  var handles = Handles.new()
  handle = handles.issue(board(1))
  expect not handles.release(handle, 2)
  expect handles.references(handle) == 1
}

test "a released handle never comes back" {
  var handles = Handles.new()
  stale = handles.issue(board(1))
  expect handles.release(stale, 1)
  expect handles.issue(board(1)) != stale and handles.issue(board(2)) != stale
  expect not handles.release(stale, 1)
}
