import runtime
import shared_state
import ./methods { Method }
import ./state { Shared }

with Shared = state.new()

fn object_count() -> Int {
  state.free_garbage()
  shared_state.read(Shared, state => state.object_count())
}

fn text(value: Str) -> Operand { :literal(:text(value)) }

fn result_of(id: Int) -> Operand { :result(CallId(id)) }

fn handle(number: Int) -> Operand { :handle(HandleId(number)) }

// Handles the request as a connection does, and returns the replies.
fn Session.ask(edit self, request: Request) -> List<Reply> {
  var replies = List<Reply>()
  if @receive(request) is some(reply) { replies.push(reply) }
  while @next_reply() is some(reply) { replies.push(reply) }
  @sweep()
  replies
}

fn Session.call(edit self, target: Operand, method: Method, args: [Operand] = []) -> List<Reply> {
  id = CallId(Int(@pipeline.last_id) + 1)
  @ask(:call(Call { id, target, method, args: copy args }))
}

fn Session.drop_handle(edit self, number: Int, count: Count = 1) {
  expect @ask(:release(HandleId(number), count)) == [:released(HandleId(number), 0)]
}

fn Session.forget_all(edit self) { _ = @ask(:forget(@pipeline.results.keys())) }

fn is_text(replies: [Reply], expected: Str) -> Bool {
  replies.last() is some(:answer(_, :text(found))) and found == expected
}

// A board, a column and a card are results and handles 1, 2 and 3.
fn with_card() -> Session {
  var session = Session.new()
  _ = session.call(:root, :create_board, [text("Launch")])
  _ = session.call(result_of(1), :add_column, [text("To do")])
  _ = session.call(result_of(2), :add_card, [text("Ship")])
  session
}

test "a handle outlives the board that someone else removed" {
  var ann = with_card()
  ann.forget_all()
  ann.drop_handle(1)
  ann.drop_handle(2)
  {
    var bo = Session.new()
    _ = bo.call(:root, :open_board, [text("Launch")])
    _ = bo.call(result_of(1), :remove)
    expect object_count() == 3
  }

  expect object_count() == 1
  expect is_text(ann.call(handle(3), :get_name), "Ship")
  ann.drop_handle(3)
  expect object_count() == 0
}

test "a result keeps its object after the handle is released" {
  var ann = with_card()
  _ = ann.call(handle(3), :remove)
  ann.drop_handle(3, 2)
  expect is_text(ann.call(result_of(3), :get_name), "Ship")
  ann.forget_all()
  expect object_count() == 2
}

test "a held call keeps its object after the handle is released, and can put it back" {
  var ann = with_card()
  _ = ann.call(handle(3), :remove)
  _ = ann.call(handle(1), :wait_for_column, [text("Doing"), :literal(:number(1000))])
  _ = ann.call(handle(3), :move_to, [result_of(5)])
  ann.forget_all()
  ann.drop_handle(3, 2)
  _ = ann.call(handle(1), :add_column, [text("Doing")])
  expect ann.call(result_of(7), :find_card, [text("Ship")]) is [:answer(_, _)]
}

test "a wait keeps its target after the handle is released" {
  var ann = with_card()
  _ = ann.call(handle(2), :remove)
  _ = ann.call(handle(2), :wait_for_card, [text("Test"), :literal(:number(1000))])
  ann.forget_all()
  ann.drop_handle(2, 2)
  expect ann.call(handle(3), :rename, [text("Test")]) is [:answer(_, _), :answer(_, _)]
  expect object_count() == 2
}

test "an object that a wait has found is kept until its answer is made" {
  var ann = with_card()
  _ = ann.call(handle(2), :wait_for_card, [text("Test"), :literal(:number(1000))])
  ann.forget_all()
  _ = ann.receive(:release(HandleId(3), 1))
  {
    var bo = Session.new()
    _ = bo.call(:root, :open_board, [text("Launch")])
    _ = bo.call(result_of(1), :find_column, [text("To do")])
    _ = bo.call(result_of(2), :find_card, [text("Ship")])
    _ = bo.call(result_of(3), :rename, [text("Test")])
    _ = bo.call(result_of(3), :remove)
  }

  ann.sweep()
  expect ann.next_reply() is some(:answer(_, :object(_)))
  expect is_text(ann.call(handle(4), :get_name), "Test")
}

test "what's on a board stays when everyone has left" {
  _ = with_card()
  expect object_count() == 3
}

fn is_over(replies: [Reply], limit: Limit) -> Bool {
  replies is [:failure(_, failure)] and failure.cause == :over_limit(limit)
}

test "a call that's over a quota fails, and the calls that were already held still run" {
  var ann = with_card(), bo = Session.new()
  expect is_over(ann.call(handle(1), :rename, List.filled(9, text("a"))), :arguments)
  _ = ann.call(:root, :wait_for_board, [text("Next"), :literal(:number(1000))])
  for _ in 0..999 { expect ann.call(result_of(5), :get_name).is_empty() }
  expect is_over(ann.call(handle(1), :get_name), :unanswered)

  _ = bo.call(:root, :create_board, [text("Next")])
  replies = ann.ask(:forget([]))
  expect replies.size == 1000 and is_text(replies, "Next")
  expect is_text(ann.call(handle(1), :get_name), "Launch")
}

test "a full column takes no more cards, and a card that can't move stays where it was" {
  var ann = with_card()
  _ = ann.call(handle(1), :add_column, [text("Full")])
  for _ in 0..10_000 {
    expect ann.call(handle(4), :add_card, [text("Filler")]) is [:answer(_, _)]
    ann.forget_all()
  }

  expect is_over(ann.call(handle(4), :add_card, [text("One more")]), :children)
  expect is_over(ann.call(handle(3), :move_to, [handle(4)]), :children)
  expect ann.call(handle(2), :find_card, [text("Ship")]) is [:answer(_, _)]
  expect ann.call(handle(5), :move_to, [handle(4)]) is [:answer(_, _)]

  // That it has been removed is judged before whether it's full.
  _ = ann.call(handle(4), :remove)
  expect ann.call(handle(3), :move_to, [handle(4)]) is [:failure(_, failure)]
    and failure.cause is :removed
}

test "a caller has to forget results before it has too many" {
  var ann = with_card()
  for _ in 3..10_000 { _ = ann.call(handle(1), :get_name) }
  _ = ann.ask(:forget([CallId(1)]))
  expect is_text(ann.call(handle(1), :get_name), "Launch")
  expect ann.call(handle(1), :get_name) fails :too_many_results
}

test "a removed board with many cards is freed while memory is short" {
  {
    var ann = with_card()
    for _ in 0..2000 { _ = ann.call(handle(2), :add_card, [text("Filler")]) }
    _ = ann.call(handle(1), :remove)
  }

  runtime.simulate_memory_shortage(true)
  expect object_count() == 0
}

// Counts the objects, the waits, and the bytes in the names of handles 1 to 5.
fn Session.footprint(edit self) -> (Int, Int, Int) {
  var bytes = 0
  for number in 1..=5 {
    [:answer(_, :text(name))] = @call(handle(number), :get_name) else panic("it has no name")
    bytes += name.size
  }

  (object_count(), @runner.waits.size, bytes)
}

test "while memory is short, no call on any object makes the server keep more" {
  var ann = with_card()
  _ = ann.call(handle(3), :attach_checklist, [text("Steps")])
  _ = ann.call(handle(4), :add_item, [text("Tag")])
  before = ann.footprint()
  runtime.simulate_memory_shortage(true)
  name = text("x".repeat(256))
  choices: List<List<Operand>> = [
    [],
    [name],
    [name, :literal(:number(1000))],
    [handle(2)],
    [:literal(:flag(true))],
  ]
  method = each(Method.all)
  for number in 0..=5 {
    for args in choices {
      _ = ann.call(if number == 0 { :root } else { handle(number) }, method, args)
      expect ann.footprint() == before
    }
  }
}
