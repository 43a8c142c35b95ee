import runtime
import shared_state
import ./methods { Method }
import ./state { Shared }
import ./upkeep

with Shared = state.new()

fn object_count() -> Int {
  upkeep.free_garbage()
  shared_state.read(Shared, state => state.object_count())
}

fn text(value: Str) -> Operand { :literal(:text(value)) }

fn result_of(id: Int) -> Operand { :result(CallId(id)) }

fn each_of(id: Int) -> Operand { :each(CallId(id)) }

fn handle(number: Int) -> Operand { :handle(HandleId(number)) }

// Handles the request as a connection does, and returns the replies.
fn Session.ask(edit self, request: Request, level: Level = :roomy) -> List<Reply> {
  var replies = List<Reply>()
  if @receive(request, level) is some(reply) { replies.push(reply) }
  while @next_reply(level) is some(reply) { replies.push(reply) }
  while @sweep() {}
  replies
}

fn Session.call(
  edit self,
  target: Operand,
  method: Method,
  args: [Operand] = [],
  level: Level = :roomy,
) -> List<Reply> {
  id = CallId(Int(@pipeline.last_id) + 1)
  @ask(:call(SentCall { id, target, method, args: copy args }), level)
}

fn Session.drop_handle(edit self, number: Int, count: Count = 1) {
  expect @ask(:release(HandleId(number), count)) == [:released(HandleId(number), 0)]
}

fn Session.forget_all(edit self) { _ = @ask(:forget(@pipeline.results.keys())) }

fn is_text(replies: [Reply], expected: Str) -> Bool {
  replies.last() is some(:answer(_, :text(found))) and found == expected
}

// A board, a column and a card are results and handles 1, 2 and 3.
fn with_card() -> Session {
  var session = Session.new()
  _ = session.call(:root, :create_board, [text("Launch")])
  _ = session.call(result_of(1), :add_column, [text("To do")])
  _ = session.call(result_of(2), :add_card, [text("Ship")])
  session
}

test "a handle outlives the board that someone else removed" {
  var ann = with_card()
  ann.forget_all()
  ann.drop_handle(1)
  ann.drop_handle(2)
  {
    var bo = Session.new()
    _ = bo.call(:root, :open_board, [text("Launch")])
    _ = bo.call(result_of(1), :remove)
    expect object_count() == 3
  }

  expect object_count() == 1
  expect is_text(ann.call(handle(3), :get_name), "Ship")
  ann.drop_handle(3)
  expect object_count() == 0
}

test "a result keeps its object after the handle is released" {
  var ann = with_card()
  _ = ann.call(handle(3), :remove)
  ann.drop_handle(3, 2)
  expect is_text(ann.call(result_of(3), :get_name), "Ship")
  ann.forget_all()
  expect object_count() == 2
}

test "a removed card is kept until the last list, result or handle that has it is gone" {
  var ann = with_card()
  _ = ann.call(handle(2), :cards)
  _ = ann.call(handle(2), :cards)
  _ = ann.call(handle(3), :remove)
  _ = ann.ask(:forget([CallId(6)]))
  var holds: List<Request> = [
    :release(HandleId(3), 4),
    :forget([CallId(3)]),
    :forget([CallId(4)]),
    :forget([CallId(5)]),
  ]
  while not holds.is_empty() {
    expect object_count() == 3
    _ = ann.ask(holds.remove(each(0..holds.size)))
  }

  expect object_count() == 2
}

test "large lists that are forgotten together are all let go of, a few at a time" {
  var ann = with_card()
  for _ in 0..5000 { _ = ann.call(handle(2), :add_card, [text("Filler")]) }
  ann.forget_all()
  for _ in 0..5 { _ = ann.call(handle(2), :cards) }
  _ = ann.call(handle(2), :remove)
  ann.drop_handle(2, 2)
  for number in 3..=5003 { _ = ann.receive(:release(HandleId(number), 6), :roomy) }
  ann.sweep()
  expect object_count() == 5003

  _ = ann.receive(:forget(ann.pipeline.results.keys()), :roomy)
  expect ann.sweep() and ann.sweep() and not ann.sweep()
  expect object_count() == 1
}

test "a queued call keeps its object after the handle is released, and can put it back" {
  var ann = with_card()
  _ = ann.call(handle(3), :remove)
  _ = ann.call(handle(1), :wait_for_column, [text("Doing"), :literal(:number(1000))])
  _ = ann.call(handle(3), :move_to, [result_of(5)])
  ann.forget_all()
  ann.drop_handle(3, 2)
  _ = ann.call(handle(1), :add_column, [text("Doing")])
  expect ann.call(result_of(7), :find_card, [text("Ship")]) is [:answer(_, _)]
}

test "a queued call keeps its list's objects after they're released and the list is forgotten" {
  var ann = with_card()
  _ = ann.call(handle(2), :cards)
  _ = ann.call(handle(3), :remove)
  _ = ann.call(handle(1), :wait_for_column, [text("Doing"), :literal(:number(1000))])
  _ = ann.call(each_of(4), :move_to, [result_of(6)])
  ann.forget_all()
  ann.drop_handle(3, 3)
  expect object_count() == 3
  _ = ann.call(handle(1), :add_column, [text("Doing")])
  expect ann.call(result_of(8), :find_card, [text("Ship")]) is [:answer(_, _)]
}

test "a wait keeps its target after the handle is released" {
  var ann = with_card()
  _ = ann.call(handle(2), :remove)
  _ = ann.call(handle(2), :wait_for_card, [text("Test"), :literal(:number(1000))])
  ann.forget_all()
  ann.drop_handle(2, 2)
  expect ann.call(handle(3), :rename, [text("Test")]) is [:answer(_, _), :answer(_, _)]
  expect object_count() == 2
}

test "an object that a wait has found is kept until its answer is made" {
  var ann = with_card()
  _ = ann.call(handle(2), :wait_for_card, [text("Test"), :literal(:number(1000))])
  ann.forget_all()
  _ = ann.receive(:release(HandleId(3), 1), :roomy)
  {
    var bo = Session.new()
    _ = bo.call(:root, :open_board, [text("Launch")])
    _ = bo.call(result_of(1), :find_column, [text("To do")])
    _ = bo.call(result_of(2), :find_card, [text("Ship")])
    _ = bo.call(result_of(3), :rename, [text("Test")])
    _ = bo.call(result_of(3), :remove)
  }

  ann.sweep()
  expect ann.next_reply(:roomy) is some(:answer(_, :object(_)))
  expect is_text(ann.call(handle(4), :get_name), "Test")
}

// Bo removes the board or the column of `with_card`, and holds nothing else.
fn with_removed(kind: Str) -> Session {
  var bo = Session.new()
  _ = bo.call(:root, :open_board, [text("Launch")])
  if kind == "column" { _ = bo.call(result_of(1), :find_column, [text("To do")]) }
  _ = bo.call(:result(bo.pipeline.last_id), :remove)
  bo
}

// The card is handle 3, and nothing keeps its column or its board.
fn with_only_card() -> Session {
  var session = with_card()
  session.forget_all()
  for number in [1, 2] { session.drop_handle(number) }
  session
}

test "a removed parent that someone still holds is given, and works after they've left" {
  var ann = with_only_card()
  {
    _bo = with_removed(each("board", "column"))
    expect ann.call(handle(3), :get_parent) is [:answer(_, :object(_))]
  }

  upkeep.free_garbage()
  expect ann.call(handle(4), :cards) is [:answer(_, :list([card]))] and card.handle == HandleId(3)
  expect ann.call(handle(4), :get_parent) is [:failure(_, failure)] and failure.cause is :no_parent
}

test "a parent that nobody can reach isn't given, whether or not it has been freed yet" {
  var ann = with_only_card()
  _ = with_removed(each("board", "column"))
  if each(true, false) { upkeep.free_garbage() }
  expect ann.call(handle(3), :get_parent) is [:failure(_, failure)] and failure.cause is :no_parent
}

test "what's on a board stays when everyone has left" {
  _ = with_card()
  expect object_count() == 3
}

fn is_over(replies: [Reply], limit: Limit) -> Bool {
  replies is [:failure(_, failure)] and failure.cause == :over_limit(limit)
}

test "a call that's over a quota fails, and the calls that were already queued still run" {
  var ann = with_card(), bo = Session.new()
  expect is_over(ann.call(handle(1), :rename, List.filled(9, text("a"))), :arguments)
  _ = ann.call(:root, :wait_for_board, [text("Next"), :literal(:number(1000))])
  for _ in 0..999 { expect ann.call(result_of(5), :get_name).is_empty() }
  expect is_over(ann.call(handle(1), :get_name), :unanswered)

  _ = bo.call(:root, :create_board, [text("Next")])
  replies = ann.ask(:forget([]))
  expect replies.size == 1000 and is_text(replies, "Next")
  expect is_text(ann.call(handle(1), :get_name), "Launch")
}

test "a full column takes no more cards, and a card that can't move stays where it was" {
  var ann = with_card()
  _ = ann.call(handle(1), :add_column, [text("Full")])
  for _ in 0..10_000 {
    expect ann.call(handle(4), :add_card, [text("Filler")]) is [:answer(_, _)]
    ann.forget_all()
  }

  expect is_over(ann.call(handle(4), :add_card, [text("One more")]), :children)
  expect is_over(ann.call(handle(3), :move_to, [handle(4)]), :children)
  expect ann.call(handle(2), :find_card, [text("Ship")]) is [:answer(_, _)]
  expect ann.call(handle(5), :move_to, [handle(4)]) is [:answer(_, _)]

  // That it has been removed is judged before whether it's full.
  _ = ann.call(handle(4), :remove)
  expect ann.call(handle(3), :move_to, [handle(4)]) is [:failure(_, failure)]
    and failure.cause is :removed
}

test "an answer has up to 10,000 objects, and cards that don't all fit in a column all stay" {
  var ann = with_card()
  _ = ann.call(handle(2), :add_card, [text("Test")])
  _ = ann.call(handle(1), :add_column, [text("Doing")])
  for _ in 0..9999 {
    _ = ann.call(handle(5), :add_card, [text("Filler")])
    ann.forget_all()
  }

  _ = ann.call(handle(2), :cards)
  _ = ann.call(handle(1), :columns)
  (cards, columns) = (each_of(10_005), each_of(10_006))
  expect is_over(ann.call(cards, :move_to, [handle(5)]), :children)
  expect ann.call(handle(2), :cards) is [:answer(_, :list([_, _]))]
  expect is_over(ann.call(columns, :cards), :answer)
  _ = ann.call(handle(3), :remove)
  expect ann.call(columns, :cards) is [:answer(_, :each([:list([_]), :list(fillers)]))]
    and fillers.size == 9999
}

test "a caller has to forget results before it has too many" {
  var ann = with_card()
  for _ in 3..10_000 { _ = ann.call(handle(1), :get_name) }
  _ = ann.ask(:forget([CallId(1)]))
  expect is_text(ann.call(handle(1), :get_name), "Launch")
  expect ann.call(handle(1), :get_name) fails :too_many_results
}

test "a removed board with many cards is freed while memory is short" {
  {
    var ann = with_card()
    for _ in 0..2000 { _ = ann.call(handle(2), :add_card, [text("Filler")]) }
    _ = ann.call(handle(1), :remove)
  }

  runtime.simulate_memory_shortage(true)
  expect object_count() == 0
}

// Counts the objects, the waits, and the bytes in the names of handles 1 to 5.
fn Session.footprint(edit self) -> (Int, Int, Int) {
  var bytes = 0
  for number in 1..=5 {
    [:answer(_, :text(name))] = @call(handle(number), :get_name) else panic("it has no name")
    bytes += name.size
  }

  (object_count(), @runner.waits.size, bytes)
}

test "while memory is short, no call on any object makes the server keep more" {
  var ann = with_card()
  _ = ann.call(handle(3), :attach_checklist, [text("Steps")])
  _ = ann.call(handle(4), :add_item, [text("Tag")])
  before = ann.footprint()
  runtime.simulate_memory_shortage(true)
  name = text("x".repeat(256))
  choices: List<List<Operand>> = [
    [],
    [name],
    [name, :literal(:number(1000))],
    [handle(2)],
    [:literal(:flag(true))],
  ]
  method = each(Method.all)
  for number in 0..=5 {
    for args in choices {
      _ = ann.call(if number == 0 { :root } else { handle(number) }, method, args, :short)
      expect ann.footprint() == before
    }
  }
}

fn out_of_memory(id: Int, origin: Int) -> Reply {
  :failure(CallId(id), Failure { origin: CallId(origin), cause: :out_of_memory })
}

// Call 4 waits for the column Doing.
fn with_wait() -> Session {
  var session = with_card()
  _ = session.call(handle(1), :wait_for_column, [text("Doing"), :literal(:number(1000))])
  session
}

fn add_doing() {
  var bo = Session.new()
  _ = bo.call(:root, :open_board, [text("Launch")])
  _ = bo.call(result_of(1), :add_column, [text("Doing")])
}

test "while memory is short, a call that would be queued fails, with just the calls that name it" {
  var ann = with_wait()
  expect ann.call(handle(3), :move_to, [result_of(4)]).is_empty()
  (target, method, args): (Operand, Method, List<Operand>) = each(
    (result_of(4), :remove, []),
    (handle(2), :find_card, [result_of(4)]),
    (handle(3), :remove, []),
  )
  level = each(Level.short, :full)
  expect ann.call(target, method, args, level) == [out_of_memory(6, 6)]
  expect ann.call(result_of(6), :get_name, [], level) == [out_of_memory(7, 6)]
  expect ann.call(result_of(4), :rename, [result_of(6)], level) == [out_of_memory(8, 6)]
  expect is_text(ann.call(handle(2), :get_name, [], level), "To do")

  add_doing()
  expect ann.ask(:forget([]), level) is [:answer(_, _), :answer(_, _)]
  expect ann.call(result_of(4), :find_card, [text("Ship")], level) is [:answer(_, _)]
}

test "while memory is short, a call that would be queued behind a list fails, as does the list's" {
  var ann = with_wait()
  _ = ann.call(handle(2), :cards)
  expect ann.call(each_of(5), :move_to, [result_of(4)]).is_empty()
  expect ann.call(handle(3), :remove, [], :short) == [out_of_memory(7, 7)]
  add_doing()
  expect ann.ask(:forget([]), :short)[1..] == [out_of_memory(6, 6)]
}

test "while memory is short, a name isn't copied to the calls that are queued for it" {
  var ann = with_wait()
  _ = ann.call(result_of(4), :get_name)
  _ = ann.call(handle(2), :find_card, [result_of(5)])
  add_doing()
  expect ann.ask(:forget([]), :short)[1..] == [out_of_memory(5, 5), out_of_memory(6, 5)]
}

test "a caller may keep 100 more results, then gets failures, and is closed if memory is full" {
  var ann = with_card()
  for _ in 4..=500 { _ = ann.call(handle(1), :get_name) }
  level = each(Level.short, :full)
  for _ in 501..=600 {
    expect is_text(ann.call(handle(1), :get_name, [], level), "Launch")
  }

  expect ann.call(handle(1), :get_name, [], :short) == [out_of_memory(601, 601)]
  expect ann.call(handle(3), :move_to, [handle(2)], :short) is [:answer(_, _)]

  // Only forgetting the results that it was allowed makes up for them.
  _ = ann.ask(:forget([4, 5, 6, 601, 602].map(id => CallId(id))), :full)
  expect ann.call(handle(3), :remove, [], :full) fails :out_of_memory
  expect ann.call(handle(2), :find_card, [text("Ship")]) is [:answer(_, _)]
}

test "while memory is full, a caller that forgets as it goes can find and change things" {
  var ann = with_card()
  _ = ann.call(handle(3), :attach_checklist, [text("Steps")])
  _ = ann.call(handle(4), :add_item, [text("Tag")])
  for _ in 0..500 { _ = ann.call(handle(1), :get_name) }
  (target, method, args): (Operand, Method, List<Operand>) = each(
    (:root, :open_board, [text("Launch")]),
    (handle(3), :get_parent, []),
    (handle(3), :get_name, []),
    (handle(3), :move_to, [handle(2)]),
    (handle(3), :remove, []),
    (handle(5), :is_done, []),
    (handle(5), :set_done, [:literal(:flag(true))]),
  )
  for _ in 0..300 {
    expect ann.call(target, method, args, :full) is [:answer(_, _)]
    _ = ann.ask(:forget([ann.pipeline.last_id]), :full)
  }
}

test "while memory is full, a caller gets 100 more handles, and another for each that it releases" {
  var ann = with_card(), bo = Session.new()
  _ = bo.call(:root, :open_board, [text("Launch")])
  _ = bo.call(result_of(1), :find_column, [text("To do")])
  for number in 0..200 { _ = ann.call(handle(2), :add_card, [text("{number}")]) }
  for number in 0..100 { expect bo.finds_card(number, :full) }
  expect not bo.finds_card(100, :full)
  expect bo.ask(:release(HandleId(3), 1), :full) == [:released(HandleId(3), 0)]
  expect bo.finds_card(100, :full) and not bo.finds_card(101, :full)

  // A parent is refused as a find is, even though he has a handle for it.
  expect bo.call(handle(4), :get_parent, [], :full) is [:failure(_, failure)]
    and failure.cause is :out_of_memory
  expect bo.call(handle(4), :get_parent, [], :short) is [:answer(_, _)]
  expect bo.finds_card(101, :short)
}

test "while memory is full, releasing many handles together doesn't save up room for as many" {
  var ann = with_card(), bo = Session.new()
  _ = bo.call(:root, :open_board, [text("Launch")])
  _ = bo.call(result_of(1), :find_column, [text("To do")])
  for number in 0..500 { _ = ann.call(handle(2), :add_card, [text("{number}")]) }
  for number in 0..300 { expect bo.finds_card(number, :roomy) }
  expect is_text(bo.call(handle(2), :get_name, [], :full), "To do")
  for number in 3..303 { _ = bo.ask(:release(HandleId(number), 1), :full) }
  for number in 300..500 { expect bo.finds_card(number, :full) == (number < 400) }
}

fn Session.finds_card(edit self, number: Int, level: Level) -> Bool {
  replies = @call(handle(2), :find_card, [text("{number}")], level)
  @forget_all()
  id = Int(@pipeline.last_id)
  expect replies is [:answer(_, _)] or replies == [out_of_memory(id, id)]
  replies is [:answer(_, _)]
}
