import sim
import ./memory { Level }
import ./values { ObjectList, root }

with Shared = state.new()

fn Runner.make(edit self, id: Int, method: Method, target: Value, name: Str) -> Value {
  some(:answer(:object(named))) = @run(CallId(id), method, target, [:text(name)], Room {})
    else panic("the call returns an object")
  :object(named.object)
}

test "at 100,000 handles, only the calls that add, find, wait, list or get a parent are refused" {
  var ann = Runner.new()
  board = ann.make(1, :create_board, :object(root), "Launch")
  column = ann.make(2, :add_column, board, "To do")
  card = ann.make(3, :add_card, column, "Ship")
  item = ann.make(5, :add_item, ann.make(4, :attach_checklist, card, "Steps"), "Tag")
  calls: List<(Method, Value, List<Value>, Bool)> = [
    (:add_card, column, [:text("Plan")], true),
    (:find_card, column, [:text("Ship")], true),
    (:wait_for_card, column, [:text("Ship"), :number(0)], true),
    (:cards, column, [], true),
    (:get_parent, card, [], true),
    (:get_name, card, [], false),
    (:rename, card, [:text("Plan")], false),
    (:move_to, card, [column], false),
    (:remove, card, [], false),
    (:is_done, item, [], false),
    (:set_done, item, [:flag(true)], false),
  ]
  (method, target, args, is_refused) = calls[each(0..calls.size)]
  handle_count = each(99_999, 100_000)
  ending = ann.run(CallId(6), method, target, args, Room { handle_count })
  if is_refused and handle_count == 100_000 {
    expect ending == :failure(Failure { origin: CallId(6), cause: :over_limit(:handles) })
  } else {
    expect ending is some(:answer(_))
  }
}

test "a call with each is refused when a list would be, whatever its method and however few objects" {
  var ann = Runner.new()
  column = ann.make(2, :add_column, ann.make(1, :create_board, :object(root), "Launch"), "To do")
  :object(card) = ann.make(3, :add_card, column, "Ship") else panic("it's an object")
  objects = List.filled(each(0, 1), card)
  list: Value = :list(ObjectList(CallId(4), objects))
  method = each(Method.get_name, :remove, :checklists)
  room = Room { level: each(Level.all), handle_count: each(99_999, 100_000) }
  ending = ann.run(CallId(5), method, list, [], room, is_each: true)
  if room.level is not :roomy {
    expect ending == :failure(Failure { origin: CallId(5), cause: :out_of_memory })
  } else if room.handle_count == 100_000 {
    expect ending == :failure(Failure { origin: CallId(5), cause: :over_limit(:handles) })
  } else {
    expect ending is some(:answer(:each(entries))) and entries.size == objects.size
  }

  // Types are judged first.
  if not objects.is_empty() {
    expect ann.run(CallId(6), method, list, [:other], room, is_each: true)
      == :failure(Failure { origin: CallId(6), cause: :wrong_arguments("()") })
  }
}

test "a call with each runs on an object as often as its list has it" {
  var ann = Runner.new()
  board = ann.make(1, :create_board, :object(root), "Launch")
  :object(to_do) = ann.make(2, :add_column, board, "To do") else panic("it's an object")
  :object(done) = ann.make(3, :add_column, board, "Done") else panic("it's an object")
  list: Value = :list(ObjectList(CallId(4), [to_do, done, to_do]))
  _ = ann.run(CallId(5), :add_card, list, [:text("Ship")], Room {}, is_each: true)
  expect ann.run(CallId(6), :cards, list, [], Room {}, is_each: true)
      is some(:answer(:each([:list(first), :list([_]), :list(last)])))
    and first.size == 2
    and first == last
}

test "a wait that found its object in time succeeds, even if its connection was busy until later" {
  sim.set_max_delay(0ms)
  var ann = Runner.new(), bo = Runner.new()
  args: List<Value> = [:text("Launch"), :number(1000)]
  expect ann.run(CallId(1), :wait_for_board, :object(root), args, Room {}) is none
  _ = tasks.sleep(999ms)
  expect ann.end_a_wait() is none
  _ = bo.make(1, :create_board, :object(root), "Launch")
  _ = tasks.sleep(1m)
  expect ann.end_a_wait() is some((_, :answer(:object(named)))) and named.name == "Launch"
  expect ann.end_a_wait() is none
}

test "a wait succeeds exactly if its object comes in time, whenever its connection looks" {
  sim.set_max_delay(0ms)
  var ann = Runner.new(), bo = Runner.new()
  board = ann.make(1, :create_board, :object(root), "Launch")
  done = ann.make(2, :add_column, board, "Done")
  draft = ann.make(3, :add_card, done, "Draft")
  card = ann.make(5, :add_card, ann.make(4, :add_column, board, "To do"), "Ship")
  its_done = bo.make(2, :find_column, bo.make(1, :open_board, :object(root), "Launch"), "Done")

  // Bo has two waits for the same card, and one of them may be over when the other isn't.
  timeouts = [each(1, 1000, 2000), 1500]
  for at, ms in timeouts {
    expect bo.run(CallId(3 + at), :wait_for_card, its_done, [:text("Ship"), :number(ms)], Room {})
      is none
  }

  comes_at = each(0, 999, 1000, 1001, 1500, 60_000)
  _ = tasks.sleep(Duration.from_ms(comes_at))
  (method, target, arg): (Method, Value, Value) =
    each((:add_card, done, :text("Ship")), (:rename, draft, :text("Ship")), (:move_to, card, done))
  expect ann.run(CallId(6), method, target, [arg], Room {}) is some(:answer(_))
  _ = tasks.sleep(each(0s, 1m))

  for _ in timeouts {
    (id, ending) = bo.end_a_wait() else panic("both waits are over")
    expect (ending is :answer(_)) == (comes_at < timeouts[Int(id) - 3])
  }

  expect bo.waits.is_empty() and not bo.has_arrival()
}
