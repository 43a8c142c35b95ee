import ./values { ObjectId }

fn card(number: Int) -> Outcome {
  :value(:object(Object { id: ObjectId(number), kind: :card }))
}

fn promise(id: Int) -> Input { :promised(CallId(id)) }

fn Pipeline.send(edit self, id: Int, target: Input, args: [Input] = []) {
  @submit(Call { id: CallId(id), method: :rename, target, args: copy args })
}

// Begins every call that may begin, and returns their ids.
fn Pipeline.begin_all(edit self) -> List<Int> {
  var ids = List<Int>()
  while @next() is some(turn) {
    :run(id, _, _, _, _) = turn else panic("a call was rejected")
    ids.push(Int(id))
  }

  ids
}

// Calls 1 and 2 have begun, and haven't ended.
fn with_two_running() -> Pipeline {
  var pipeline = Pipeline.new()
  pipeline.send(1, :settled(card(100)))
  pipeline.send(2, :settled(card(100)))
  expect pipeline.begin_all() == [1, 2]
  pipeline
}

test "a call is held until all of its inputs exist, and other chains go on" {
  var pipeline = with_two_running()
  pipeline.send(3, promise(1), [promise(2)])
  pipeline.send(4, :settled(card(4)))
  expect pipeline.begin_all() == [4]
  pipeline.settle(CallId(1), card(1))
  expect pipeline.begin_all() == []
  pipeline.settle(CallId(2), :value(:text("Ship")))
  expect pipeline.next() is some(:run(_, _, _, args, _)) and args == [:text("Ship")]
}

test "a call waits behind an earlier one on its object, however each of them named it" {
  var pipeline = with_two_running()
  pipeline.send(3, promise(1), [promise(2)])
  pipeline.send(4, promise(1))
  pipeline.settle(CallId(1), card(1))
  pipeline.send(5, :settled(card(1)))
  expect pipeline.begin_all() == []
  pipeline.settle(CallId(2), card(2))
  expect pipeline.begin_all() == [3, 4, 5]
}

test "a failure reaches the calls that need it, and not those that are just behind them in line" {
  var pipeline = with_two_running()
  failure = Failure { origin: CallId(1), cause: :not_found(:card) }
  pipeline.send(3, :settled(card(3)), [promise(2), promise(1)])
  pipeline.send(4, :settled(card(3)))
  pipeline.send(5, promise(3))
  pipeline.settle(CallId(1), :failure(failure))
  expect pipeline.next() == :reject(CallId(3), failure)
  pipeline.settle(CallId(3), :failure(failure))
  expect pipeline.next() is some(:run(id, _, _, _, _)) and id == CallId(4)
  expect pipeline.next() == :reject(CallId(5), failure)
}

test "forgetting a result doesn't keep it from the calls that have named it" {
  var pipeline = with_two_running()
  pipeline.send(3, promise(1))
  pipeline.forget(CallId(1))
  pipeline.settle(CallId(1), card(1))
  expect pipeline.begin_all() == [3]
  expect not pipeline.results.has(CallId(1))
}
