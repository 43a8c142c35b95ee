import ./values { ObjectId, ObjectList }

fn card(number: Int) -> Outcome {
  :value(:object(Object { id: ObjectId(number), kind: :card }))
}

fn promise(id: Int) -> Input { :promised(CallId(id)) }

fn Pipeline.send(edit self, id: Int, target: Input, args: [Input] = []) {
  @submit(QueuedCall { id: CallId(id), method: :rename, target, args: copy args })
}

// Begins every call that may begin, and returns their ids.
fn Pipeline.begin_all(edit self) -> List<Int> {
  var ids = List<Int>()
  while @next() is some(turn) {
    :run(id, _, _, _, _) = turn else panic("a call was rejected")
    ids.push(Int(id))
  }

  ids
}

// Calls 1 and 2 have begun, and haven't ended.
fn with_two_running() -> Pipeline {
  var pipeline = Pipeline.new()
  pipeline.send(1, :settled(card(100)))
  pipeline.send(2, :settled(card(100)))
  expect pipeline.begin_all() == [1, 2]
  pipeline
}

test "a call is queued until all of its inputs exist, and other chains go on" {
  var pipeline = with_two_running()
  pipeline.send(3, promise(1), [promise(2)])
  pipeline.send(4, :settled(card(4)))
  expect pipeline.begin_all() == [4]
  pipeline.settle(CallId(1), card(1))
  expect pipeline.begin_all() == []
  pipeline.settle(CallId(2), :value(:text("Ship")))
  expect pipeline.next() is some(:run(_, _, _, args, _)) and args == [:text("Ship")]
}

test "a call waits behind an earlier one on its object, however each of them named it" {
  var pipeline = with_two_running()
  pipeline.send(3, promise(1), [promise(2)])
  pipeline.send(4, promise(1))
  pipeline.settle(CallId(1), card(1))
  pipeline.send(5, :settled(card(1)))
  expect pipeline.begin_all() == []
  pipeline.settle(CallId(2), card(2))
  expect pipeline.begin_all() == [3, 4, 5]
}

test "a failure reaches the calls that need it, and not those that are just queued behind them" {
  var pipeline = with_two_running()
  failure = Failure { origin: CallId(1), cause: :not_found(:card) }
  pipeline.send(3, :settled(card(3)), [promise(2), promise(1)])
  pipeline.send(4, :settled(card(3)))
  pipeline.send(5, promise(3))
  pipeline.settle(CallId(1), :failure(failure))
  expect pipeline.next() == :reject(CallId(3), failure)
  pipeline.settle(CallId(3), :failure(failure))
  expect pipeline.next() is some(:run(id, _, _, _, _)) and id == CallId(4)
  expect pipeline.next() == :reject(CallId(5), failure)
}

test "forgetting a result doesn't keep it from the calls that have named it" {
  var pipeline = with_two_running()
  pipeline.send(3, promise(1))
  pipeline.forget(CallId(1))
  pipeline.settle(CallId(1), card(1))
  expect pipeline.begin_all() == [3]
  expect not pipeline.results.has(CallId(1))
}

fn cards(numbers: [Int]) -> Outcome {
  objects = numbers.map(number => Object { id: ObjectId(number), kind: :card })
  :value(:list(ObjectList(CallId(1), objects)))
}

fn Pipeline.send_each(edit self, id: Int, target: Input, args: [Input] = []) {
  @submit(QueuedCall { id: CallId(id), method: :rename, target, args: copy args, is_each: true })
}

test "a call on a list is in the queue for each of its objects, and for no others" {
  var pipeline = with_two_running()
  pipeline.send(3, :settled(card(2)), [promise(2)])
  pipeline.send_each(4, :settled(cards([1, 2, 3])))
  pipeline.send_each(5, :settled(cards([4, 3])))
  pipeline.send(6, :settled(card(4)))
  pipeline.send_each(7, :settled(cards([5, 6])))
  pipeline.send_each(8, :settled(cards([])))
  pipeline.send(9, :settled(card(5)))
  expect pipeline.begin_all() == [7, 8, 9]
  pipeline.settle(CallId(2), card(2))
  expect pipeline.begin_all() == [3, 4, 5, 6]
}

test "a call on a list holds up later calls from the moment that the list is known" {
  var pipeline = with_two_running()
  pipeline.send_each(3, promise(1), [promise(2)])
  pipeline.send(4, :settled(card(1)))
  expect pipeline.begin_all() == [4]
  pipeline.settle(CallId(1), cards([1]))
  pipeline.send(5, :settled(card(1)))
  expect pipeline.begin_all() == []
  pipeline.settle(CallId(2), card(2))
  expect pipeline.begin_all() == [3, 5]
}

test "a call with each on an object, or without it on a list, is in the queue for nothing" {
  var pipeline = with_two_running()
  pipeline.send_each(3, :settled(card(1)), [promise(2)])
  pipeline.send(4, :settled(cards([1])), [promise(2)])
  pipeline.send_each(5, :settled(cards([1])))
  pipeline.send(6, :settled(card(1)))
  pipeline.send(7, :settled(card(1)), [promise(2)])
  pipeline.send_each(8, :settled(card(1)))
  pipeline.send(9, :settled(cards([1])))
  expect pipeline.begin_all() == [5, 6, 8, 9]
}

// Each step sends a call on some of four cards or on a promise, or else ends a call that has begun.
test "the call that goes next is the first that has failed or is behind no other" (
  steps: List<(u8, u8, u8)>,
) {
  var pipeline = with_two_running(), begun: List<CallId> = [CallId(1), CallId(2)]
  for at, (choice, which, bits) in steps {
    numbers: List<Int> = [0, 1, 2, 3].filter(number => (bits >> number) & 1 == 1)
    outcome = if bits >= 160 { card(bits % 4) } else { cards(numbers) }
    open = pipeline.unanswered.keys()
    input = if open.is_empty() {
      Input.settled(outcome)
    } else {
      :promised(open[which % open.size])
    }

    match choice % 4 {
      0 | 1 => {
        (target, args): (Input, List<Input>) = if choice % 4 == 0 {
          (input, [])
        } else {
          (:settled(outcome), [input])
        }

        pipeline.submit(QueuedCall {
          id: CallId(3 + at),
          method: none,
          target,
          args,
          is_each: choice >= 100,
        })
      }
      2 => {
        expected = pipeline.plain_next()
        id = pipeline.next().map(turn => match turn {
          :run(its, _, _, _, _) | :reject(its, _) => its
        })

        expect id == expected
        if id is some(its) { begun.push(its) }
      }
      else => if not begun.is_empty() {
        id = begun.remove(which % begun.size)
        failure = Failure { origin: id, cause: :removed }
        pipeline.settle(id, if bits % 7 == 6 { :failure(failure) } else { outcome })
      }
    }

    targets = pipeline.queued.map(call => call.plain_targets())
    for i, seen in pipeline.lookbacks {
      expect seen.ahead
        == targets[seen.start..i].count(earlier => earlier.any(object => targets[i].has(object)))
    }
  }
}

fn Pipeline.plain_next(self) -> CallId? {
  var taken = List<Object>()
  for call in @queued {
    inputs = [call.target] + call.args
    if inputs.any(input => input is :settled(:failure(_))) { return call.id }
    is_free = not call.plain_targets().any(object => taken.has(object))
    if is_free and inputs.all(input => input is :settled(_)) { return call.id }
    taken.append(call.plain_targets())
  }

  none
}

fn QueuedCall.plain_targets(self) -> List<Object> {
  match @target {
    :settled(:value(:object(object))) if not @is_each => [object]
    :settled(:value(:list(list))) if @is_each => list.objects.value
    else => []
  }
}
