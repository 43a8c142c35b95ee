// Two clients send random requests, both to real sessions and to the model.
import json
import random
import shared_state
import sim
import tasks
import ./model { Caller, Datum, indexes, levels, Model, Source }
import ./session { Session }
import ./state { Shared }
import ./upkeep
import ./wire

with Shared = state.new()

unique type Client {
  session: Session,
  handles: Map<Int, Int> = Map(),  // what each handle stood for, even once it's been released
  live: Map<Int, Int> = Map(),     // the handle of each object that it has references to
  guesses: List<Text> = [],        // the kind of result that each call is likely to have
  answered: Set<Int> = Set(),
  errors: Map<Int, Text> = Map(),  // the error of each call that failed, as it was sent
}

fn new_client() -> Client { Client { session: Session.new() } }

unique type Trial { rng: random.Rng, model: Model = Model {}, clients: List<Client> }

// An operand, as it's sent and as the model sees it.
data Choice { json: Text, source: Source, is_each: Bool = false }

fn literal(json: Str, datum: Datum) -> Choice { Choice { json, source: :given(datum) } }

// Returns none if the handle has been released.
fn Trial.live_thing(self, who: Int, handle: Int) -> Int? {
  thing = try @clients[who].handles.get(handle)
  if @clients[who].live.get(thing) == handle { thing } else { none }
}

// Usually picks a recent result or a handle of the right kind, and now and then anything at all.
fn Trial.choose(edit self, who: Int, kind: Str) -> Choice? {
  if kind == "root" { return literal(`"root"`, :thing(0)) }
  is_wild = @rng.below(12) == 0
  client = @clients[who]
  if @rng.below(3) == 0 {
    handles = client.handles.keys()
      .filter(handle => is_wild or @model.things[client.handles[handle]].kind == kind)
    handle = try @rng.choice(handles)
    source: Source = if @live_thing(who, handle) is some(thing) {
      :given(:thing(thing))
    } else {
      :missing("no_such_handle")
    }

    return Choice { json: json.object().put("handle", handle).finish(), source }
  }

  @choose_result(who, "result", kind, is_wild)
}

// `word` is "result" or "each".
fn Trial.choose_result(edit self, who: Int, word: Str, kind: Str, is_wild: Bool) -> Choice? {
  client = @clients[who]
  calls = @model.callers[who].calls
  is_worth_naming = indexes(calls.size).filter(
    at => is_wild or (client.guesses[at] == kind and calls[at].stage is not :ended(:failed(_, _)))
  )
  at = try @rng.choice(is_worth_naming.last_items(4))
  source: Source = if calls[at].is_kept { :call(at + 1) } else { :missing("no_such_result") }
  Choice { json: json.object().put(word, at + 1).finish(), source, is_each: word == "each" }
}

fn Trial.choose_name(edit self, who: Int) -> Choice {
  if @rng.below(3) == 0 and @choose(who, "text") is some(choice) { return choice }
  name = ["a", "b", "c"][@rng.below(3)]
  literal(json.quote(name), :text(name))
}

// Returns a line to send, once it has told the model, or none if the choice led nowhere.
fn Trial.make_call(edit self, who: Int) -> Text? {
  level = levels[@rng.below(levels.size)]
  ms = 500 + 1000 * @rng.below(4)
  name = @choose_name(who)
  (kind, method, args, guess): (Text, Text, List<Choice>, Text) = match @rng.below(26) {
    0..=3 => (level.kind, level.add, [name], level.child)
    4 | 5 => (level.kind, level.find, [name], level.child)
    6 | 7 if level.wait != "" =>
      (level.kind, level.wait, [name, literal("{ms}", :number(ms))], level.child)
    8 | 20..=22 => (level.kind, level.list, [], "list of {level.child}")
    9 | 10 => (level.child, "rename", [name], level.child)
    11 | 15 | 16 => (level.child, "remove", [], level.child)
    12 | 17 | 18 => ("card", "move_to", [try @choose(who, "column")], "card")
    13 => ("item", "set_done", [@choose(who, "flag") else literal("true", :flag(true))], "item")
    14 => ("item", "is_done", [], "flag")
    23..=25 => (level.child, "get_parent", [], level.kind)
    else => (level.child, "get_name", [], "text")
  }

  if @rng.below(2) == 0
      and @choose_result(who, "each", "list of {kind}", @rng.below(12) == 0) is some(list) {
    return @record_call(who, list, method, args, "list of {guess.trim_prefix("list of ")}")
  }

  @record_call(who, try @choose(who, kind), method, args, guess)
}

fn Trial.record_call(
  edit self,
  who: Int,
  target: Choice,
  method: Str,
  args: [Choice],
  guess: Str,
) -> Text {
  edit calls = @model.callers[who].calls
  sources = [target.source] + args.map(arg => arg.source)
  calls.push(model.Sent { method, sources, is_each: target.is_each })
  @clients[who].guesses.push(guess)
  message = json.object().put("id", calls.size).raw("on", target.json).text("method", method)
  message.raw_list("args", args.map(arg => arg.json)).finish()
}

// Goes from the root down to an item. Single calls at random seldom get as far as a card.
fn Trial.send_chain(edit self, who: Int) {
  var target = literal(`"root"`, :thing(0))
  for level in levels {
    name = ["a", "b", "c"][@rng.below(3)]
    args = [literal(json.quote(name), :text(name))]
    for method in [level.add, level.find] { @call(who, target, method, args, level.child) }
    target = @last_result(who, "result")
  }
}

// Lists all that's on the boards. Single calls at random seldom make a list of several objects.
fn Trial.send_lists(edit self, who: Int) {
  var target = literal(`"root"`, :thing(0))
  for level in levels {
    @call(who, target, level.list, [], "list of {level.child}")
    target = @last_result(who, "each")
  }
}

// Lists some children and goes back up. Single calls at random seldom make a list with repeats.
fn Trial.send_parents(edit self, who: Int) {
  level = levels[1 + @rng.below(levels.size - 1)]
  parent = @choose(who, level.kind) else return
  @call(who, parent, level.list, [], "list of {level.child}")
  @call(who, @last_result(who, "each"), "get_parent", [], "list of {level.kind}")
  parents = @last_result(who, "each")
  method = if @rng.below(2) == 0 { level.find } else { level.add }
  name = @choose_name(who)
  @call(who, parents, method, [name], "list of {level.child}")
}

// Renames objects, alone and through lists, once a board has come. Single calls at random seldom
// have to queue for an object of a list.
fn Trial.send_queued_renames(edit self, who: Int) {
  name = ["c", "d"][@rng.below(2)]
  args = [literal(json.quote(name), :text(name)), literal("1500", :number(1500))]
  @call(who, literal(`"root"`, :thing(0)), "wait_for_board", args, "board")
  @call(who, @last_result(who, "result"), "get_name", [], "text")
  late_name = @last_result(who, "result")
  level = levels[@rng.below(3)]
  for _ in 0..4 {
    if @choose(who, level.kind) is some(parent) {
      @call(who, parent, level.list, [], "list of {level.child}")
    }

    target = if @rng.below(2) == 0 {
      @choose(who, level.child)
    } else {
      @choose_result(who, "each", "list of {level.child}", false)
    }

    new_name = if @rng.below(2) == 0 { late_name } else { @choose_name(who) }
    if target is some(chosen) { @call(who, chosen, "rename", [new_name], "unknown") }
  }
}

fn Trial.call(edit self, who: Int, target: Choice, method: Str, args: [Choice], guess: Str) {
  expect @send(who, @record_call(who, target, method, args, guess)) is none
  @compare_both(who)
}

fn Trial.last_result(self, who: Int, word: Str) -> Choice {
  id = @model.callers[who].calls.size
  Choice { json: json.object().put(word, id).finish(), source: :call(id), is_each: word == "each" }
}

fn Trial.send(edit self, who: Int, line: Str) -> Text? {
  wire.encode(try @clients[who].session.receive(wire.parse(line), :roomy))
}

// Asks to release `extra` more references than the client has, or fewer if that's negative.
fn Trial.release(edit self, who: Int, handle: Int, extra: Int) {
  thing = @clients[who].handles[handle]
  held = if @live_thing(who, handle) is none { 0 } else { @model.callers[who].references[thing] }
  count = max(1, held + extra)
  reply = @send(who, json.object().put("release", handle).put("count", count).finish())
  (word, left) = if count <= held { ("released", held - count) } else { ("not_released", held) }
  expect reply == json.object().put(word, handle).put("left", left).finish() + "\n"
  @model.callers[who].references[thing] -= held - left
  if count == held { @clients[who].live.swap_remove(thing) }
}

fn Trial.forget(edit self, who: Int, one_in: u8) {
  ids = indexes(@model.callers[who].calls.size)
    .map(at => at + 1)
    .filter(_ => @rng.below(one_in) == 0)
  for id in ids { @model.callers[who].calls[id - 1].is_kept = false }
  expect @send(who, json.object().ints("forget", ids).finish()) is none
}

// The client has exactly the answers that the model gives it, each of them once.
fn Trial.compare(edit self, who: Int) {
  @model.run(who)
  while @clients[who].session.next_reply(:roomy) is some(reply) {
    message = json.parse(wire.encode(reply))
    id = message.at("id").int()
    expect @clients[who].answered.add(id)
    model.Sent { stage, names, .. } = copy @model.callers[who].calls[id - 1]
    :ended(ending) = stage else panic("{id} ended too soon")
    match ending {
      :failed(code, origin) => {
        error = message.at("error")
        expect error.at("code").text() == code
        expect error.at("origin").int() == origin
        @clients[who].errors[id] = error.json()
        expect @clients[who].errors.get(origin) == error.json()
      }
      :ok(datum) => {
        var names_left = names.reversed()
        @compare_value(who, message.at("ok"), datum, edit names_left)
      }
    }
  }

  expect @clients[who].answered.size
    == @model.callers[who].calls.count(sent => sent.stage is :ended(_))
  expect @clients[who].session.is_empty() == @model.callers[who].has_nothing()
  @clients[who].session.sweep()
}

// `names` has the names of the objects that are still to come, with the next one last.
fn Trial.compare_value(
  edit self,
  who: Int,
  value: json.Node,
  datum: Datum,
  edit names: List<Text>,
) {
  match datum {
    :text(text) => expect value.text() == text
    :flag(flag) => expect value.bool() == flag
    :number(_) => panic("no method returns a number")
    :thing(thing) => @compare_object(who, value, thing, names.pop() else panic("it has a name"))
    :list(entries) => {
      expect value.json().starts_with("[") and value.items().count() == entries.size
      for at, entry in entries { @compare_value(who, value.item(at), entry, edit names) }
    }
  }
}

fn Trial.compare_object(edit self, who: Int, value: json.Node, thing: Int, name: Str) {
  expect value.at("type").text() == @model.things[thing].kind
  expect value.at("name").text() == name

  // An object has one handle at a time, and one that's been released never comes back.
  handle = value.at("handle").int()
  edit client = @clients[who]
  if client.live.get(thing) is some(its) {
    expect handle == its
  } else {
    expect not client.handles.has(handle)
    client.handles[handle] = thing
    client.live[thing] = handle
  }
}

fn Trial.compare_both(edit self, first: Int) {
  // One client's calls can end the other's waits, and so on, back and forth.
  @compare(first)
  @compare(1 - first)
  while @clients.find_where(client => client.session.has_arrival()) is some(woken) {
    @compare(woken)
  }

  upkeep.free_garbage()
  expect shared_state.read(Shared, state => state.object_count()) == @model.collect()
}

test "sessions agree with the model" (seed: u64) {
  sim.set_max_delay(0ms)
  var trial = Trial { rng: random.new(seed), clients: List.filled_by(2, _ => new_client()) }
  for _ in 0..400 {
    who = trial.rng.below(2)
    match trial.rng.below(100) {
      0 => {
        trial.clients[who] = new_client()
        trial.model.callers[who] = Caller {}
      }
      1..=3 => {
        _ = tasks.sleep(1s)
        trial.model.now_ms += 1000
      }
      4..=5 => trial.forget(who, one_in: 3)
      6..=7 => {
        // After this, only its unanswered calls keep anything alive.
        trial.forget(who, one_in: 1)
        for handle in trial.clients[who].handles.keys() { trial.release(who, handle, 0) }
      }
      8..=15 => if trial.rng.choice(trial.clients[who].handles.keys()) is some(handle) {
        trial.release(who, handle, 1 - trial.rng.below(4))
      }
      16..=17 => trial.send_chain(who)
      18 => trial.send_lists(who)
      19..=20 => trial.send_queued_renames(who)
      21 => trial.send_parents(who)
      else => if trial.make_call(who) is some(line) { expect trial.send(who, line) is none }
    }

    trial.compare_both(who)
  }
}
