// A slow, plain model of the server, written from SPEC.md and README.md. It calls nothing of the
// real code's. It remembers every call and object forever, and works everything out afresh.

// An object is its position in `things`, and the root is 0.
pub data Thing { kind: Text, name: Text, is_done: Bool = false, children: List<Int> = [] }

pub type Datum = text(Text) | number(Int) | flag(Bool) | thing(Int) | list(List<Datum>)
pub type Ending = ok(Datum) | failed(code: Text, origin: Int)

// A call is its position in `calls`, plus one.
pub type Source = given(Datum) | call(Int) | missing(code: Text)

pub type Stage = sent | waiting(parent: Int, name: Text, until: Int) | ended(Ending)

pub data Sent {
  method: Text,
  sources: List<Source>,  // The first is the target.
  is_each: Bool,
  stage: Stage = :sent,
  names: List<Text> = [],  // what the objects in its answer were called, as it ended
  is_kept: Bool = true,
}

pub data Caller {
  calls: List<Sent> = [],
  references: Map<Int, Int> = Map(),
  held: List<Int> = [],  // what it could name after its last run, and what it's been given since
}

pub data Model {
  things: List<Thing> = [Thing { kind: "root", name: "" }],
  callers: List<Caller> = [Caller {}, Caller {}],
  now_ms: Int = 0,
}

pub data Level { kind: Text, child: Text, add: Text, find: Text, list: Text, wait: Text = "" }

pub const levels: List<Level> = [
  Level {
    kind: "root",
    child: "board",
    add: "create_board",
    find: "open_board",
    list: "boards",
    wait: "wait_for_board",
  },
  Level {
    kind: "board",
    child: "column",
    add: "add_column",
    find: "find_column",
    list: "columns",
    wait: "wait_for_column",
  },
  Level {
    kind: "column",
    child: "card",
    add: "add_card",
    find: "find_card",
    list: "cards",
    wait: "wait_for_card",
  },
  Level {
    kind: "card",
    child: "checklist",
    add: "attach_checklist",
    find: "find_checklist",
    list: "checklists",
  },
  Level { kind: "checklist", child: "item", add: "add_item", find: "find_item", list: "items" },
]

pub fn indexes(size: Size) -> List<Int> { List.filled_by(size, at => at) }

fn Datum.all_things(self) -> List<Int> {
  match self {
    :thing(thing) => [thing]
    :list(entries) => entries.flat_map(entry => entry.all_things())
    else => []
  }
}

fn Datum.has_only_things(self) -> Bool {
  self is :thing(_) or (self is :list(entries) and entries.all(entry => entry.has_only_things()))
}

// Runs one caller's calls as far as they can go, and lets go of what it can no longer name.
pub fn Model.run(edit self, who: Int) {
  for at, sent in copy @callers[who].calls {
    if sent.stage is :waiting(_, _, until) and until <= @now_ms {
      @end(who, at, :failed("timed_out", at + 1))
    }
  }

  while indexes(@callers[who].calls.size).any(at => @try_call(who, at)) {}
  @callers[who].held = @callers[who].nameable()
}

fn Caller.inputs(self, at: Int) -> List<Ending?> {
  @calls[at].sources.map(source => match source {
    :given(datum) => some(Ending.ok(datum))
    :missing(code) => some(Ending.failed(code, at + 1))
    :call(id) => if @calls[id - 1].stage is :ended(ending) { some(ending) } else { none }
  })
}

// The objects that a call is known to be on.
fn Caller.targets(self, at: Int) -> List<Int> {
  some(:ok(datum)) = @inputs(at)[0] else return []
  if @calls[at].is_each == (datum is :list(_)) { datum.all_things() } else { [] }
}

fn Model.try_call(edit self, who: Int, at: Int) -> Bool {
  if @callers[who].calls[at].stage is not :sent { return false }
  caller = copy @callers[who]
  inputs = caller.inputs(at)
  for input in inputs {
    if input is some(:failed(code, origin)) {
      @end(who, at, :failed(code, origin))
      return true
    }
  }

  var data = List<Datum>()
  for input in inputs {
    some(:ok(datum)) = input else return false
    data.push(datum)
  }

  for earlier in 0..at {
    is_queued = caller.calls[earlier].stage is :sent
    if is_queued and caller.targets(earlier).any(thing => caller.targets(at).has(thing)) {
      return false
    }
  }

  Sent { method, is_each, .. } = caller.calls[at]
  match if is_each { @apply_to_each(method, data, at + 1) } else { @apply(method, data, at + 1) } {
    :ended(ending) => @end(who, at, ending)
    stage => @callers[who].calls[at].stage = stage
  }

  @end_satisfied_waits()
  true
}

fn Model.end(edit self, who: Int, at: Int, ending: Ending) {
  @callers[who].calls[at].stage = :ended(ending)
  :ok(datum) = ending else return
  for thing in datum.all_things() {
    @callers[who].references.increment(thing)
    @callers[who].held.push(thing)
    @callers[who].calls[at].names.push(@things[thing].name)
  }
}

pub fn Caller.has_nothing(self) -> Bool {
  @references.all((_, count) => count == 0)
    and @calls.all(sent => sent.stage is :ended(_) and not sent.is_kept)
}

fn Model.end_satisfied_waits(edit self) {
  for who, caller in copy @callers {
    for at, sent in caller.calls {
      if sent.stage is :waiting(parent, name, until)
          and @now_ms < until
          and @child(parent, name) is some(child) {
        @end(who, at, :ok(:thing(child)))
      }
    }
  }
}

fn Model.child(self, parent: Int, name: Str) -> Int? {
  @things[parent].children.first_where(child => @things[child].name == name)
}

fn Model.take_out(edit self, thing: Int) {
  for edit other in @things { other.children.retain(child => child != thing) }
}

fn failed(code: Str, id: Int) -> Stage { :ended(:failed(code, id)) }

fn ok(datum: Datum) -> Stage { :ended(:ok(datum)) }

fn Model.apply_to_each(edit self, method: Str, data: [Datum], id: Int) -> Stage {
  if data[0] is not :list(_) or not data[0].has_only_things() { return failed("wrong_type", id) }
  before = copy self
  var entries = List<Datum>()
  for thing in data[0].all_things() {
    if method.starts_with("wait_for_") { return failed("no_such_method", id) }
    stage = @apply(method, [Datum.thing(thing)] + data[1..], id)
    :ended(:ok(entry)) = stage else {
      self = before
      return stage
    }

    entries.push(entry)
    @end_satisfied_waits()
  }

  ok(:list(entries))
}

fn Model.apply(edit self, method: Str, data: [Datum], id: Int) -> Stage {
  :thing(target) = data[0] else return failed("wrong_type", id)
  Thing { kind, name: old_name, is_done, children } = copy @things[target]
  args = data[1..]
  if levels.first_where(level => level.kind == kind) is some(level) {
    if method == level.list {
      if not args.is_empty() { return failed("wrong_type", id) }
      return ok(:list(children.map(child => Datum.thing(child))))
    }

    if method == level.wait {
      [:text(name), :number(ms)] = args else return failed("wrong_type", id)
      return :waiting(target, name, @now_ms + ms)
    }

    if method == level.add or method == level.find {
      [:text(name)] = args else return failed("wrong_type", id)
      found = @child(target, name)
      if method == level.find { return ok(:thing(found else return failed("not_found", id))) }
      if found is not none and (kind == "root" or kind == "board") {
        return failed("name_taken", id)
      }

      @things[target].children.push(@things.size)
      @things.push(Thing { kind: level.child, name })
      return ok(:thing(@things.size - 1))
    }
  }

  if kind == "root" { return failed("no_such_method", id) }
  match (kind[..], method, args) {
    ("board", "get_parent", _) => return failed("no_such_method", id)
    (_, "get_parent", []) => {
      parent = @reached().first_where(other => @things[other].children.has(target))
      return ok(:thing(parent else return failed("removed", id)))
    }
    (_, "get_name", []) => return ok(:text(old_name))
    ("item", "is_done", []) => return ok(:flag(is_done))
    ("item", "set_done", [:flag(flag)]) => @things[target].is_done = flag
    (_, "remove", []) => @take_out(target)
    (_, "rename", [:text(name)]) => {
      parent = @things.find_where(other => other.children.has(target))
      is_taken = parent is some(at) and @child(at, name) is some(other) and other != target
      if is_taken and (kind == "board" or kind == "column") { return failed("name_taken", id) }
      @things[target].name = name
    }
    ("card", "move_to", [:thing(column)]) if @things[column].kind == "column" => {
      is_on_a_board = @things[0].children.any(board => @things[board].children.has(column))
      if not is_on_a_board { return failed("removed", id) }
      @take_out(target)
      @things[column].children.push(target)
    }
    (_, "get_name" | "get_parent" | "remove" | "rename", _) => return failed("wrong_type", id)
    ("item", "is_done" | "set_done", _) | ("card", "move_to", _) => return failed("wrong_type", id)
    else => return failed("no_such_method", id)
  }

  ok(:thing(target))
}

// The objects that its handles, its results and its unanswered calls name.
fn Caller.nameable(self) -> List<Int> {
  var things = List<Int>()
  for thing, count in @references {
    if count > 0 { things.push(thing) }
  }

  for at, sent in @calls {
    named = match sent.stage {
      :ended(ending) => if sent.is_kept { List.filled(1, some(ending)) } else { [] }
      else => @inputs(at)
    }

    for ending in named {
      if ending is some(:ok(datum)) { things.append(datum.all_things()) }
    }
  }

  things
}

// The root, what callers hold, and all that's in those.
fn Model.reached(self) -> List<Int> {
  var reached: List<Int> = [0]
  for caller in @callers {
    for thing in caller.held { reached.push_unique(thing) }
  }

  var next = 0
  while next < reached.size {
    for child in @things[reached[next]].children { reached.push_unique(child) }
    next += 1
  }

  reached
}

// Empties the objects that nobody can reach, and counts the rest, apart from the root.
pub fn Model.collect(edit self) -> Int {
  reached = @reached()
  for at, edit thing in @things {
    if not reached.has(at) { thing.children.clear() }
  }

  reached.size - 1
}
