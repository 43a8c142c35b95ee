// The methods of each kind of object, and the check of a call's types.
import ./boards { Name }
import ./values { Cause, Kind, Object, ObjectId, Value }

pub const max_timeout = 1h

// A Kind here is that of the child which the method adds or looks for.
pub type Action =
  | add(Kind)
  | find(Kind)
  | wait(Kind)
  | list
  | parent
  | read_name
  | rename
  | move
  | remove
  | read_done
  | set_done

const below_root: [Kind] = [:board, :column, :card, :checklist, :item]
const inside_board: [Kind] = [:column, :card, :checklist, :item]

// A method's receivers are the kinds of object that have it.
pub table Method   | receivers: [Kind] | action: Action {
  create_board     | [:root]           | :add(:board)
  open_board       | [:root]           | :find(:board)
  wait_for_board   | [:root]           | :wait(:board)
  boards           | [:root]           | :list
  add_column       | [:board]          | :add(:column)
  find_column      | [:board]          | :find(:column)
  wait_for_column  | [:board]          | :wait(:column)
  columns          | [:board]          | :list
  add_card         | [:column]         | :add(:card)
  find_card        | [:column]         | :find(:card)
  wait_for_card    | [:column]         | :wait(:card)
  cards            | [:column]         | :list
  attach_checklist | [:card]           | :add(:checklist)
  find_checklist   | [:card]           | :find(:checklist)
  checklists       | [:card]           | :list
  move_to          | [:card]           | :move
  add_item         | [:checklist]      | :add(:item)
  find_item        | [:checklist]      | :find(:item)
  items            | [:checklist]      | :list
  is_done          | [:item]           | :read_done
  set_done         | [:item]           | :set_done
  get_parent       | inside_board      | :parent
  get_name         | below_root        | :read_name
  rename           | below_root        | :rename
  remove           | below_root        | :remove
}

// A call whose types have been checked.
pub type Command =
  | add(parent: ObjectId, kind: Kind, name: Name)
  | find(parent: ObjectId, kind: Kind, name: Name)
  | wait(parent: ObjectId, kind: Kind, name: Name, timeout: Duration)
  | list(parent: ObjectId)
  | parent(child: ObjectId)
  | read_name(ObjectId)
  | rename(ObjectId, Name)
  | move(card: ObjectId, column: ObjectId)
  | remove(ObjectId)
  | read_done(ObjectId)
  | set_done(ObjectId, Bool)

pub fn check_call(method: Method?, target: Value, args: [Value]) -> Command fails Cause {
  claim if succeeds {
    target is :object(object)
      and method is some(known)
      and known.belongs_to(object.kind)
      and is_well_typed(result, known.action, object.id, args)
  }

  // No other call is refused.
  claim if target is :object(object) and method is some(known) and known.belongs_to(object.kind) {
    succeeds == accepts(known.action, args)
  }

  // Whatever else is wrong, a card never ends up inside anything but a column.
  claim if succeeds and result is :move(_, _) {
    target is :object(card) and card.kind is :card and args[0] is :object(to) and to.kind is :column
  }

  :object(Object { id, kind }) = target else fail :not_an_object
  known = method else fail :no_such_method(kind)
  if not known.belongs_to(kind) { fail :no_such_method(kind) }
  match (known.action, args) {
    (:add(child), [:text(name)]) => :add(id, child, check_name(name))
    (:find(child), [:text(name)]) => :find(id, child, check_name(name))
    (:wait(child), [:text(name), :number(ms)]) =>
      :wait(id, child, check_name(name), check_timeout(ms))
    (:list, []) => :list(id)
    (:parent, []) => :parent(id)
    (:read_name, []) => :read_name(id)
    (:rename, [:text(name)]) => :rename(id, check_name(name))
    (:move, [:object(column)]) if column.kind is :column => :move(id, column.id)
    (:remove, []) => :remove(id)
    (:read_done, []) => :read_done(id)
    (:set_done, [:flag(is_done)]) => :set_done(id, is_done)
    else => fail :wrong_arguments(signature(known.action))
  }
}

// Checks a call with `each` for one of its objects.
pub fn check_one_of_each(method: Method?, object: Object, args: [Value]) -> Command fails Cause {
  claim if succeeds {
    result is not :wait(_, _, _, _)
      and check_call(method, :object(object), args) returns checked
      and result == checked
  }

  // Only the waits are refused here that wouldn't be on their own.
  claim if method is some(known) and known.belongs_to(object.kind) {
    succeeds == (accepts(known.action, args) and known.action is not :wait(_))
  }

  if method is some(known) and known.action is :wait(_) { fail :wait_on_each }
  check_call(method, :object(object), args)
}

// The command does what the action says, to this object, with exactly these arguments.
spec fn is_well_typed(command: Command, action: Action, on: ObjectId, args: [Value]) -> Bool {
  match command {
    :add(id, kind, name) => id == on and action == :add(kind) and args == [:text(name)]
    :find(id, kind, name) => id == on and action == :find(kind) and args == [:text(name)]
    :wait(id, kind, name, timeout) =>
      id == on and action == :wait(kind) and args == [:text(name), :number(timeout.ms())]
    :list(id) => id == on and action is :list and args.is_empty()
    :parent(id) => id == on and action is :parent and args.is_empty()
    :read_name(id) => id == on and action is :read_name and args.is_empty()
    :rename(id, name) => id == on and action is :rename and args == [:text(name)]
    :move(id, column) =>
      id == on and action is :move and args == [:object(Object { id: column, kind: :column })]
    :remove(id) => id == on and action is :remove and args.is_empty()
    :read_done(id) => id == on and action is :read_done and args.is_empty()
    :set_done(id, flag) => id == on and action is :set_done and args == [:flag(flag)]
  }
}

spec fn accepts(action: Action, args: [Value]) -> Bool {
  match action {
    :add(_) | :find(_) | :rename => args is [:text(name)] and is_name(name)
    :wait(_) => args is [:text(name), :number(ms)] and is_name(name) and 0 <= ms <= 3_600_000
    :list | :parent | :remove | :read_name | :read_done => args.is_empty()
    :move => args is [:object(column)] and column.kind is :column
    :set_done => args is [:flag(_)]
  }
}

spec fn is_name(text: [u8]) -> Bool {
  1 <= text.size <= 256 and every point in utf8_chars(text) { 32 <= point < 127 or point >= 160 }
}

fn Method.belongs_to(self, kind: Kind) -> Bool { @receivers.has(kind) }

fn check_name(text: Text) -> Name fails Cause { Name.of(text) else fail :bad_name }

fn check_timeout(ms: Int) -> Duration fails Cause {
  if not 0 <= ms <= max_timeout.ms() { fail :bad_timeout }
  Duration.from_ms(ms)
}

table signature(action: Action) -> Str {
  :add(_) or :find(_) or :rename => "(text)"
  :wait(_)                       => "(text, integer)"
  :list or :parent or :remove or :read_name or :read_done => "()"
  :move                          => "(column)"
  :set_done                      => "(boolean)"
}
