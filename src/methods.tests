fn object(kind: Kind) -> Value { :object(Object { id: ObjectId(1), kind }) }

expect check_call(:add_card, object(:column), [:text("a")]) == :add(ObjectId(1), :card, "a")
expect check_call(:add_card, :text("To do"), [:text("a")]) fails :not_an_object
expect check_call(:add_card, object(:board), [:text("a")]) fails :no_such_method(:board)
expect check_call(none, object(:board), []) fails :no_such_method(:board)
expect check_call(:rename, object(:root), [:text("a")]) fails :no_such_method(:root)
expect check_call(:add_card, object(:column), []) fails :wrong_arguments("(text)")
expect check_call(:cards, object(:column), [:other]) fails :wrong_arguments("()")
expect check_call(:set_done, object(:item), [:text("yes")]) fails :wrong_arguments("(boolean)")

test "a card moves only to a column" {
  kind = each(Kind.all.filter(kind => kind is not :column))
  expect check_call(:move_to, object(:card), [object(kind)]) fails :wrong_arguments("(column)")
}

test "everything that's inside a board has get_parent, which takes no arguments" {
  kind = each(Kind.all)
  if kind is :root | :board {
    expect check_call(:get_parent, object(kind), each([], [:other])) fails :no_such_method(_)
  } else {
    expect check_call(:get_parent, object(kind), []) == :parent(ObjectId(1))
    expect check_call(:get_parent, object(kind), [:other]) fails :wrong_arguments("()")
  }
}

test "a name has 1 to 256 bytes and no control characters" {
  _ = check_call(:rename, object(:card), [:text(each("a", "é".repeat(128), "\u{a0}", "€"))])
  name = each("", "a".repeat(257), "a\nb", "\x7f", "\u{80}", "a\u{85}b", "\u{9b}31m", "é\u{9f}")
  expect check_call(:rename, object(:card), [:text(name)]) fails :bad_name
}

test "a wait lasts from no time to an hour" {
  _ = check_call(:wait_for_card, object(:column), [:text("a"), :number(each(0, 3_600_000))])
  ms = each(-1, 3_600_001, Int.min_value())
  expect check_call(:wait_for_card, object(:column), [:text("a"), :number(ms)]) fails :bad_timeout
}
