# Notes

## Rules that must always hold
1. My call doesn't run until all of its inputs exist, and never runs on an input of the wrong type.
2. My calls on the same promised object begin in the order that I sent them, whether I reach it
   alone or through a list, and the root is no exception. A wait that has begun lets later calls
   pass.
3. When a call fails, every call that's waiting on it fails with the original cause, and no other
   call does. A call that fails changes nothing.
4. A chain that's waiting doesn't hold up anyone else's chains, or mine, except as rule 2 requires.
5. My handle works, and means the same object, until I've released every reference that I was given
   for it, whatever anyone else does.
6. While I'm connected, each of my calls gets exactly one answer.
7. When `move_to` succeeds, the card is at that moment on a board that anyone can open.
8. While I keep to the protocol and read my replies, what other callers hold may get my call
   refused, but never gets my connection reset. I may always be 64 KB ahead of what I've read.
9. A call with `each` happens to all of its objects or to none, and no caller ever sees it half done.
10. While I can name a list, or have an unanswered call on it, its objects work, whatever anyone
    else does.
11. When `get_parent` succeeds, the object that it gives has my target in it at that moment.
12. Asking for a parent changes nothing on any board.
13. Nobody's waits or held calls hold up another caller for seconds.
14. Once I've released and forgotten something, it doesn't get anyone's call refused for more than a
    second or two, though I stay connected.

## Other rules that a user would notice
- There's no sign-in, so anyone who can connect may use every board. Boards are kept only in memory.
- An `open_board` whose name is still to come holds up that connection's later calls on the root,
  even the `create_board` that it's waiting for.
- Order is kept per connection. It covers calls that name one object in different ways, from the
  moment that the server knows it's the same one. So a call on a promise that's still open doesn't
  hold up a call on a handle, even if the promise later turns out to be that object, or a list that
  has it.
- A call fails as soon as one input has, without waiting for its other inputs or its turn. If
  several have failed by then, it takes the cause from its target, or else the first such argument.
- Types are checked when the call's turn comes. A list can be a target only with `each`, and can't
  be an argument. A call with `each` on a single object, or without it on a list, is a call on no
  object: it waits for its arguments and then fails, and holds up nothing.
- A call with `each` on no objects still waits for its arguments, and fails if one of them does. Its
  `[]` is a list with no objects, whatever the method was. It's refused when a list would be, at
  100,000 handles or when memory is short.
- A call with `each` runs once for every time that an object is in the list. So `add_card` on the
  parents of two cards in one column adds two cards there.
- A wrong type or method is reported before the limits on handles and memory, with `each` or
  without. Those limits come before `get_parent`'s `removed`, as they do before `not_found`.
- A chain isn't a transaction: if a later call fails, the earlier ones stay done.
- Boards have different names, and so do a board's columns. Other names may repeat, and `find_…`
  returns the first. Names are compared byte for byte. Half of a JSON surrogate pair becomes U+FFFD.
- A new or moved object goes last, and a card may move to another board.
- A wait ends at once if the object is there, or when one is added, moved or renamed to match. Its
  time counts from when it begins, and runs out even if the caller is slow to read.
- A removed object still works, with all that's in it, for anyone who has a handle, a result or an
  unanswered call that names it, alone or in a list. Once nobody has any of those, it's freed, and
  its children that are still held no longer have a parent. What's in it and isn't held goes with
  it. `get_parent` never gives any of that, even if the server has yet to free it. But a release, a
  forget or the end of a call may not count until that connection has run the requests that have
  arrived and the calls that are due. Until then, `get_parent` may give the object, with all in it.
- Holding an object doesn't keep its removed parent.
- A card can be added to a removed column, even one that `get_parent` gave, or moved out of one, and
  `move_to` puts a removed card back. But no card can be moved to a removed column, even one that's
  in it already. That's judged after the check of types, and before the limit on a column's cards.
- A call that's over a quota fails with `over_limit`, but one that would be the 10,001st kept result
  closes the connection. At 100,000 handles only the calls that add, find, wait, list, get a parent
  or have `each` are refused, so the calls that were let in can take a connection past that number.
- README.md says which calls are refused when memory is short. Even then, a call whose input has
  already failed fails with that cause. No share is kept for each caller, so a few can use up the
  room, and have everyone's additions refused until they let go.
- A connection that holds a handle, a result or an unanswered call may be silent forever. Any other
  is closed after a minute, as is one that takes a minute to send a line or reads nothing for one.
- After a caller closes its sending side, its calls still run and are answered. The server can't
  tell that from a disconnect until it writes, or for about two minutes. Until then, a departed
  caller that's owed an answer keeps its place and its objects, and its held calls may still run.
- A last line with no newline is ignored.
- When the server closes a connection or shuts down, held calls are dropped unanswered. If a
  connection breaks or the server shuts down, a call that got no answer may or may not have run.
