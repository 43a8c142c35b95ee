# Notes
README.md explains the terms that are used here.

## Rules that must always hold
1. My call doesn't run until all of its inputs exist, and never runs on an input of the wrong type.
2. My calls on the same object, the root included, begin in the order that I sent them, whether I
   reach it alone or through a list. A wait that has begun lets later calls pass.
3. When a call fails, every call that's waiting on it fails with the original cause, and no other
   call does.
4. A call happens in full or not at all, even with `each`. One that fails changes nothing, and no
   caller ever sees one half done.
5. My waits and queued calls don't hold up my other chains, except as rule 2 requires. Nobody else's
   chains wait for them, and the work that they cause never holds up another caller for seconds.
6. Whatever anyone else does, my handle works and means the same object until I've released every
   reference that I was given for it. A list's objects work while I can name the list, or have an
   unanswered call on it.
7. While I'm connected, each of my calls gets exactly one answer.
8. When `move_to` succeeds, the card is at that moment on a board that anyone can open.
9. Asking for a parent changes nothing on any board, and the object that `get_parent` gives has my
   target in it at that moment.
10. While I keep to the protocol and read my replies, what other callers hold may get my call
    refused, but never gets my connection reset. I may always be 64 KB ahead of what I've read.
11. Once I've released and forgotten something, it doesn't get anyone's call refused for more than a
    second or two, though I stay connected.

## Other rules that a user would notice
### Order and failures
- Order is kept for each connection. It covers calls that name one object in different ways, from
  the moment that the server knows it's the same one. So a call on a result that's still to come
  doesn't hold up a call on a handle, even if the result turns out to be that object, or a list that
  has it. But an `open_board` whose name is still to come holds up the later calls on the root, even
  the `create_board` that it's waiting for.
- A call fails as soon as one input has, without waiting for its other inputs or its turn, and even
  when memory is short. If several have failed by then, it takes the cause from its target, or else
  from the first such argument.
- A chain isn't a transaction: if a later call fails, the earlier ones stay done.
- Types are checked when the call's turn comes. A wrong type or method is reported before the limits
  on handles and memory, and those come before `not_found` and `removed`. A move's `removed` comes
  before the limit on a column's cards.
- A list can be a target only with `each`, and can't be an argument. A call with `each` on a single
  object, or without it on a list, is a call on no object: it waits for its arguments and then
  fails, and holds up nothing.
- A call with `each` on an empty list still waits for its arguments, and fails if one of them does.
  It's refused whenever a list would be, and its `[]` is a list, whatever the method was.

### Objects
- Boards have different names, and so do a board's columns. Other names may repeat, and `find_…`
  returns the first. Names are compared byte for byte. Half of a JSON surrogate pair becomes U+FFFD.
- A new or moved object goes last, and a card may move to another board.
- A wait ends at once if the object is there, or when one is added, moved or renamed to match. Its
  time counts from when it begins, and runs out even if the caller is slow to read.
- A removed object still works, with all that's in it, for anyone who holds it. A card can be added
  to a removed column, or moved out of one, and `move_to` puts a removed card back. But no card can
  be moved to a removed column, even one that's in it already.
- Once nobody holds a removed object, it's freed with whatever is in it and isn't held, and its
  children that are held no longer have a parent. `get_parent` never gives any of that, even if the
  server has yet to free it. But a release, a forget or the end of a call may not count until that
  connection has run the requests that have arrived and the calls that are due. Until then,
  `get_parent` may give the object, with all that's in it.

### Limits and connections
- A call that's over a quota fails with `over_limit`, but one that would be the 10,001st kept result
  closes the connection. At 100,000 handles only the calls that add, find, wait, list, get a parent
  or have `each` are refused, so the calls that were let in can take a connection past that number.
- No share of memory is kept for each caller, so a few can use up the room, and have everyone's
  additions refused until they let go.
- A connection that has a handle, a result or an unanswered call may be silent forever. Any other is
  closed after a minute, as is one that takes a minute to send a line or reads nothing for one.
- After a caller closes its sending side, its calls still run and are answered, and a last line with
  no newline is ignored. The server can't tell that from a disconnect until it writes, or for about
  two minutes. Until then, a departed caller that's owed an answer keeps its place and its objects,
  and its queued calls may still run.
- When the server closes a connection or shuts down, queued calls are dropped unanswered. If a
  connection breaks or the server shuts down, a call that got no answer may or may not have run.
