# Notes

## Open questions about the spec
- **Should boards survive a restart?** The spec doesn't speak of saving, so they're kept in memory.
- **Who may call?** The spec has no accounts, so anyone who can connect may use every board.
- **Does a call that waits hold up later calls on its object?** "Run in the order sent" is taken to
  mean that they begin in that order. A `wait_for_…` call begins in its turn, changes nothing, and
  then lets later calls pass. Otherwise it would block the very call that it's waiting for.

## Rules that must always hold
1. My call doesn't run until all of its inputs exist, and never runs on an input of the wrong type.
2. My calls on the same promised object run in the order that I sent them.
3. When a call fails, every call that's waiting on it fails with the original cause, and no other
   call does. A call that fails changes nothing.
4. A chain that's waiting doesn't hold up my other chains, or anyone else's.
5. My handle works, and means the same object, until I've released every reference that I was given
   for it, whatever anyone else does.
6. While I'm connected, each of my calls gets exactly one answer.
