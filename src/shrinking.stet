// When room is given back. A List, a Set or a Table keeps its room as it empties, and getting that
// back means copying what's left. There are three rules, for three different costs of the copy.
import shared_state { Table }

// A connection's Lists and Sets of calls are its own, and have at most 1,000, so the copy is cheap
// and is made at every so many calls that leave.
const calls_per_trim = 64

// It's the size just below each multiple, so that a caller with only a few calls at a time, whose
// size keeps coming back to 0, never gives up room that it's about to need.
pub fn should_trim_calls(size: Size) -> Bool { size % calls_per_trim == calls_per_trim - 1 }

// A client's table of waits is copied inside whichever change ends a wait, for up to every client,
// and no estimate allows for that. So it's done only as the table comes down to this many.
const few_waits = 16

pub fn should_rebuild_clients_waits(size: Size) -> Bool { size == few_waits }

// The tables of all objects and all waits can have a million rows, and nothing else runs while one
// is copied. So that's left to upkeep.stet, which does it when there's memory for the copy, and
// there's much to gain.
const peak_per_row_left = 4  // Three quarters of the rows have to have gone.
const min_spare_rows = 1000  // A small table isn't copied again and again as it fills and empties.

// The most rows that one of those tables has had since it was made.
pub type Peak { rows: Size = 0 }

pub fn Peak.new() -> Peak { Peak {} }

pub fn Peak.note(edit self, size: Size) { @rows = max(@rows, size) }

pub fn Peak.is_far_above(self, size: Size) -> Bool {
  @rows > peak_per_row_left * size + min_spare_rows
}

pub fn shrink<K: Key + Copy + Owned, V: Copy + Owned>(edit rows: Table<K, V>, edit peak: Peak) {
  claim every key: K { identical(rows.get(key), (old rows).get(key)) }

  rows = rebuilt(rows)
  peak.rows = rows.size()
}

pub fn rebuilt<K: Key + Copy + Owned, V: Copy + Owned>(rows: Table<K, V>) -> Table<K, V> {
  claim every key: K { identical(result.get(key), rows.get(key)) }

  var fresh = Table<K, V>()
  keys = rows.keys()
  prove every key: K { keys.has(key) or not rows.has(key) }
  for at, key in keys {
    invariant every other: K {
      identical(fresh.get(other), if keys[..at].has(other) { rows.get(other) } else { none })
    }

    fresh.put(key, rows.at(key))
  }

  fresh
}
