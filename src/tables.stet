// A Table keeps its room until it's quite empty, so one that has lost most of its rows is made
// again.
import shared_state { Table }

const min_spare_rows = 1000
pub const memory_per_row = 500  // what it takes to copy a row, apart from its text

// `peak` is the most rows that the table has had since it was made.
pub fn is_sparse(size: Size, peak: Size) -> Bool { peak > 4 * size + min_spare_rows }

pub fn rebuilt<K: Key + Copy + Owned, V: Copy + Owned>(rows: Table<K, V>) -> Table<K, V> {
  claim every key: K { identical(result.get(key), rows.get(key)) }

  var fresh = Table<K, V>()
  keys = rows.keys()
  prove every key: K { keys.has(key) or not rows.has(key) }
  for at, key in keys {
    invariant every other: K {
      identical(fresh.get(other), if keys[..at].has(other) { rows.get(other) } else { none })
    }

    fresh.put(key, rows.at(key))
  }

  fresh
}
