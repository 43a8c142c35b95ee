// A set of objects' ids. Objects that were made at about the same time share a word of bits, so
// it's small, and two sets are quick to compare.
import ./values { ObjectId }

type Block = Int where -(1 << 57) <= it < 1 << 57

// Each bit stands for one of the block's 64 ids.
data Word { block: Block, bits: u64 }

const bytes_per_word = 16  // Each of its two fields takes eight.

pub fn block_of(id: ObjectId) -> Int { Int(id).floor_div(64) }

fn bit_of(id: ObjectId) -> Int { Int(id).floor_mod(64) }

fn Word.lowest(self) -> ObjectId {
  require @bits != 0
  claim @contains(result)

  ObjectId(@block * 64 + @bits.trailing_zeros())
}

spec fn Word.contains(self, id: ObjectId) -> Bool {
  @block == block_of(id) and has_bit(@bits, bit_of(id))
}

pub type IdSet { words: List<Word> = [] }
  claim every i in 0..@words.size {
    every j in 0..i { @words[j].block < @words[i].block }
  }

pub spec fn IdSet.contains(self, id: ObjectId) -> Bool {
  any word in @words { word.contains(id) }
}

pub fn IdSet.new() -> IdSet {
  claim every id: ObjectId { not result.contains(id) }

  IdSet {}
}

pub fn IdSet.bytes(self) -> Int { bytes_per_word * @words.size }

pub fn IdSet.first(self) -> ObjectId? { @words.first().map(word => word.lowest()) }

// Where the word for this id is, or would go.
fn IdSet.place_of(self, id: ObjectId) -> Size {
  claim result <= @words.size
  claim every at, word in @words { (word.block < block_of(id)) == (at < result) }

  @words.partition_point(word => word.block < block_of(id))
}

pub fn IdSet.has(self, id: ObjectId) -> Bool {
  claim result == @contains(id)

  word = @words.get(@place_of(id)) else return false
  word.block == block_of(id) and (word.bits >> bit_of(id)) & 1 == 1
}

pub fn IdSet.add(edit self, id: ObjectId) {
  claim every other: ObjectId {
    @contains(other) == (other == id or (old self).contains(other))
  }

  at = @place_of(id)
  block = Block(block_of(id))
  if @words.get(at)?.block != block { @words.insert(at, Word { block, bits: 0 }) }
  @words[at].bits |= u64(1) << bit_of(id)
}

pub fn IdSet.remove(edit self, id: ObjectId) {
  claim every other: ObjectId {
    @contains(other) == (other != id and (old self).contains(other))
  }

  at = @place_of(id)
  if @words.get(at)?.block != block_of(id) { return }
  @words[at].bits &= ~(u64(1) << bit_of(id))
  if @words[at].bits == 0 { _ = @words.remove(at) }
}

pub fn IdSet.overlaps(self, other: IdSet) -> Bool {
  claim result == any id: ObjectId { @contains(id) and other.contains(id) }

  var i = 0, j = 0
  while i < @words.size and j < other.words.size {
    invariant every a, mine in @words {
      every b, its in other.words {
        if (a < i or b < j) and mine.block == its.block { mine.bits & its.bits == 0 }
      }
    }

    (mine, its) = (@words[i], other.words[j])
    if mine.block == its.block {
      if mine.bits & its.bits != 0 {
        spec common = Word { block: mine.block, bits: mine.bits & its.bits }.lowest()
        prove mine.contains(common) and its.contains(common)
        return true
      }

      i += 1
      j += 1
    } else if mine.block < its.block {
      i += 1
    } else {
      j += 1
    }
  }

  false
}
