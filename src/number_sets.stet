// Sets of small numbers. One takes about a bit for each number when it's full, and three bytes when
// it's nearly empty.
import server/store

pub const limit = 4_096

pub type Number = Int where 0 <= it < limit

// Says which of the 16 numbers from `16 * at` are in the set.
data Word { at: u8, bits: u16 }

fn Word.has(self, n: Number) -> Bool { @at == n / 16 and (@bits & bit(n)) != 0 }

fn bit(n: Number) -> u16 { u16(1) << (n % 16) }

pub type NumberSet { words: List<Word> = [] }

pub NumberSet is store.Row

pub fn NumberSet.new() -> NumberSet {
  claim every n: Number { not result.has(n) }

  NumberSet {}
}

pub fn NumberSet.has(self, n: Number) -> Bool { @words.any(word => word.has(n)) }

pub fn NumberSet.is_empty(self) -> Bool {
  claim every n: Number {
    if result { not @has(n) }
  }

  @words.is_empty()
}

pub fn NumberSet.members(self) -> List<Number> {
  claim every n: Number { result.has(n) == @has(n) }

  var found = List<Number>()
  for at, word in @words {
    for offset in 0..16 {
      invariant every n: Number {
        found.has(n) == (@words[..at].any(done => done.has(n)) or (word.has(n) and n % 16 < offset))
      }

      n = 16 * Int(word.at) + offset
      if word.has(n) { found.push(n) }
    }
  }

  found
}

pub fn NumberSet.add(edit self, n: Number) {
  claim every other: Number { @has(other) == (other == n or (old self).has(other)) }

  match @words.find_where(word => word.at == n / 16) {
    some(at) => @words[at].bits |= bit(n)
    none => @words.push(Word { at: u8(n / 16), bits: bit(n) })
  }
}

// This never makes the set take more room.
pub fn NumberSet.remove(edit self, n: Number) {
  claim every other: Number { @has(other) == (other != n and (old self).has(other)) }
  claim @words.size <= old @words.size

  for edit word in @words {
    if word.at == n / 16 { word.bits &= ~bit(n) }
  }

  @words.retain(word => word.bits != 0)
}
