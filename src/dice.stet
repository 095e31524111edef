// Random choices that a seed repeats. Whoever can predict them can undo the swaps, so they come
// from a keyed hash of a counter. The random module's generator isn't meant for secrets.
import sha256
import siphash

pub type Dice { key: [u8; 16], throws: u64 = 0 }

pub fn Dice.new(seed: [u8]) -> Dice {
  proved require seed.size > 0  // Anyone could repeat the throws of an empty seed.

  var key = [u8(0); 16]
  key.copy_from(sha256.sha256(seed)[..16])
  Dice { key }
}

// Returns a number from 0 to `n - 1`, each equally likely.
pub fn Dice.below(edit self, n: Int) -> Int {
  require n >= 1
  claim 0 <= result < n

  // Throws past the last whole multiple of n would favor the low numbers.
  fair_limit = u64.max_value() - u64.max_value() % u64(n)
  loop {
    bits = @throw()
    if bits < fair_limit { return Int(bits % u64(n)) }
  }
}

// Returns true with this probability.
pub fn Dice.chance(edit self, probability: F64) -> Bool {
  claim if probability == 0.0 { not result }

  F64(@throw() >> 11) < probability * F64(1 << 53)
}

pub fn Dice.shuffle(edit self, edit items: [Int]) {
  claim is_permutation(items, old items)

  for at in 1..items.size { items.swap(at, @below(at + 1)) }
}

fn Dice.throw(edit self) -> u64 {
  @throws = @throws +% 1
  siphash.siphash(@key, @throws.le_bytes())
}
