// Sets of variants, for a block of up to 64 products.
//
// Each product has a *lane*, which is one bit position in a word. A *layer* is a word for one
// position in the products' lists of variants: bit 5 of layer 2 is the third variant of the sixth
// product. So an AND of two sets compares each variant only with itself, and an OR of a set's
// layers leaves one bit for each product, however many of its variants are in the set.

pub const lane_count = 64
pub type Lane = Int where 0 <= it < lane_count

pub fn has_lane(word: u64, lane: Lane) -> Bool {
  claim result == has_bit(word, lane)

  (word >> lane) & 1 == 1
}

pub fn count_lanes(word: u64) -> Int {
  claim result == range_list(0, lane_count).count(lane => has_bit(word, lane))

  word.count_ones()
}

pub fn lanes_without(word: u64, removed: u64) -> u64 {
  claim every lane in 0..lane_count {
    has_bit(result, lane) == (has_bit(word, lane) and not has_bit(removed, lane))
  }

  word & ~removed
}

data Word { layer: Size, bits: u64 }

// A set that leaves out its empty layers, so that a rare choice takes little room. The index is
// made of these.
pub type Sparse { words: List<Word> = [] }

// A set with a word for every layer. A search works on these.
pub type Dense { words: List<u64> }

spec fn is_in(words: [Word], layer: Int, lane: Int) -> Bool {
  any word in words { word.layer == layer and has_bit(word.bits, lane) }
}

pub spec fn Sparse.holds(self, layer: Int, lane: Int) -> Bool { is_in(@words, layer, lane) }

pub spec fn Dense.holds(self, layer: Int, lane: Int) -> Bool {
  0 <= layer < @words.size and has_bit(@words[layer], lane)
}

pub spec fn Dense.layer_count(self) -> Int { @words.size }

pub spec fn Sparse.fits(self, layer_count: Int) -> Bool {
  every word in @words { word.layer < layer_count }
}

pub fn Sparse.new() -> Sparse {
  claim every layer_count: Int { result.fits(layer_count) }
  claim every layer: Int, lane: Int { not result.holds(layer, lane) }

  Sparse {}
}

// Add a set's members layer by layer, so that each layer takes only one word.
pub fn Sparse.add(edit self, layer: Size, lane: Lane) {
  claim every layer_count: Int {
    if (old self).fits(layer_count) and layer < layer_count { @fits(layer_count) }
  }

  claim every y: Int, x: Int {
    @holds(y, x) == ((old self).holds(y, x) or (y == layer and x == lane))
  }

  bit = u64(1) << lane
  if edit @words.last() is some(word) and word.layer == layer {
    word.bits |= bit
  } else {
    @words.push(Word { layer, bits: bit })
  }
}

pub fn Dense.empty(layer_count: Size) -> Dense {
  claim result.layer_count() == layer_count
  claim every layer: Int, lane: Int { not result.holds(layer, lane) }

  Dense { words: List.filled(layer_count, u64(0)) }
}

pub fn Dense.add_all(edit self, other: Sparse) {
  proved require other.fits(@layer_count())
  claim @layer_count() == (old self).layer_count()
  claim every layer: Int, lane: Int {
    @holds(layer, lane) == ((old self).holds(layer, lane) or other.holds(layer, lane))
  }

  for at, word in other.words {
    invariant every layer: Int, lane: Int {
      @holds(layer, lane)
        == ((old self).holds(layer, lane) or is_in(other.words[..at], layer, lane))
    }

    @words[word.layer] |= word.bits
  }
}

pub fn Dense.intersect(edit self, other: Dense) {
  require other.words.size == @words.size
  claim @layer_count() == (old self).layer_count()
  claim every layer: Int, lane: Int {
    @holds(layer, lane) == ((old self).holds(layer, lane) and other.holds(layer, lane))
  }

  for layer in 0..@words.size { @words[layer] &= other.words[layer] }
}

// Returns the lanes that have a member in any layer.
pub fn Dense.lanes(self) -> u64 {
  claim every lane in 0..lane_count {
    has_bit(result, lane) == any layer in 0..@layer_count() { @holds(layer, lane) }
  }

  var lanes: u64 = 0
  for word in @words { lanes |= word }

  lanes
}

// Returns the lanes where the two sets have a member in common.
pub fn Dense.lanes_shared_with(self, other: Sparse) -> u64 {
  proved require other.fits(@layer_count())
  claim every lane in 0..lane_count {
    has_bit(result, lane)
      == any layer in 0..@layer_count() { @holds(layer, lane) and other.holds(layer, lane) }
  }

  var lanes: u64 = 0
  for at, word in other.words {
    invariant every lane in 0..lane_count {
      has_bit(lanes, lane)
        == any done in other.words[..at] { @holds(done.layer, lane) and has_bit(done.bits, lane) }
    }

    lanes |= @words[word.layer] & word.bits
  }

  lanes
}

pub fn Dense.has(self, layer: Size, lane: Lane) -> Bool {
  proved require layer < @layer_count()
  claim result == @holds(layer, lane)

  has_lane(@words[layer], lane)
}
