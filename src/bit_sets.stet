// Sets of variants, for a block of up to 64 products.
//
// Each product has a *lane*, which is one bit position in a word. A *layer* is a word for one
// position in the products' lists of variants: bit 5 of layer 2 is the third variant of the sixth
// product. So an AND of two sets compares each variant only with itself, and an OR of a set's
// layers leaves one bit for each product, however many of its variants are in the set.

pub const lane_count = 64
pub type Lane = Int where 0 <= it < lane_count

pub fn has_lane(word: u64, lane: Lane) -> Bool { (word >> lane) & 1 == 1 }

data Word { layer: Size, bits: u64 }

// A set that leaves out its empty layers, so that a rare choice takes little room. The index is
// made of these.
pub type Sparse { words: List<Word> = [] }

// A set with a word for every layer. A search works on these.
pub type Dense { words: List<u64> }

pub fn Sparse.new() -> Sparse { Sparse {} }

// Add a set's members layer by layer, so that each layer takes only one word.
pub fn Sparse.add(edit self, layer: Size, lane: Lane) {
  bit = u64(1) << lane
  if edit @words.last() is some(word) and word.layer == layer {
    word.bits |= bit
  } else {
    @words.push(Word { layer, bits: bit })
  }
}

pub fn Dense.empty(layer_count: Size) -> Dense { Dense { words: List.filled(layer_count, u64(0)) } }

pub fn Dense.add_all(edit self, other: Sparse) {
  for word in other.words { @words[word.layer] |= word.bits }
}

pub fn Dense.intersect(edit self, other: Dense) {
  require other.words.size == @words.size

  for layer in 0..@words.size { @words[layer] &= other.words[layer] }
}

// Returns the lanes that have a member in any layer.
pub fn Dense.lanes(self) -> u64 {
  var lanes: u64 = 0
  for word in @words { lanes |= word }

  lanes
}

// Returns the lanes where the two sets have a member in common.
pub fn Dense.lanes_shared_with(self, other: Sparse) -> u64 {
  var lanes: u64 = 0
  for word in other.words { lanes |= @words[word.layer] & word.bits }

  lanes
}

pub fn Dense.has(self, layer: Size, lane: Lane) -> Bool { has_lane(@words[layer], lane) }
