// The ways of randomizing, and the states that each can be in. A Randomizer carries one out.

pub type Method =
  | fair                // Tosses a fair coin for everyone.
  | coin(Bias)          // Efron's coin, which favors the smaller group and is fair at a tie.
  | capped(Bias, Cap)   // The same, but overruled at the cap. With even odds, it's the big stick.
  | blocks(BlockSizes)  // Shuffles blocks that are half of each group, drawing each one's size.
  | maximal(Cap)        // Picks evenly among the sequences that keep to the cap and end level.

// The odds of going to the smaller group and to the larger one.
pub data Bias { smaller: Int, larger: Int } where 0 <= larger <= smaller and smaller > 0

// The largest imbalance that a method lets happen.
pub type Cap = Int where it >= 1

pub type BlockSize = Int where it >= 2 and it % 2 == 0
pub type BlockSizes = List<BlockSize> where it.size > 0

// A method, as it's used in a full study of this size.
pub data Scheme { method: Method, participants: Int } where participants >= 1

// All that a method remembers. Every method treats the two groups alike, so it doesn't matter which
// one is ahead.
pub data State {
  imbalance: Int = 0,
  // How many more participants the method has in which to level the groups as far as it can. It's 0
  // while the method has no such deadline, as with a coin or between blocks.
  places_left: Int = 0,
}

pub fn Scheme.start(self) -> State {
  State { places_left: if @method is :maximal(_) { @participants } else { 0 } }
}

// Whether the state makes sense for this method. In a block, the places that are left have to be
// just right to level the groups.
pub spec fn Scheme.allows(self, state: State) -> Bool {
  State { imbalance, places_left } = state
  match @method {
    :fair | :coin(_) => imbalance >= 0 and places_left == 0
    :capped(_, cap) => 0 <= imbalance <= cap and places_left == 0
    :blocks(sizes) => 0 <= imbalance <= places_left
      and (places_left - imbalance) % 2 == 0
      and (places_left == 0 or any size in sizes { imbalance + places_left <= size })
    :maximal(cap) =>
      0 <= imbalance <= min(cap, places_left + 1) and 0 <= places_left <= @participants
  }
}

// Blocks never put the groups further apart than half of the largest block.
pub proof fn blocks_bound_the_imbalance(scheme: Scheme, sizes: BlockSizes, state: State) {
  require scheme.method == :blocks(sizes), scheme.allows(state)

  claim state.imbalance == 0 or any size in sizes { 2 * state.imbalance <= size }
}
