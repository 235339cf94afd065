// The ways of randomizing, each described by what it may do with the next participant.
import big { Nat }
import ./endings { Endings }

pub type Method =
  | fair                // Tosses a fair coin for everyone.
  | coin(Bias)          // Efron's coin, which favors the smaller group and is fair at a tie.
  | capped(Bias, Cap)   // The same, but overruled at the cap. With even odds, it's the big stick.
  | blocks(BlockSizes)  // Shuffles blocks that are half of each group, drawing each one's size.
  | maximal(Cap)        // Picks evenly among the sequences that keep to the cap and end level.

// The odds of going to the smaller group and to the larger one.
pub data Bias { smaller: Int, larger: Int } where 0 <= larger <= smaller and smaller > 0

// The largest imbalance that a method lets happen.
pub type Cap = Int where it >= 1

pub type BlockSize = Int where it >= 2 and it % 2 == 0
pub type BlockSizes = List<BlockSize> where it.size > 0

// A method, as it's used in a full study of this size.
pub data Scheme { method: Method, participants: Int } where participants >= 1

// All that a method remembers. Every method treats the two groups alike, so it doesn't matter which
// one is ahead.
pub data State {
  imbalance: Int = 0,
  // How many more participants the method has in which to level the groups as far as it can. It's 0
  // while the method has no such deadline, as with a coin or between blocks.
  places_left: Int = 0,
}

pub fn Scheme.start(self) -> State {
  State { places_left: if @method is :maximal(_) { @participants } else { 0 } }
}

// A move's chance is its share of the odds of all the moves from the same state.
pub data Move { to: State, odds: Nat }

// Whether the state makes sense for this method. In a block, the places that are left have to be
// just right to level the groups.
pub spec fn Scheme.allows(self, state: State) -> Bool {
  State { imbalance, places_left } = state
  match @method {
    :fair | :coin(_) => imbalance >= 0 and places_left == 0
    :capped(_, cap) => 0 <= imbalance <= cap and places_left == 0
    :blocks(sizes) => 0 <= imbalance <= places_left
      and (places_left - imbalance) % 2 == 0
      and (places_left == 0 or any size in sizes { imbalance + places_left <= size })
    :maximal(cap) =>
      0 <= imbalance <= min(cap, places_left + 1) and 0 <= places_left <= @participants
  }
}

// Lists what can happen when the next participant is assigned.
pub fn Scheme.moves(self, state: State, endings: Endings) -> List<Move> {
  proved require @allows(state), endings.scheme == self

  claim result.size > 0
  claim every move in result { move.odds.value() > 0 and @allows(move.to) }
  claim every move in result { (move.to.imbalance - state.imbalance).abs() == 1 }

  State { imbalance, places_left } = state
  match @method {
    :fair => toss(nat(1), nat(1), imbalance)
    :capped(_, cap) if imbalance == cap => toss(nat(1), nat(0), imbalance)
    :coin(bias) | :capped(bias, _) => toss(nat(bias.smaller), nat(bias.larger), imbalance)
    :blocks(sizes) if places_left == 0 =>
      sizes.map(size => Move { to: State { imbalance: 1, places_left: size - 1 }, odds: nat(1) })
    :blocks(_) => {
      // The block ends level, so the smaller group has `imbalance` more of the remaining places.
      larger = (places_left - imbalance) / 2
      toss(nat(larger + imbalance), nat(larger), imbalance, places_left - 1)
    }
    :maximal(_) => {
      // Every sequence is as likely as the next, so a group's odds are the endings that it leaves.
      left = places_left - 1
      narrower = endings.count((imbalance - 1).abs(), left)
      toss(narrower, endings.count(imbalance + 1, left), imbalance, left)
    }
  }
}

// Whether these moves leave the next participant only one group. Level groups never do, since one
// move then stands for joining either.
pub fn is_forced(state: State, moves: [Move]) -> Bool { state.imbalance > 0 and moves.size == 1 }

fn nat(odds: Int) -> Nat { Nat.from_u64(u64(odds)) }

// The moves of a participant who has these odds of joining the smaller group and the larger one.
// The narrower move comes first, which src/scaling.stet relies on for its speed.
fn toss(take smaller: Nat, take larger: Nat, imbalance: Int, places_left: Int = 0) -> List<Move> {
  wider = State { imbalance: imbalance + 1, places_left }
  if imbalance == 0 { return [Move { to: wider, odds: nat(1) }] }

  narrower = State { imbalance: imbalance - 1, places_left }
  if larger.is_zero() { return [Move { to: narrower, odds: nat(1) }] }

  [Move { to: narrower, odds: smaller }, Move { to: wider, odds: larger }]
}

// Blocks never put the groups further apart than half of the largest block.
pub proof fn blocks_bound_the_imbalance(scheme: Scheme, sizes: BlockSizes, state: State) {
  require scheme.method == :blocks(sizes), scheme.allows(state)

  claim state.imbalance == 0 or any size in sizes { 2 * state.imbalance <= size }
}
