// Carries out a method, by listing what it may do with the next participant.
part proofs/randomizer

import big { Nat }
import ./endings { Endings }
import ./guesser
import ./listing { Goal, Pair, Question, odds_at, outlook, parts, point_worth, unit }
import ./methods { Bias, BlockSizes, Cap, Method, Scheme, State }

// A method that's ready to assign the participants of one study.
pub type Randomizer { rule: Rule, pub readonly participants: Int } where participants >= 1

// Each method, with just what it needs to work out its odds.
type Rule = fair | coin(Bias) | capped(Bias, Cap) | blocks(BlockSizes) | maximal(Endings)

pub fn Randomizer.new(scheme: Scheme) -> Randomizer {
  claim result.scheme() == scheme

  rule: Rule = match scheme.method {
    :fair => :fair
    :coin(bias) => :coin(bias)
    :capped(bias, cap) => :capped(bias, cap)
    :blocks(sizes) => :blocks(sizes)
    :maximal(cap) => :maximal(Endings(cap, scheme.participants))
  }

  Randomizer { rule, participants: scheme.participants }
}

// The scheme that it carries out. It's worked out from the rule, so the two can't disagree.
pub spec fn Randomizer.scheme(self) -> Scheme {
  method: Method = match @rule {
    :fair => :fair
    :coin(bias) => :coin(bias)
    :capped(bias, cap) => :capped(bias, cap)
    :blocks(sizes) => :blocks(sizes)
    :maximal(endings) => :maximal(endings.cap)
  }

  Scheme { method, participants: @participants }
}

// A move's chance is its share of the odds of all the moves from the same state.
pub data Move { to: State, odds: Nat }

// Lists what can happen when the next participant is assigned.
pub fn Randomizer.moves(self, state: State) -> List<Move> {
  proved require @scheme().allows(state)

  claim result.size > 0
  claim every move in result { move.odds.value() > 0 and @scheme().allows(move.to) }
  claim every move in result { (move.to.imbalance - state.imbalance).abs() == 1 }

  State { imbalance, places_left } = state
  match @rule {
    :fair => toss(nat(1), nat(1), imbalance)
    :capped(_, cap) if imbalance == cap => toss(nat(1), nat(0), imbalance)
    :coin(bias) | :capped(bias, _) => toss(nat(bias.smaller), nat(bias.larger), imbalance)
    :blocks(sizes) if places_left == 0 =>
      sizes.map(size => Move { to: State { imbalance: 1, places_left: size - 1 }, odds: nat(1) })
    :blocks(_) => {
      // The block ends level, so the smaller group has `imbalance` more of the remaining places.
      larger = (places_left - imbalance) / 2
      toss(nat(larger + imbalance), nat(larger), imbalance, places_left - 1)
    }
    :maximal(endings) => {
      // Every sequence is as likely as the next, so a group's odds are the endings that it leaves.
      left = places_left - 1
      narrower = endings.count((imbalance - 1).abs(), left)
      toss(narrower, endings.count(imbalance + 1, left), imbalance, left)
    }
  }
}

// Whether these moves leave the next participant only one group. Level groups never do, since one
// move then stands for joining either.
pub fn is_forced(state: State, moves: [Move]) -> Bool { state.imbalance > 0 and moves.size == 1 }

fn nat(odds: Int) -> Nat { Nat.from_u64(u64(odds)) }

// The moves of a participant who has these odds of joining the smaller group and the larger one.
// The narrower move comes first, which src/scaling.stet relies on for its speed.
fn toss(take smaller: Nat, take larger: Nat, imbalance: Int, places_left: Int = 0) -> List<Move> {
  wider = State { imbalance: imbalance + 1, places_left }
  if imbalance == 0 { return [Move { to: wider, odds: nat(1) }] }

  narrower = State { imbalance: imbalance - 1, places_left }
  if larger.is_zero() { return [Move { to: narrower, odds: nat(1) }] }

  [Move { to: narrower, odds: smaller }, Move { to: wider, odds: larger }]
}
