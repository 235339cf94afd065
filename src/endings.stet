// Counts the ways in which the maximal procedure can finish a study, which are its odds.
import big { Nat }
import ./listing { completions }
import ./methods { Cap, State }

// The count for each state that the study can reach.
pub type Endings { pub readonly cap: Cap, counts: Map<State, Nat> }
  claim are_right(@counts, @cap)

spec fn are_right(counts: Map<State, Nat>, cap: Cap) -> Bool {
  every state, count in counts {
    count.value() == completions(cap, state.imbalance, state.places_left)
  }
}

pub fn Endings.new(cap: Cap, participants: Int) -> Endings {
  claim result.cap == cap

  var counts = Map<State, Nat>()
  for left in 0..participants {
    invariant are_right(counts, cap)

    proof listing.completions_are_symmetric(cap, 1, left - 1)
    assigned = participants - left
    for gap in assigned % 2..=min(cap, min(assigned, left + 1)) by 2 {
      count = if left == 0 {
        Nat.from_u64(1)
      } else {
        // From level groups, both assignments lead to an imbalance of 1.
        look_up(counts, cap, (gap - 1).abs(), left - 1).add(look_up(counts, cap, gap + 1, left - 1))
      }

      counts[State { imbalance: gap, places_left: left }] = count
    }
  }

  Endings { cap, counts }
}

// How many ways there are to assign the last `left` participants, starting from this imbalance.
pub fn Endings.count(self, imbalance: Int, left: Int) -> Nat {
  require imbalance >= 0, left >= 0

  claim result.value() == completions(@cap, imbalance, left)

  look_up(@counts, @cap, imbalance, left)
}

fn look_up(counts: Map<State, Nat>, cap: Cap, imbalance: Int, left: Int) -> Nat {
  require imbalance >= 0, left >= 0
  proved require are_right(counts, cap)

  claim result.value() == completions(cap, imbalance, left)

  if imbalance > cap or imbalance > left + 1 { return Nat.zero() }
  counts.get(State { imbalance, places_left: left }) else panic("every reachable state is counted")
}
