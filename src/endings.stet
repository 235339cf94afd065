// Counts the ways in which the maximal procedure can finish a study, which are its odds.
import big { Nat }
import ./listing { completions }
import ./methods { Cap, Scheme, State }

// The count for each state that the study can reach. It's empty for any other method.
pub type Endings { pub readonly scheme: Scheme, counts: Map<State, Nat> }
  claim if @scheme.method is :maximal(cap) { are_right(@counts, cap) }

spec fn are_right(counts: Map<State, Nat>, cap: Cap) -> Bool {
  every state, count in counts {
    count.value() == completions(cap, state.imbalance, state.places_left)
  }
}

pub fn Endings.new(scheme: Scheme) -> Endings {
  claim result.scheme == scheme

  var counts = Map<State, Nat>()
  if scheme.method is :maximal(cap) {
    for left in 0..scheme.participants {
      invariant are_right(counts, cap)

      proof listing.completions_are_symmetric(cap, 1, left - 1)
      assigned = scheme.participants - left
      for gap in assigned % 2..=min(cap, min(assigned, left + 1)) by 2 {
        count = if left == 0 {
          Nat.from_u64(1)
        } else {
          // From level groups, both assignments lead to an imbalance of 1.
          look_up(counts, cap, (gap - 1).abs(), left - 1)
            .add(look_up(counts, cap, gap + 1, left - 1))
        }

        counts[State { imbalance: gap, places_left: left }] = count
      }
    }
  }

  Endings { scheme, counts }
}

// How many ways there are to assign the last `left` participants, starting from this imbalance.
pub fn Endings.count(self, imbalance: Int, left: Int) -> Nat {
  require imbalance >= 0, left >= 0

  claim @scheme.method is :maximal(cap) and result.value() == completions(cap, imbalance, left)

  :maximal(cap) = @scheme.method else panic("only the maximal procedure counts its endings")
  look_up(@counts, cap, imbalance, left)
}

fn look_up(counts: Map<State, Nat>, cap: Cap, imbalance: Int, left: Int) -> Nat {
  require imbalance >= 0, left >= 0
  proved require are_right(counts, cap)

  claim result.value() == completions(cap, imbalance, left)

  if imbalance > cap or imbalance > left + 1 { return Nat.zero() }
  counts.get(State { imbalance, places_left: left }) else panic("every reachable state is counted")
}
