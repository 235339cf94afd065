// The researcher's balance limit, and what it takes to meet it.
import ./distribution { Distribution }
import ./fraction { Fraction }
import ./listing { parts, tally_above }
import ./methods { Scheme }

// Wherever the study may end, the chance of an imbalance above `max_imbalance` may be at most
// `risk`.
pub data BalanceLimit { max_imbalance: Int, risk: Fraction } where max_imbalance >= 0

// Whether the sequences of `count` assignments that end above the limit have a chance of no more
// than the risk.
pub spec fn BalanceLimit.is_met_at(self, scheme: Scheme, count: Int) -> Bool {
  tally_above(scheme, @max_imbalance, count) * @risk.denominator.value()
    <= @risk.numerator.value() * parts(scheme).power(max(count, 0))
}

// Whether the weights above the limit, as a share of all the weights, come to no more than the
// risk.
pub spec fn BalanceLimit.accepts(self, imbalance: Distribution) -> Bool {
  imbalance.weight_above(@max_imbalance) * @risk.denominator.value()
    <= @risk.numerator.value() * imbalance.total.value()
}

// It's asked at every judged count, so it doesn't spend time on putting a chance in lowest terms.
pub fn BalanceLimit.is_broken_by(self, imbalance: Distribution) -> Bool {
  claim result == not @accepts(imbalance)

  over = imbalance.sum_above(@max_imbalance)
  over.mul(@risk.denominator).compare(@risk.numerator.mul(imbalance.total)) > 0
}

// A method's exact chances settle whether it meets the limit.
pub proof fn exact_chances_decide(
  limit: BalanceLimit,
  imbalance: Distribution,
  scheme: Scheme,
  count: Int,
) {
  require imbalance.is_exact(scheme, count), 0 <= count <= Int.max_value()

  claim limit.accepts(imbalance) == limit.is_met_at(scheme, count)

  distribution.tail_is_listed(imbalance, scheme, limit.max_imbalance, count)
}

// A researcher who accepts no risk can't end up over the limit.
pub proof fn no_risk_means_never_over(
  limit: BalanceLimit,
  imbalance: Distribution,
  scheme: Scheme,
  count: Int,
) {
  require imbalance.is_exact(scheme, count), limit.is_met_at(scheme, count)
  require limit.risk.numerator.value() == 0, 0 <= count <= Int.max_value()

  claim imbalance.is_never_above(limit.max_imbalance)

  exact_chances_decide(limit, imbalance, scheme, count)
}

// The same promise from the researcher's side: with a risk of 5%, at least 95% of studies are
// within the limit.
pub proof fn the_rest_are_within_the_limit(limit: BalanceLimit, imbalance: Distribution) {
  require limit.accepts(imbalance)

  spec within = imbalance.weights[..min(limit.max_imbalance + 1, imbalance.weights.size)]
  spec risked = limit.risk.numerator.value()
  spec whole = limit.risk.denominator.value()
  claim within.sum(weight => weight.value()) * whole >= (whole - risked) * imbalance.total.value()

  spec weights = imbalance.weights
  prove every n in 0..=weights.size {
    range_list(0, n)
        .sum(gap => if gap > limit.max_imbalance { imbalance.weight_of(gap) } else { 0 })
      == weights[..n].sum(weight => weight.value())
        - weights[..min(n, within.size)].sum(weight => weight.value())
  }

  prove within.sum(weight => weight.value())
    == imbalance.total.value() - imbalance.weight_above(limit.max_imbalance)
}
