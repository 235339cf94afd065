// Compares the methods that a researcher names. Its claims are the program's main promises.
part proofs/comparison

import ./balance { BalanceLimit }
import ./choice { Candidate }
import ./methods { Method }
import ./notation { NamedMethod }
import ./recurrence { is_expected_guesses }
import ./report { Precision, Report }
import ./study { Study, stops_of }

pub fn compare(
  plan: Study,
  methods: [NamedMethod],
  limit: BalanceLimit,
  precision: Precision,
) -> Report {
  require methods.size > 0

  claim result.plan == plan, result.limit == limit, result.precision == precision
  claim are_measured(result.candidates, plan, methods, limit)

  // Wherever recruitment ends, the recommended method is within the limit there.
  claim every count in 1..=plan.participants {
    if result.recommended is some(at) and plan.may_end_at(count) {
      limit.is_met_at(plan.scheme(methods[at].method), count)
    }
  }

  candidates = candidates_for(plan, methods, limit)
  proof no_breach_is_missed(candidates, plan, methods, limit)
  Report(plan, candidates, limit, precision)
}

pub fn candidates_for(plan: Study, methods: [NamedMethod], limit: BalanceLimit) -> List<Candidate> {
  claim are_measured(result, plan, methods, limit)

  methods.map(named => Candidate { name: named.name, findings: plan.follow(named.method, limit) })
}

pub spec fn are_measured(
  candidates: [Candidate],
  plan: Study,
  methods: [NamedMethod],
  limit: BalanceLimit,
) -> Bool {
  candidates.size == methods.size
    and every at, named in methods { is_measured(candidates[at], plan, named, limit) }
}

// Whether the candidate has this method's name, its exact figures at just the stops, and its
// breaches. The guesses that it's ranked by have to be those of the full study.
spec fn is_measured(
  candidate: Candidate,
  plan: Study,
  named: NamedMethod,
  limit: BalanceLimit,
) -> Bool {
  scheme = plan.scheme(named.method)
  candidate.name == named.name
    and stops_of(candidate.findings.outcomes) == plan.stops_up_to(plan.participants)
    and (every outcome in candidate.findings.outcomes { outcome.is_exact(scheme) })
    and candidate.findings.breaches == plan.breaches_up_to(plan.participants, named.method, limit)
    and is_expected_guesses(candidate.guesses(), scheme, plan.participants)
}
