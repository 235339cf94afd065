// Why a candidate with no breaches is within the limit wherever the study may end.
part of comparison

proof fn no_breach_is_missed(
  candidates: [Candidate],
  plan: Study,
  methods: [NamedMethod],
  limit: BalanceLimit,
) {
  require are_measured(candidates, plan, methods, limit)

  claim every at in 0..candidates.size, count in 1..=plan.participants {
    if candidates[at].meets_limit() and plan.may_end_at(count) {
      limit.is_met_at(plan.scheme(methods[at].method), count)
    }
  } by {
    no_count_is_skipped(plan, methods[at].method, limit, count)
  }
}

proof fn no_count_is_skipped(plan: Study, method: Method, limit: BalanceLimit, count: Int) {
  require plan.breaches_up_to(plan.participants, method, limit).size == 0
  require 1 <= count <= plan.participants, plan.may_end_at(count)

  claim limit.is_met_at(plan.scheme(method), count)

  prove range_list(1, plan.participants + 1)[count - 1] == count
}
