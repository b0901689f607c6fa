// The minutes in which one district was uncovered, kept as periods.

// From `start` up to, but not including, `end`.
pub data Period { start: Int, end: Int }

pub type Gaps {
  pub readonly periods: List<Period> = [],
  // For each minute so far, whether the district was uncovered.
  pub readonly was_uncovered: ProofOnly<List<Bool>> = proof_only([]),
}
  claim every period in @periods { 0 <= period.start < period.end <= @was_uncovered.size }

  // The periods take in every uncovered minute and no other, and none of them twice.
  claim every minute, was_uncovered in @was_uncovered {
    was_uncovered == any period in @periods { period.start <= minute < period.end }
  }

  claim @periods.sum(period => period.end - period.start) == @was_uncovered.count_of(true)

pub fn Gaps.new() -> Gaps {
  claim result.was_uncovered.is_empty()

  Gaps {}
}

// Call this once for each minute, in order.
pub fn Gaps.record(edit self, now: Int, is_uncovered: Bool) {
  proved require now == @was_uncovered.size
  claim @was_uncovered == old @was_uncovered + [is_uncovered]

  @was_uncovered = proof_only(@was_uncovered + [is_uncovered])
  if not is_uncovered { return }
  if @periods.last()?.end == now {
    @periods[@periods.size - 1].end += 1
  } else {
    @periods.push(Period { start: now, end: now + 1 })
  }
}

pub fn Gaps.minutes(self) -> Int {
  claim result == @was_uncovered.count_of(true)

  @periods.sum(period => period.end - period.start)
}
