// What `status` and `totals` show of a history: how it left the stake, and its outcomes' counts.
import ./history { Step, stake_before }
import ./stake { Stake }

pub data Summary { stake: Stake, accepted: Int, rejected: Int, postdated: Int }

// The stake is as the last step left it, and each step is counted under its own outcome.
pub spec fn is_summary_of(summary: Summary, done: [Step]) -> Bool {
  summary.stake == stake_before(done, done.size)
    and summary.accepted == done.count(step => step.outcome is :accepted)
    and summary.rejected == done.count(step => step.outcome is :rejected)
    and summary.postdated == done.count(step => step.outcome is :postdated)
}

pub fn summarize(done: [Step]) -> Summary {
  claim is_summary_of(result, done)
  claim result.accepted + result.rejected + result.postdated
    == done.count(step => step.outcome is not :withdrawn)

  Summary {
    stake: done.last()?.stake else Stake.new(),
    accepted: done.count(step => step.outcome is :accepted),
    rejected: done.count(step => step.outcome is :rejected),
    postdated: done.count(step => step.outcome is :postdated),
  }
}
