// Shares out jobs among workers. Neighboring jobs tend to take about as long, so dealing them out
// in turn evens the work.

pub fn worker_for(job: Size, worker_count: Int) -> Int {
  require worker_count >= 1
  claim 0 <= result < worker_count

  job % worker_count
}

// Adds up some amount over those of the first `job_count` jobs that are one worker's.
pub spec fn own_total(
  job_count: Int,
  worker_count: Int,
  worker: Int,
  amount: fn(Int) -> Int,
) -> Int {
  require worker_count >= 1

  range_list(0, job_count).sum(job => if job % worker_count == worker { amount(job) } else { 0 })
}

// Between them the workers count each job exactly once, however many they are.
pub proof fn each_job_once(job_count: Size, worker_count: Int, amount: fn(Int) -> Int) {
  require worker_count >= 1
  decreases job_count
  claim range_list(0, worker_count)
      .sum(worker => own_total(job_count, worker_count, worker, amount))
    == range_list(0, job_count).sum(amount)

  if job_count > 0 {
    each_job_once(job_count - 1, worker_count, amount)
    sum_differs_at(
      range_list(0, worker_count),
      (job_count - 1) % worker_count,
      worker => own_total(job_count - 1, worker_count, worker, amount),
      worker => own_total(job_count, worker_count, worker, amount),
    )
  }
}
