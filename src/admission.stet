// Has a page wait for its part of the server's memory.
import tasks
import server/slots
import ./budget { Budget, Demand }
import ./protocol { Refusal }

// How long a page waits for other pages to free the server's memory.
const queue_timeout = 30s

// How soon a page is tried again if the memory runs out while it's being prepared.
const retry_pause = 3s

// Runs the work once the budget has room for it, and holds that room until it ends. The work may
// fail as `busy` itself, and is then tried again.
pub fn run_when_admitted<R, E>(
  budget: Budget,
  demand: Demand,
  work: fn() -> R fails E | Refusal,
) -> R fails E | Refusal {
  // A page that's over the allowance runs by itself, but one that's over the capacity can't.
  if demand.peak > budget.capacity { fail Refusal.busy }

  deadline = Clock.monotonic() + queue_timeout
  loop {
    return hold("allowance", demand.charge, budget.allowance, deadline, () => {
      hold("capacity", demand.peak, budget.capacity, deadline, work)
    }) catch Refusal(:busy) {
      // The budget only counts pages, so a crowd of connections can leave one without room before
      // its time is up. Smaller pages may have its place until it's tried again.
      pause = min(retry_pause, deadline - Clock.monotonic())
      if pause > 0s and tasks.sleep(pause) is :woke { continue }
      fail Refusal.busy
    }
  }
}

// Waits for `bytes` of a pool, and holds them while the work runs. One address may hold half of it.
fn hold<R, E>(
  pool: Str,
  bytes: Size,
  total: Size,
  deadline: MonotonicTime,
  work: fn() -> R fails E | Refusal,
) -> R fails E | Refusal {
  slots.run_when_free_by_size(pool, bytes, total, deadline - Clock.monotonic(), total / 2, work)
    else fail Refusal.busy
}
