// What the server does when memory is short. README.md says how that looks to a client.
import runtime
import serving
import tasks
import ./rejection { Rejection }

pub const bytes_per_connection = 128 << 10  // enough for the longest line and the largest selection

// Any task may have 64 KB, but its buffers can take most of that. A selection fits in the rest
// while it's smaller than this.
const small_selection_bytes = 8 << 10

// A task's share of memory is only an estimate, so a larger selection leaves this much of it spare.
const margin_bytes = 128 << 10

// The store stops growing when the data and the code have this many quarters of the memory.
const quarters_for_store = 3

const max_wait = 60s  // longer than any read may take
const retry_interval = 20ms

// Runs `work` in a task of its own, so that running out of memory doesn't end the connection.
pub fn contain<T: Copy + Owned>(work: concurrent fn() -> T fails Rejection) -> T {
  tasks.isolated(work) catch tasks.StopReport(report) {
    if report.reason is :panic | :cpu { panic("a request was stopped: {report}") }
    if report.had_side_effect { fail rejection.unsure() }
    fail if report.reason is :memory {
      rejection.short_of_memory()
    } else {
      rejection.out_of_time()
    }
  }
}

// Other clients' reads may have the memory that `attempt` needs, but not for long.
pub fn retry_while_busy<T>(attempt: fn() -> T fails Rejection) -> T {
  deadline = Clock.monotonic() + max_wait
  loop {
    return attempt() catch reason {
      may_wait = reason.code is :busy and Clock.monotonic() < deadline
      if not may_wait or tasks.sleep(retry_interval) is not :woke { fail reason }
      continue
    }
  }
}

// A selection is in its connection's own task, which would be stopped if it outgrew its share of
// memory.
pub fn may_selection_grow(bytes_held: Int) -> Bool {
  in_use = runtime.read(:memory) else return true
  limit = runtime.read(:memory_limit) else return true
  bytes_held < small_selection_bytes
    or serving.may_hold(in_use, limit) >= margin_bytes + 2 * bytes_held
}

// This repeats the store's own test.
pub fn is_store_full() -> Bool {
  in_data = runtime.read(:memory_long_lived) else return false
  in_code = runtime.read(:code_memory) else 0
  limit = runtime.read(:memory_limit) else return false
  in_data + in_code >= limit / 4 * quarters_for_store
}
