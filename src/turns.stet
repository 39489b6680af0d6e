// Lets a withdrawal take as long as it needs. The store gives up on a change that has run for 10 s
// if another is waiting, so other writers have to wait here instead.
import backoff
import error
import semaphore
import system
import tasks
import server/http { Response }

// Its one permit is held for the whole of a withdrawal.
pub locked port Turn = semaphore.Semaphore

// This leaves time to save the upload, within the 30 s that its request has.
const longest_wait = 20s

// Waits for the withdrawals that have arrived, or fails with 503. It doesn't keep the turn, so that
// uploads still share their syncs to the disk.
pub fn wait_for_withdrawals() {
  semaphore.with_permit(Turn, longest_wait, () => {}) catch _ {
    fail error.with_client_message(
      error.unavailable("a withdrawal is running"),
      "a withdrawal is running, so nothing was saved. Send the log again when it's done",
    )
  }
}

// Runs a withdrawal's `write` while uploads and other withdrawals wait. The store may still give it
// up, for upkeep of its own or for an upload that had just stopped waiting. It's then run again,
// and can't be put off for ever, since no new writer is let in.
pub fn write_alone(write: fn() -> Response fails error.Error) -> Response {
  semaphore.with_permit(Turn, () => {
    backoff.retry(write, was_given_up, max_attempts: system.no_limit, max_delay: 1s)
  }) catch tasks.CancelReason(_) {
    fail error.unavailable("the server is stopping")
  }
}

fn was_given_up(problem: error.Error) -> Bool { problem.cause is :slow and problem.had_no_effect() }
