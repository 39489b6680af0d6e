import server/http

with Turn = semaphore.Semaphore.new(1)

// As the store answers once another writer has gone first.
fn given_up() -> error.Error { error.new_with_cause(503, "it took too long", :slow) }

test "a withdrawal that the store gives up is run again, and no upload is let in between tries" {
  var tries = 0
  (response, is_upload_refused) = tasks.all(
    () => write_alone(() => {
      tries += 1
      _ = tasks.sleep(15s)
      if tries < 50 { fail given_up() }
      http.empty(200)
    }),
    () => {
      _ = tasks.sleep(1s)
      wait_for_withdrawals() catch problem { return problem.status == 503 }
      false
    },
  )

  expect response.status == 200 and is_upload_refused
  wait_for_withdrawals()
}

test "a withdrawal that's refused, or may have been saved, isn't run again and frees its turn" {
  problem = each(
    error.conflict(code: "already_withdrawn"),
    error.new_with_cause(503, "memory is short", :no_memory),
    given_up().as_partly_done(),
  )

  var tries = 0
  expect write_alone(() => {
    tries += 1
    fail problem
  }) fails error.Error { .. }

  expect tries == 1
  wait_for_withdrawals()
}
