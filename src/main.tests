// A *scene* is a test that runs the real server on a simulated network, disk and clock. The folder
// scenes/ has a file of them for each subject.
import server/scenarios

// Runs a scene in which ann and bo are the survey's leads. `files` are on the disk at the start.
pub fn with_server(files: [(Str, [u8])] = [], scene: fn()) {
  leads = "LEAD_TOKENS=ann:{token_of("ann")},bo:{token_of("bo")}"
  scenarios.run(main, settings: [leads], files: files, scene)
}

pub fn token_of(name: Str) -> Text { "a-long-token-for-{name}" }

test "anyone may ask whether the server is up" with scenarios {
  with_server(() => { expect scenarios.anonymous().get("/healthz").status() == 200 })
}
