// Derives an airline's standard passenger masses from its survey's scale logs.

import cores
import semaphore
import settings
import system
import server/auth
import server/config
import server/http
import server/saved_state
import ./dashboard
import ./results
import ./state { database }
import ./turns { Turn }
import ./upload_list
import ./upload_report
import ./uploads
import ./withdrawal_route

fn add_routes(edit router: http.Router<Text>) {
  // A route that can save is never open to someone who isn't signed in as a lead.
  claim before http.Router.adds(_, route, _) { route.entry is :credential or not route.writes }

  dashboard.add_routes(edit router)
  results.add_routes(edit router)
  upload_list.add_routes(edit router)
  upload_report.add_routes(edit router)
  uploads.add_routes(edit router)
  withdrawal_route.add_routes(edit router)
  router.health("/healthz", () => true)
}

// LEAD_TOKENS has a name:token pair for each survey lead. HOSTS lists the names that the server
// answers to, and DATA is the folder for its data.
fn main() {
  system.private_file_modes()  // so that this machine's other users can't read what it saves
  host = settings.host("HOST") else "127.0.0.1"
  port = settings.port("PORT") else 8080
  leads = config.tokens_from_env("LEAD_TOKENS")
  http_config = http.Config { max_body: 65_536 }

  // A withdrawal can't be split, and may list lines as rejected under any number of uploads.
  store_options = saved_state.Options { max_change_bytes: system.no_limit }

  // Check the settings first, since opening the data may upgrade it, and that can't be undone.
  http_config.validate(host)
  with saved_state.Store = database.open(store_options), Turn = semaphore.Semaphore.new(1) {
    cores.each(config.core_count(port), _ => {
      http.serve(
        host,
        port,
        http_config,
        request => auth.by_token(request.bearer(), leads),
        http.coded_errors,
        add_routes,
        store: database.upkeep(),
      )
    })
  }
}
