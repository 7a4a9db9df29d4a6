// Balances a camp's water. NOTES.md lists what must always hold, and README.md what checks it.
import cores
import settings
import system
import server/config
import server/http
import server/saved_state
import server/saved_state_disk
import ./access
import ./routes/networks
import ./routes/keys
import ./routes/readings
import ./routes/deliveries
import ./routes/reports
import ./routes/faults
import ./state { database }

fn add_routes(edit router: http.Router<Text>) {
  // main.tests lists the routes by hand, so it wouldn't notice a new one that's left open.
  claim before http.Router.adds(_, route, _) {
    route.entry is :credential | :staff or route.text == "GET /healthz"
  }

  // Only an engineer changes anything, apart from posting a reading or a delivery.
  claim before http.Router.adds(_, route, _) {
    route.entry is :staff
      or not route.writes
      or route.text == "POST /deliveries"
      or route.text == "POST /meters/:id/readings"
      or route.text == "POST /tanks/:id/readings"
  }

  networks.add_routes(edit router)
  keys.add_routes(edit router)
  readings.add_routes(edit router)
  deliveries.add_routes(edit router)
  reports.add_routes(edit router)
  faults.add_routes(edit router)
  router.health("/healthz", () => true)
  router.background(state.add_missing_outlines_and_leaps)
}

fn main() {
  system.private_file_modes()  // so that this machine's other users can't read what it saves
  host = settings.host("HOST") else "127.0.0.1"
  port = settings.port("PORT") else 8080
  engineers = config.tokens_from_env("ENGINEER_TOKENS")
  http_config = http.Config { max_body: 65_536, staff_role: access.engineer_rank }

  // Check the settings first, since opening the data may upgrade it, and that can't be undone.
  http_config.validate(host)
  with saved_state.Store = saved_state_disk.open(database) {
    cores.each(config.core_count(port), _ => {
      http.serve(
        host,
        port,
        http_config,
        request => access.sign_in(engineers, request),
        http.coded_errors,
        add_routes,
        store: database.upkeep(),
      )
    })
  }
}
