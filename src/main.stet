// A service whose fields stay in their own regions. NOTES.md lists the rules that must always hold.

import semaphore
import settings
import system
import server/config
import server/http
import server/mailbox
import server/saved_state
import ./access
import ./catalog { Catalog, database }
import ./deployment
import ./key_routes
import ./problems
import ./record_routes
import ./regions
import ./report_routes
import ./result_routes
import ./type_routes
import ./writes

fn add_routes(edit router: http.Router<Text>) {
  key_routes.add_routes(edit router)
  type_routes.add_routes(edit router)
  record_routes.add_routes(edit router)
  report_routes.add_routes(edit router)
  result_routes.add_routes(edit router)
  router.health("/healthz", () => true)
}

fn main() {
  system.private_file_modes()  // so that this machine's other users can't read what it saves
  host = settings.host("HOST") else "127.0.0.1"
  port = settings.port("PORT") else 8080
  folder = settings.path("DATA") else "data"
  admins = config.tokens_from_env("ADMIN_TOKENS")
  deployed = deployment.from_settings()
  http_config = http.Config { staff_role: access.admin_role }

  // Check the settings first, since opening the data may upgrade it, and that can't be undone.
  http_config.validate(host)
  with saved_state.Store<Catalog> = database.open_in("{folder}/catalog"),
      settings.Given = settings.give(deployed),
      writes.Turns = semaphore.Semaphore(1),
      regions.Orders = mailbox.new(),
      regions.Desks = regions.DeskState() {
    // This serves on one core, which is what lets a request take the catalog and every region's
    // state at the same instant. Long reads still move to helper threads.
    regions.run_during(regions.open(folder, deployed.regions), () => {
      http.serve(
        host,
        port,
        http_config,
        request => access.sign_in(admins, request),
        problems.respond,
        add_routes,
        store: database.upkeep(),
      )
    })
  }
}
