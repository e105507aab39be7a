// Who Is Still Walking turns checkpoint sightings into counts of walkers, and says who is overdue.
// api/ has the HTTP routes, state.stet has the stored data, and access.stet says who may do what.
// NOTES.md lists the rules that must always hold.

import cores
import settings
import system
import server/config
import server/http
import server/saved_state
import ./access
import ./api/board
import ./api/checkpoint_overdue
import ./api/checkpoints
import ./api/corrections
import ./api/entries
import ./api/loops
import ./api/phones
import ./api/refusals
import ./api/reports
import ./api/walk_overdue
import ./api/walker_list
import ./api/walker_page
import ./api/walks
import ./privacy
import ./state { coordinator_role, database }

fn add_routes(edit router: http.Router<Text>) {
  walks.add_routes(edit router)
  loops.add_routes(edit router)
  entries.add_routes(edit router)
  phones.add_routes(edit router)
  reports.add_routes(edit router)
  refusals.add_routes(edit router)
  corrections.add_routes(edit router)

  // These work out a whole walk, which for the largest takes a second or two. Under the usual limit
  // of 250 ms, some would be refused when every marshal looks at once.
  router.with(http.Options { cpu: 10s }, group => {
    checkpoints.add_routes(edit group)
    board.add_routes(edit group)
    walk_overdue.add_routes(edit group)
    checkpoint_overdue.add_routes(edit group)
    walker_list.add_routes(edit group)
    walker_page.add_routes(edit group)
  })

  router.health("/healthz", () => true)
}

fn main() {
  system.private_file_modes()  // so that this machine's other users can't read what it saves
  host = settings.host("HOST") else "127.0.0.1"
  port = settings.port("PORT") else 8080
  coordinator_token = config.token_from_env("COORDINATOR_TOKEN", "coordinator")
  http_config = http.Config { max_body: 1 << 20, staff_role: coordinator_role }

  // Check the settings first, since opening the data may upgrade it, and that can't be undone.
  http_config.validate(host)
  with saved_state.Store = database.open() {
    cores.each(config.core_count(port), _ => {
      http.serve(
        host,
        port,
        http_config,
        request => access.sign_in(coordinator_token, request),
        http.coded_errors,
        add_routes,
        store: database.upkeep(),
      )
    })
  }
}
