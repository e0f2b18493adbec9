// Books relief workers' predeparture appointments for one hiring desk. README.md has the routes and
// the settings, and NOTES.md has the rules that must always hold.
import cores
import settings
import system
import server/auth
import server/config
import server/http
import server/saved_state
import ./notice_routes
import ./recruit_routes
import ./state { database, State }
import ./step_routes

// The rules on saved data let no other kind of change replace what a recruit requires.
claim never uses State.desk_for_new_list except [recruit_routes.set_requires]

fn add_routes(edit router: http.Router<Text>) {
  // Every route that's added here or in another module needs a token, apart from the health check.
  claim before http.Router.adds(_, route, _) {
    route.entry is :credential or (route.text == "GET /healthz" and not route.writes)
  }

  step_routes.add_routes(edit router)
  recruit_routes.add_routes(edit router)
  notice_routes.add_routes(edit router)
  router.health("/healthz", () => true)
}

fn main() {
  system.private_file_modes()  // so that this machine's other users can't read what it saves
  host = settings.host("HOST") else "127.0.0.1"
  port = settings.port("PORT") else 8080
  coordinators = config.tokens_from_env("COORDINATOR_TOKENS")
  http_config = http.Config {
    max_body: 65_536,
    max_kept_response: 8 << 20,  // so that a retry gets `changes`, even if everyone was moved
    cpu: 10s,  // A closure or an edit has to check every plan that it upsets, in one change.
    logged_params: ["id", "notice", "step"],
  }

  // Check the settings first, since opening the data may upgrade it, and that can't be undone.
  http_config.validate(host)
  with saved_state.Store = database.open() {
    cores.each(config.core_count(port), _ => {
      http.serve(
        host,
        port,
        http_config,
        request => auth.by_token(request.bearer(), coordinators),
        http.coded_errors,
        add_routes,
        store: database.upkeep(),
      )
    })
  }
}
