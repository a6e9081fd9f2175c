// A service that finds when each fire call first had a complete, qualified crew. NOTES.md lists
// what must always hold, and README.md says how each of those is checked.
import cores
import settings
import system
import tzdata
import server/auth
import server/config
import server/http
import server/members
import server/saved_state
import ./accounts
import ./arrivals
import ./call_views
import ./dispatch
import ./qualifications
import ./readiness
import ./reports
import ./roster { max_members }
import ./state { database }
import ./vehicles

fn add_routes(edit router: http.Router<Text>) {
  accounts.add_routes(edit router)
  roster.add_routes(edit router)
  vehicles.add_routes(edit router)
  qualifications.add_routes(edit router)
  dispatch.add_routes(edit router)
  arrivals.add_routes(edit router)
  call_views.add_routes(edit router)
  readiness.add_routes(edit router)
  reports.add_routes(edit router)
  router.health("/healthz", () => true)
}

fn sign_in(request: http.SignInRequest) -> auth.SignIn<Text> {
  members.identify_caller(request, database.members())
}

fn main() {
  system.private_file_modes()  // so that this machine's other users can't read what it saves
  host = settings.host("HOST") else "127.0.0.1"
  port = settings.port("PORT") else 8080

  // This has no default, since a wrong one would quietly shift every day and hour.
  local = settings.parsed(
    "TIME_ZONE",
    name => tzdata.load(name),
    "a time zone, such as Europe/Berlin",
  )
    else fail settings.invalid(
      "TIME_ZONE",
      "has to name the station's time zone, such as Europe/Berlin",
    )
  http_config = http.Config { max_body: 65_536, logged_params: ["id", "name"] }

  // Check the settings first, since opening the data may upgrade it, and that can't be undone.
  http_config.validate(host)
  with saved_state.Store =
        database.open(saved_state.Options { members: members.Options { max_members } }),
      settings.Given = settings.give(local) {
    accounts.add_first_chief()
    cores.each(config.core_count(port), _ => {
      http.serve(
        host,
        port,
        http_config,
        sign_in,
        http.coded_errors,
        add_routes,
        store: database.upkeep(),
      )
    })
  }
}
