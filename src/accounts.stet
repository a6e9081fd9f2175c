// Logging in and out. Nobody signs up: the first chief comes from the settings.
import error
import server/http { Anyone, NoLimit, Request, Response, SignedIn }
import server/members
import server/verbs { Verbs }
import ./names { Name }
import ./state { database, Member }

pub fn add_routes(edit router: http.Router<Text>) {
  router.write("POST /logout", log_out)

  // This hashes a password, so it gets a longer time limit.
  router.with(members.slow, group => group.write("POST /login", log_in))
}

// Adds the chief that the settings name, unless that was done on an earlier start.
pub fn add_first_chief() {
  members.add_admin_from_env_with("CHIEF_NAME", "CHIEF_PASSWORD", database, (draft, account) => {
    name = Name.of(account.name)
      else fail error.bad_request("CHIEF_NAME must be 1 to 32 lower-case letters, digits, _ or -")
    draft.state.members.insert(name, Member { account_id: account.id, duties: [:chief] })
  })
}

// server/members limits the rate of logins itself.
fn log_in(_: Anyone<NoLimit>, request: Request) -> Response {
  members.log_in_by_name(request, database)
}

fn log_out(caller: SignedIn<Text>, request: Request) -> Response {
  members.log_out(request, caller, database)
}
