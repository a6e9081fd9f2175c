// Logging in and out. Nobody signs up: the first chief comes from the settings, and adds the rest.
import error
import json { Json }
import server/account
import server/http { Anyone, NoLimit, Request, Response, SignedIn }
import server/members
import server/verbs { Verbs }
import ./names { Name }
import ./state { database, Member }

pub fn add_routes(edit router: http.Router<Text>) {
  router.write("POST /logout", log_out)

  // These hash a password, so they get a longer time limit.
  router.with(members.slow, group => {
    group.write("POST /login", log_in)
    group.write("POST /password", change_password)
  })
}

// Adds the chief that the settings name, unless that was done on an earlier start.
pub fn add_first_chief() {
  members.add_admin_from_env_with("CHIEF_NAME", "CHIEF_PASSWORD", database, (draft, account) => {
    name = Name.of(account.name)
      else fail error.bad_request("CHIEF_NAME must be 1 to 32 lower-case letters, digits, _ or -")
    draft.state.members.insert(name, Member { account_id: account.id, duties: [:chief] })
  })
}

// server/members limits the rate of logins itself.
fn log_in(_: Anyone<NoLimit>, request: Request) -> Response {
  members.log_in_by_name(request, database)
}

fn log_out(caller: SignedIn<Text>, request: Request) -> Response {
  members.log_out(request, caller, database)
}

data PasswordChange is Json { old_password: account.Password, new_password: account.Password }

// This ends all of the caller's sessions, and the response has a new token.
fn change_password(caller: SignedIn<Text>, request: Request, change: PasswordChange) -> Response {
  members.new_password(
    request,
    caller,
    change.old_password,
    change.new_password,
    database,
    (_, member) => member.to_response(),
  )
}
