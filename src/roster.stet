// The routes for the station's members.
import error
import json { Json }
import server/http { Created, Reply, Request, Response, SignedIn }
import server/members
import server/verbs { Verbs }
import ./access
import ./names { Name }
import ./state { database, Duty, Member }

pub const max_members = 2_000

pub fn add_routes(edit router: http.Router<Text>) {
  router.read("GET /members", list)
  router.write("PATCH /members/:name", change)
  router.with(http.Options { ..members.slow, sensitive: true }, group => {
    group.write("POST /members", add)
    group.write("PUT /members/:name/password", replace_password)
  })
}

data MemberView is Json { name: Text, duties: List<Duty>, active: Bool }
data Roster is Json { members: List<MemberView> }

fn view(name: Str, member: Member) -> MemberView {
  MemberView { name, duties: member.duties, active: member.is_active }
}

fn list(_: SignedIn<Text>, request: Request) -> Roster {
  database.read(request, state => Roster {
    members: state.members.all().map(row => view(row.key(), row.value())),
  })
}

data NewMember is Json { name: Name, password: Text, duties: List<Duty> = [] }

fn add(caller: SignedIn<Text>, request: Request, new: NewMember) -> Response {
  password = hash_for_chief(caller, new.password)
  database.write(request, caller, (state, tx) => {
    access.permit(state, tx.user_id, :chief)
    if state.members.size() >= max_members {
      fail error.conflict("the station has too many members", code: "too_many")
    }

    account = members.add_account(edit tx, new.name, password, database)
    member = Member { account_id: account.id, duties: without_repeats(new.duties) }
    state.members.insert(new.name, member)
    Created(view(new.name, member)).respond()
  })
}

data MemberChange is Json { duties: List<Duty>?, active: Bool? }

fn change(caller: SignedIn<Text>, request: Request, name: Name, wanted: MemberChange) -> Response {
  database.write(request, caller, (state, tx) => {
    access.permit(state, tx.user_id, :chief)
    var member = error.found(state.members.get(name))
    if wanted.duties is some(duties) { member.duties = without_repeats(duties) }
    if wanted.active is some(active) { member.is_active = active }
    state.members.put(name, member)

    // So there's always a chief.
    if not state.has_duty(tx.user_id, :chief) {
      fail error.conflict("only another chief can relieve you", code: "own_account")
    }

    if wanted.active is some(active) {
      if active {
        members.enable(edit tx, member.account_id, members.allowed_by_app(), database)
      } else {
        members.disable(edit tx, member.account_id, members.allowed_by_app(), database)
      }
    }

    http.json_of(200, view(name, member))
  })
}

data NewPassword is Json { password: Text }

fn replace_password(
  caller: SignedIn<Text>,
  request: Request,
  name: Name,
  new: NewPassword,
) -> Response {
  password = hash_for_chief(caller, new.password)
  database.write(request, caller, (state, tx) => {
    access.permit(state, tx.user_id, :chief)
    member = error.found(state.members.get(name))
    if member.account_id == tx.user_id {
      fail error.conflict("change your own password with POST /password", code: "own_account")
    }

    members.set_password(edit tx, member.account_id, password, members.allowed_by_app(), database)
    http.empty(204)
  })
}

// Hashing is slow, so others are refused before it, as well as in the change.
fn hash_for_chief(caller: SignedIn<Text>, password: Str) -> members.PasswordHash {
  access.permit(database.state(), caller.id, :chief)
  members.hash_password(password, database)
}

fn without_repeats(duties: [Duty]) -> List<Duty> { Duty.all.filter(duty => duties.has(duty)) }
