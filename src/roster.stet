// The routes for the station's members.
import json { Json }
import server/http { Request, SignedIn }
import server/verbs { Verbs }
import ./state { database, Duty }

pub fn add_routes(edit router: http.Router<Text>) { router.read("GET /members", list) }

data MemberView is Json { name: Text, duties: List<Duty> }
data Roster is Json { members: List<MemberView> }

fn list(_: SignedIn<Text>, request: Request) -> Roster {
  database.read(request, state => Roster {
    members: state.members.all()
      .map(row => MemberView { name: row.key(), duties: row.value().duties }),
  })
}
