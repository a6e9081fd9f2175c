// The routes for members' dated qualifications.
import error
import json { Json }
import time { Date }
import server/http { Created, Reply, Request, Response, SignedIn }
import server/verbs { Verbs }
import ./access
import ./names { Name }
import ./state { database, Qualification }

const max_per_member = 500

pub fn add_routes(edit router: http.Router<Text>) {
  router.read("GET /members/:name/qualifications", list)

  // allow(mass-assignment): the training officer sets every field of a qualification.
  router.write("POST /members/:name/qualifications", add)
  router.write("DELETE /members/:name/qualifications/:id", delete)
}

data QualificationView { id: Text, skill: Text, valid_from: Date, valid_through: Date? }
QualificationView is Json { writes_null = true }
data Qualifications is Json { qualifications: List<QualificationView> }

fn view(id: Str, held: Qualification) -> QualificationView {
  QualificationView {
    id,
    skill: held.skill,
    valid_from: held.valid_from,
    valid_through: held.valid_through,
  }
}

fn list(_: SignedIn<Text>, request: Request, name: Name) -> Qualifications {
  database.read(request, state => {
    if not state.members.has(name) { fail error.not_found() }
    rows = state.qualifications.all().under(name)
    Qualifications { qualifications: rows.map(row => view(row.key().1, row.value())) }
  })
}

fn add(caller: SignedIn<Text>, request: Request, name: Name, new: Qualification) -> Response {
  database.write(request, caller, (state, tx) => {
    access.permit(state, tx.user_id, :training)
    if not state.members.has(name) { fail error.not_found() }
    if state.qualifications.count_under(name) >= max_per_member {
      fail error.conflict("that member has too many qualifications", code: "too_many")
    }

    id = tx.new_id()
    state.qualifications.insert((name, id), new)
    Created(view(id, new)).respond()
  })
}

fn delete(caller: SignedIn<Text>, request: Request, name: Name, id: Str) -> Response {
  database.write(request, caller, (state, tx) => {
    access.permit(state, tx.user_id, :training)
    if not state.qualifications.has((name, id)) { fail error.not_found() }
    state.qualifications.remove((name, id))
    http.empty(204)
  })
}
