// The routes for who is on the race committee. The library lets a caller change only the role of
// someone below them, so anyone on the committee can appoint, and only the chair can dismiss.
import error
import server/http { Request, Response, Staff }
import server/members
import server/verbs { Verbs }
import ./state { committee_role, database }

pub const chair_role = committee_role + 1

pub fn add_routes(edit router: http.Router<Text>) {
  router.write("PUT /committee/:name", appoint)
  router.write("DELETE /committee/:name", dismiss)
}

fn appoint(caller: Staff<Text>, request: Request, name: Str) -> Response {
  set_role(caller, request, name, committee_role)
}

fn dismiss(caller: Staff<Text>, request: Request, name: Str) -> Response {
  set_role(caller, request, name, 0)
}

fn set_role(caller: Staff<Text>, request: Request, name: Str, role: Int) -> Response {
  database.write(request, caller, (_, tx) => {
    member = error.found(tx.members.any_by_name(name))
    members.set_role(edit tx, member.id, role, members.as_staff(caller), database)
    http.empty(204)
  })
}
