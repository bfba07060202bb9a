// Signing up, logging in and roles. Accounts are never deleted, since their credits have to last.
import error
import json { Json }
import server/http { Anyone, NoLimit, Request, Response, SignedIn }
import server/members
import server/verbs { Verbs }
import ./access { Administrator, Role }
import ./state { database }

pub fn add_routes(edit router: http.Router<Text>) {
  router.write("POST /logout", log_out)
  router.write("PUT /members/:name/role", set_role)

  // These hash a password, so they get a longer time limit.
  router.with(members.slow, group => {
    group.write("POST /join", join)
    group.write("POST /login", log_in)
  })
}

// server/members limits these two itself.
fn join(_: Anyone<NoLimit>, request: Request) -> Response {
  members.sign_up_by_name(request, database)
}

fn log_in(_: Anyone<NoLimit>, request: Request) -> Response {
  members.log_in_by_name(request, database)
}

fn log_out(caller: SignedIn<Text>, request: Request) -> Response {
  members.log_out(request, caller, database)
}

data NewRole is Json { role: Role }

fn set_role(caller: Administrator, request: Request, name: Str, new: NewRole) -> Response {
  permission = members.as_staff(caller)
  database.write(request, caller, (_, tx) => {
    member = error.found(tx.members.any_by_name(name))
    members.set_role(edit tx, member.id, new.role.rank, permission, database)
    http.empty(204)
  })
}
