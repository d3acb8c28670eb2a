// Signing up, logging in, and who is on the team. Someone who joins is only a reader until the
// admin gives them a role.
import error
import json { Json }
import server/account
import server/http { Anyone, NoLimit, Reply, Request, Response, SignedIn, Staff }
import server/members
import server/verbs { Verbs }
import ./paging { Paging }
import ./roles { Role }
import ./state { database }

pub fn add_routes(edit router: http.Router<Text>) {
  router.write("POST /logout", log_out)
  router.read("GET /members", list_members)
  router.write("PUT /members/:id/role", set_role)

  // These hash a password, so they get a longer time limit.
  router.with(members.slow, group => {
    group.write("POST /join", join)
    group.write("POST /login", log_in)
    group.write("POST /password", change_password)
  })
}

// server/members limits the rate of these two itself.
fn join(_: Anyone<NoLimit>, request: Request) -> Response {
  members.sign_up_by_name(request, database)
}

fn log_in(_: Anyone<NoLimit>, request: Request) -> Response {
  members.log_in_by_name(request, database)
}

fn log_out(caller: SignedIn<Text>, request: Request) -> Response {
  members.log_out(request, caller, database)
}

data NewPassword is Json { password: account.Password, new_password: account.Password }

fn change_password(caller: SignedIn<Text>, request: Request, given: NewPassword) -> Response {
  members.new_password(
    request,
    caller,
    given.password,
    given.new_password,
    database,
    (_, member) => { member.to_response() },
  )
}

data MemberView is Json { id: Text, name: Text, role: Role }
data MemberList is Json { members: List<MemberView>, next: Text? }

fn view(member: members.Member) -> MemberView {
  MemberView { id: member.id, name: member.name, role: roles.of_level(member.role) }
}

fn list_members(_: Staff<Text>, paging: Paging) -> MemberList {
  page = database.members().list(paging.from, paging.limit)
  MemberList { members: page.items.map(view), next: page.next }
}

data NewRole is Json { role: Role }

fn set_role(admin: Staff<Text>, request: Request, id: Str, given: NewRole) -> Response {
  database.write(request, admin, (_, tx) => {
    members.set_role(edit tx, id, given.role.level, members.as_staff(admin), database)

    // Otherwise a repeated request could show a draft to someone who has lost the right to it.
    tx.withhold_stored_responses(id)
    http.json_of(200, view(error.found(tx.members.get(id))))
  })
}
