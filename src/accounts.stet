// The routes for the team's accounts. Nobody joins by themselves: an admin adds each member.
import error
import json { Json }
import server/account
import server/http { Anyone, NoLimit, Request, Response, SignedIn, Staff }
import server/members { Member }
import server/verbs { Verbs }
import ./roles { check_role, Role }
import ./state { database, RemovedMember }

pub fn add_routes(edit router: http.Router<Text>) {
  router.write("POST /logout", log_out)
  router.read("GET /members", list)
  router.write("DELETE /members/:id", remove)

  // These hash a password, so they get a longer time limit.
  router.with(members.slow, group => {
    group.write("POST /login", log_in)
    group.write("POST /members", add)
    group.write("PUT /me/password", change_password)
  })
}

data MemberResponse is Json { id: Text, name: Text, role: Role }

fn describe(member: Member) -> MemberResponse {
  role = Role.all.first_where(role => role.rank == member.role)
    else panic("a member is only ever given a Role's rank")
  MemberResponse { id: member.id, name: member.name, role }
}

// server/members limits the rate of this one itself.
fn log_in(_: Anyone<NoLimit>, request: Request) -> Response {
  members.log_in(request, members.login_in(request, "name"), database, (_, member) => {
    http.json_of(200, describe(member))
  })
}

fn log_out(caller: SignedIn<Text>, request: Request) -> Response {
  members.log_out(request, caller, database)
}

data PasswordChange is Json { old_password: account.Password, new_password: account.Password }

// This ends all of the member's sessions, and responds with a new token.
fn change_password(caller: SignedIn<Text>, request: Request, change: PasswordChange) -> Response {
  members.new_password(
    request,
    caller,
    change.old_password,
    change.new_password,
    database,
    (_, member) => { http.json_of(200, describe(member)) },
  )
}

data RemovedResponse is Json { id: Text, name: Text }
data MembersResponse is Json { members: List<MemberResponse>, removed: List<RemovedResponse> }

// Any member may read this, to find out who uploaded a run or issued an outlook.
fn list(_: SignedIn<Text>) -> MembersResponse {
  // Another core may remove someone between these two reads. In this order, they're found by both
  // and not by neither, and are then listed as a member only.
  present = database.members()
  removed = database.state().removed_members.all().to_list()
  MembersResponse {
    members: present.list().items.map(describe),
    removed: removed
      .filter(((id, _)) => present.get(id) is none)
      .map(((id, member)) => RemovedResponse { id, name: member.name }),
  }
}

data NewMember is Json { name: Text, password: Text, role: Role }

fn add(admin: Staff<Text>, request: Request, new: NewMember) -> Response {
  password = members.hash_password(new.password, database)
  database.write(request, admin, (_, tx) => {
    id = members.add_account(edit tx, new.name, password, database).id
    members.set_role(edit tx, id, new.role.rank, members.as_staff(admin), database)
    http.json_of(201, describe(tx.members.get(id) else panic("the member was just added")))
  })
}

// An admin may remove another admin, which `members.as_staff` wouldn't allow. They can't remove
// themselves, so one is always left. A removed member's runs stay, since they're the team's.
fn remove(admin: Staff<Text>, request: Request, id: Str) -> Response {
  permission = members.allowed_by_app()
  database.write(request, admin, (state, tx) => {
    check_role(tx, :admin)
    if id == tx.user_id {
      fail error.conflict("An admin can't remove themselves.", code: "is_self")
    }

    member = error.found(tx.members.get(id))
    state.removed_members.insert(id, RemovedMember { name: member.name })
    members.remove_account(edit tx, id, permission, database)
    http.empty(204)
  })
}
