// Accounts and their roles. An account is never deleted, since revisions name their authors.
import error
import json { Json }
import server/account
import server/http { Anyone, NoLimit, Request, Response, SignedIn }
import server/members
import server/saved_state { Tx }
import server/verbs { Verbs }
import ./paging { Page }
import ./roles { Admin, Role }
import ./state { State, database }

pub fn add_routes(edit router: http.Router<Text>) {
  router.write("POST /logout", log_out)
  router.read("GET /members", list)
  router.write("PUT /members/:id/role", set_role)

  // These hash a password, so they get a longer time limit.
  router.with(members.slow, group => {
    group.write("POST /join", join)
    group.write("POST /login", log_in)
    group.write("POST /password", change_password)
  })
}

// server/members limits the rate of these two itself.
fn join(_: Anyone<NoLimit>, request: Request) -> Response {
  members.sign_up_by_name(request, database)
}

fn log_in(_: Anyone<NoLimit>, request: Request) -> Response {
  members.log_in_by_name(request, database)
}

fn log_out(caller: SignedIn<Text>, request: Request) -> Response {
  members.log_out(request, caller, database)
}

data NewPassword is Json { old_password: account.Password, new_password: account.Password }

fn change_password(caller: SignedIn<Text>, request: Request, form: NewPassword) -> Response {
  members.new_password(
    request,
    caller,
    form.old_password,
    form.new_password,
    database,
    (_, member) => { member.to_response() },
  )
}

data MemberView is Json { id: Text, name: Text, role: Role }

fn list(_: Admin, wanted: paging.Wanted) -> Page<MemberView> {
  page = database.members().list(wanted.after, wanted.limit)
  items = page.items.map(member => MemberView {
    id: member.id,
    name: member.name,
    role: Role.at_level(member.role),
  })

  Page { items, next: page.next }
}

data NewRole is Json { role: Role }

// An admin can demote any other, but not themselves, so there's always one left.
fn set_role(admin: Admin, request: Request, id: Str, new: NewRole) -> Response {
  database.write(request, admin.caller, (_, tx) => {
    if id == tx.user_id {
      fail error.forbidden("You can't change your own role.", code: "own_role")
    }

    members.set_role(edit tx, id, new.role.level, members.allowed_by_app(), database)
    http.empty(204)
  })
}

// Rows have members' ids, and people want to see names.
pub type Names { members: Frozen<members.Members> }

pub fn Names.of(self, id: Str) -> Text {
  @members.get(id)?.name else panic("no account is deleted")
}

pub fn names_in(tx: Tx) -> Names { Names { members: Frozen.of(copy tx.members) } }

pub fn read_with_names<T: Copy + Owned>(
  request: Request,
  read: pure fn(State, Names) -> T fails error.Error,
) -> T {
  // The State is taken first, so that everyone it mentions is among the members.
  state = database.state()
  names = Names { members: database.members() }
  request.compute(() => read(state, names))
}
