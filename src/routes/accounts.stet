// The people who use the service. Nobody joins by themselves: a manager adds each account.
import error
import json { Json }
import server/account
import server/http { Anyone, Created, NoLimit, Reply, Request, Response, SignedIn }
import server/members { Member }
import server/verbs { Verbs }
import /src/access { Manager, Planner, Role }
import /src/state { database }
import ./paging { Listing, Wanted }

pub fn add_routes(edit router: http.Router<Text>) {
  router.write("POST /logout", log_out)
  router.read("GET /people", list)
  router.write("DELETE /people/:id", shut_out)

  // These hash a password, so they get a longer time limit.
  router.with(members.slow, group => {
    group.write("POST /login", log_in)
    group.write("POST /password", change_password)
    group.write("POST /people", add)
  })
}

// server/members limits this itself.
fn log_in(_: Anyone<NoLimit>, request: Request) -> Response {
  members.log_in_by_name(request, database)
}

fn log_out(caller: SignedIn<Text>, request: Request) -> Response {
  members.log_out(request, caller, database)
}

data PasswordForm is Json { password: account.Password, new_password: account.Password }

fn change_password(caller: SignedIn<Text>, request: Request, form: PasswordForm) -> Response {
  members.new_password(request, caller, form.password, form.new_password, database, (_, member) => {
    member.to_response()
  })
}

data PersonForm is Json { name: Text, password: Text, role: Role }
data PersonView is Json { id: Text, name: Text, role: Role, is_shut_out: Bool }

fn view(member: Member) -> PersonView {
  role = Role.all.first_where(role => role.level == member.role) else panic("only these are given")
  PersonView { id: member.id, name: member.name, role, is_shut_out: member.disabled }
}

fn list(_: Planner, wanted: Wanted) -> Listing<PersonView> {
  page = database.members().list(wanted.from, wanted.limit)
  Listing { items: page.items.map(view), next: page.next }
}

fn add(manager: Manager, request: Request, form: PersonForm) -> Response {
  password = members.hash_password(form.password, database)
  database.write(request, manager.caller, (_, tx) => {
    added = members.add_account(edit tx, form.name, password, database).to_member()
    members.set_role(edit tx, added.id, form.role.level, members.allowed_by_app(), database)
    Created(view(Member { ..added, role: form.role.level })).respond()
  })
}

// The account is kept, since campaigns and crews name it.
fn shut_out(manager: Manager, request: Request, id: Str) -> Response {
  database.write(request, manager.caller, (_, tx) => {
    // This leaves the agency with at least one manager.
    if id == tx.user_id {
      fail error.conflict("You can't shut yourself out.", code: "own_account")
    }

    members.disable(edit tx, id, members.allowed_by_app(), database)
    http.empty(204)
  })
}
