// Accounts. Nobody joins by themselves: the manager comes from the settings and adds the
// dispatchers, and either adds drivers.
import error
import json { Json }
import server/account { Password }
import server/http { Anyone, Created, NoLimit, Request, Response, SignedIn }
import server/members { Member }
import server/verbs { Verbs }
import ./access { Dispatcher, Role }
import ./dispatch
import ./state { database }

pub fn add_routes(edit router: http.Router<Text>) {
  router.write("POST /logout", log_out)
  router.read("GET /accounts", list)
  router.write("POST /accounts/:id/disable", disable)
  router.write("POST /accounts/:id/enable", enable)

  // These hash a password, so they get a longer time limit.
  router.with(members.slow, group => {
    group.write("POST /login", log_in)
    group.write("POST /password", change_password)
    group.write("POST /accounts", add)
    group.write("PUT /accounts/:id/password", reset_password)
  })
}

// server/members limits guessing itself.
fn log_in(_: Anyone<NoLimit>, request: Request) -> Response {
  members.log_in_by_name(request, database)
}

fn log_out(caller: SignedIn<Text>, request: Request) -> Response {
  members.log_out(request, caller, database)
}

data PasswordChange is Json { old_password: Password, new_password: Password }

fn change_password(caller: SignedIn<Text>, request: Request, sent: PasswordChange) -> Response {
  members.new_password(
    request,
    caller,
    sent.old_password,
    sent.new_password,
    database,
    (_, member) => { http.json_of(200, view(member)) },
  )
}

data AccountView is Json { id: Text, name: Text, role: Role, is_disabled: Bool }
data AccountList is Json { accounts: List<AccountView> }

fn view(member: Member) -> AccountView {
  AccountView {
    id: member.id,
    name: member.name,
    role: Role.of_rank(member.role),
    is_disabled: member.disabled,
  }
}

fn list(_: Dispatcher) -> AccountList {
  AccountList { accounts: database.members().list().items.map(view) }
}

data NewAccount is Json { name: Text, password: Text, role: Role }

fn add(caller: Dispatcher, request: Request, sent: NewAccount) -> Response {
  error.check(sent.role is not :manager, "A manager can only be added by the server's settings.")
  if not access.may_give_role(caller.role, sent.role.rank) {
    fail error.forbidden("Only the manager can add a dispatcher.")
  }

  hash = members.hash_password(sent.password, database)
  database.write(request, caller, (_, tx) => {
    id = members.add_account(edit tx, sent.name, hash, database).id
    members.set_role(edit tx, id, sent.role.rank, members.as_staff(caller), database)
    Created(view(tx.members.get(id) else panic("it was just added"))).respond()
  })
}

data NewPassword is Json { password: Text }

fn reset_password(caller: Dispatcher, request: Request, id: Str, sent: NewPassword) -> Response {
  hash = members.hash_password(sent.password, database)
  database.write(request, caller, (_, tx) => {
    members.set_password(edit tx, id, hash, members.as_staff(caller), database)
    http.empty(204)
  })
}

// A driver is signed off too, so that their work doesn't look covered.
fn disable(caller: Dispatcher, request: Request, id: Str) -> Response {
  database.write(request, caller, (state, tx) => {
    members.disable(edit tx, id, members.as_staff(caller), database)
    now = state.begin_change()
    if state.current_shift(now, id) is some(shift_id) {
      dispatch.sign_off(edit state, now, shift_id)
    }

    http.empty(204)
  })
}

fn enable(caller: Dispatcher, request: Request, id: Str) -> Response {
  database.write(request, caller, (_, tx) => {
    members.enable(edit tx, id, members.as_staff(caller), database)
    http.empty(204)
  })
}
