// The routes for the staff's accounts. Visitors have none.
import error
import json { Json }
import server/account
import server/http { Anyone, Created, NoLimit, Reply, Request, Response }
import server/members
import server/verbs { Verbs }
import ./access { Admin, Cataloger, Role }
import ./state { database }

pub fn add_routes(edit router: http.Router<Text>) {
  router.write("POST /logout", log_out)
  router.read("GET /staff", list)
  router.write("DELETE /staff/:id", disable)

  // Hashing a password needs a longer time limit.
  router.with(members.slow, group => {
    group.write("POST /login", log_in)
    group.write("PUT /me/password", change_password)
    group.write("POST /staff", add)
  })
}

// server/members limits the rate of logins itself.
fn log_in(_: Anyone<NoLimit>, request: Request) -> Response {
  members.log_in_by_name(request, database)
}

fn log_out(caller: Cataloger, request: Request) -> Response {
  members.log_out(request, caller, database)
}

data PasswordChange is Json { old_password: account.Password, new_password: account.Password }

fn change_password(caller: Cataloger, request: Request, change: PasswordChange) -> Response {
  members.new_password(
    request,
    caller,
    change.old_password,
    change.new_password,
    database,
    (_, member) => http.json_of(200, reply(member)),
  )
}

data AccountReply is Json { id: Text, name: Text, role: Role, disabled: Bool }
data StaffReply is Json { staff: List<AccountReply> }

fn reply(member: members.Member) -> AccountReply {
  AccountReply {
    id: member.id,
    name: member.name,
    role: access.role_of(member.role),
    disabled: member.disabled,
  }
}

fn list(_: Admin) -> StaffReply {
  StaffReply { staff: database.members().list().items.map(member => reply(member)) }
}

data NewAccount is Json { name: Text, password: Text, role: Role }

fn add(admin: Admin, request: Request, new: NewAccount) -> Response {
  error.check(new.role is not :admin, "an admin is added by the server's settings")
  password = members.hash_password(new.password, database)
  database.write(request, admin.caller, (_, tx) => {
    member = members.add_account(edit tx, new.name, password, database).to_member()
    members.set_role(edit tx, member.id, new.role.rank, members.allowed_by_app(), database)
    Created(AccountReply { ..reply(member), role: new.role }).respond()
  })
}

// The account is kept, since releases name the officer who approved them.
fn disable(admin: Admin, request: Request, id: Str) -> Response {
  database.write(request, admin.caller, (_, tx) => {
    error.check(id != tx.user_id, "you can't disable your own account")
    members.disable(edit tx, id, members.allowed_by_app(), database)
    http.empty(204)
  })
}
