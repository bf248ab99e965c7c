// The team's accounts. Nobody joins by themselves: the admin, who comes from the environment, adds
// the others.
import json { Json }
import server/account
import server/http { Anyone, NoLimit, Request, Response, SignedIn, Staff }
import server/members
import server/verbs { Verbs }
import ./paging { Paging }
import ./state { database }

// An admin has this role or a higher one.
pub const admin_role = 1

// Adds the admin that the environment names, unless that name has been used. Staff can only remove
// someone of a lower role, so each new admin outranks everyone who's there.
pub fn add_admin() {
  role = database.members().list().items.map(member => member.role + 1).max() else admin_role
  members.add_admin_from_env("ADMIN_NAME", "ADMIN_PASSWORD", database, role)
}

pub fn add_routes(edit router: http.Router<Text>) {
  router.write("POST /logout", log_out)
  router.read("GET /people", list)
  router.write("DELETE /people/:id", remove)

  // These hash a password, so they get a longer time limit.
  router.with(members.slow, group => {
    group.write("POST /login", log_in)
    group.write("POST /password", change_password)
    group.with(http.Options { sensitive: true }, secret => secret.write("POST /people", add))
  })
}

// server/members limits the rate of this itself.
fn log_in(_: Anyone<NoLimit>, request: Request) -> Response {
  members.log_in_by_name(request, database)
}

fn log_out(caller: SignedIn<Text>, request: Request) -> Response {
  members.log_out(request, caller, database)
}

data PasswordForm is Json { password: account.Password, new_password: account.Password }

// Ends the caller's sessions, and responds with a new one's token.
fn change_password(caller: SignedIn<Text>, request: Request, form: PasswordForm) -> Response {
  members.new_password(request, caller, form.password, form.new_password, database, (_, member) => {
    member.to_response()
  })
}

data PersonForm is Json { name: Text, password: Text }

fn add(admin: Staff<Text>, request: Request, form: PersonForm) -> Response {
  hash = members.hash_password(form.password, database)
  database.write(request, admin, (_, tx) => {
    members.add_account(edit tx, form.name, hash, database).to_member().to_response(201)
  })
}

data PeoplePage { people: List<members.Member>, next: Text? }
PeoplePage is Json { writes_null = true }

fn list(_: Staff<Text>, paging: Paging) -> PeoplePage {
  page = database.members().list(paging.cursor, paging.limit)
  PeoplePage { people: page.items, next: page.next }
}

fn remove(admin: Staff<Text>, request: Request, id: Str) -> Response {
  database.write(request, admin, (_, tx) => {
    members.remove_account(edit tx, id, members.as_staff(admin), database)
    http.empty(204)
  })
}
