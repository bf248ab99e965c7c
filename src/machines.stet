// Each machine's API keys. A machine is a "team" to server/api_keys, so its keys outlast the person
// who made them, and work only on routes that accept the caller kind "team_key".
import error
import json { Json }
import server/account
import server/api_keys
import server/http { Request, Response, SignedIn, Staff }
import server/members
import server/verbs { Verbs }
import ./job { Name }
import ./people
import ./state { database }

pub fn add_routes(edit router: http.Router<Text>) {
  router.with(members.slow, group => group.write("POST /machines/:name/keys", create_key))
  router.read("GET /machines/:name/keys", list_keys)
  router.write("DELETE /machines/:name/keys/:id", revoke_key)
}

// The password keeps a stolen session from making a key, which would outlast it.
data KeyForm is Json { password: account.Password, label: Text = "" }

// The key's text is added to the response as "key", and is never shown again.
fn create_key(caller: SignedIn<Text>, request: Request, name: Name, form: KeyForm) -> Response {
  // api_keys.create doesn't take a Staff caller, so the role is tested here.
  if caller.role < people.admin_role { fail error.forbidden() }

  api_keys.create(
    request,
    caller,
    form.password,
    form.label,
    database,
    password_grace: 0s,
    (_, _, key) => http.json_of(201, key),
    rights: :team(name),
  )
}

data KeyList is Json { keys: List<api_keys.Key> }

fn list_keys(_: Staff<Text>, name: Name) -> KeyList {
  KeyList { keys: api_keys.list(database.members(), :team(name)) }
}

fn revoke_key(admin: Staff<Text>, request: Request, name: Name, id: Str) -> Response {
  database.write(request, admin, (_, tx) => {
    api_keys.revoke(edit tx, :team(name), id)
    http.empty(204)
  })
}
