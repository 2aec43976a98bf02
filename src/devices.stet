// The office's routes for field tablets and their keys.
import json { Json }
import server/account
import server/api_keys
import server/http { Created, Reply, Request, Response, Staff }
import server/members
import server/verbs { Verbs }
import ./names { Name }
import ./state { database, Device }

pub fn add_routes(edit router: http.Router<Text>) {
  router.with(members.slow, group => group.write("POST /devices/:device/key", issue_key))
}

// The library adds the key's text to this, as "key".
data IssuedKey is Json { device: Text }

// A key outlasts the session that made it, so an older session has to send the password too.
// A device has one key at most, or two tablets could share a name, and so their sequence numbers.
fn issue_key(caller: Staff<Text>, request: Request, device: Name) -> Response {
  name = names.canonical(device)
  api_keys.create(
    request,
    http.caller_of_staff(caller),
    account.password_if_sent(request),
    label: name,
    database,
    password_grace: 10m,
    (state, tx, _) => {
      if not state.devices.has(name) { state.devices.insert(name, Device { added_at: tx.now }) }
      Created(IssuedKey { device: name }).respond()
    },
    rights: :team(name),
    max_keys: 1,
  )
}
